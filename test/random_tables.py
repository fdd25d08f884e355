"""Makes and reads the random sources that random_sources.py and random_masks.py build from."""

TABLES = ["a", "b", "c"]
TYPES = ["INT", "TEXT", "", "NUMERIC", "TEXT COLLATE NOCASE", "TEXT COLLATE RTRIM"]
VALUES = [1, 2, 3, 2.0, 2.5, "1", "02", "2.5", "x", "X", "x ", "y", b"x"]


def make_source(connection, rng):
    """Each table has a composite key, and two composite foreign keys. Returns their parents."""
    parents = {table: rng.sample(TABLES, 2) for table in TABLES}
    for table, (first, second) in parents.items():
        columns = ", ".join(f"{name} {rng.choice(TYPES)}" for name in ["k0", "k1", "p0", "p1", "q0", "q1"])
        connection.execute(
            f"CREATE TABLE {table} ({columns}, UNIQUE (k0, k1), FOREIGN KEY (p0, p1) REFERENCES {first} (k0, k1),"
            f" FOREIGN KEY (q0, q1) REFERENCES {second} (k0, k1))"
        )
        if rng.random() < 0.5:
            connection.execute(f"CREATE INDEX {table}_p ON {table} (p0, p1)")
    keys = {table: [rng.choices(VALUES, k=2) for _ in range(8)] for table in TABLES}
    for table in TABLES:
        for key in keys[table]:
            references = [rng.choice(keys[parent] + [[None, 1]] * 2) for parent in parents[table]]
            connection.execute(f"INSERT OR IGNORE INTO {table} VALUES (?, ?, ?, ?, ?, ?)", sum(references, key))

    # Most of the broken references are cleared, so that most recipes can be built.
    for table, rowid, parent in violations(connection):
        if rng.random() < 0.9:
            column = "p0" if parent == parents[table][0] else "q1"
            connection.execute(f"UPDATE {table} SET {column} = NULL WHERE rowid = ?", [rowid])
    connection.commit()
    return parents


def violations(connection):
    return sorted(row[:3] for row in connection.execute("PRAGMA foreign_key_check"))


def all_rows(connection):
    return {(table, row[0]): repr(row) for table in TABLES for row in connection.execute(f"SELECT rowid, * FROM {table}")}
