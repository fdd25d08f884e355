"""Writes the SQL that makes another database like this one."""
from reader.tables import IS_NOT_INTERNAL, IS_VIRTUAL
from sqlite_values import quoted
from stet import Definition


def read_definition(connection, shadows, virtual_tables):
    setup = [
        f"PRAGMA {name} = {connection.execute(f'PRAGMA {name}').fetchone()[0]!r}"
        for name in ("encoding", "user_version", "application_id")
    ]
    finish = []

    # Only AUTOINCREMENT makes the table of counters, which stays when no table has that any more.
    has_counters = connection.execute("SELECT 1 FROM sqlite_master WHERE name = 'sqlite_sequence'").fetchall()
    if has_counters:
        setup += ["CREATE TABLE counted (id INTEGER PRIMARY KEY AUTOINCREMENT)", "DROP TABLE counted"]

    # A virtual table makes its own shadow tables. It comes last, since it may take its columns from a
    # table or a view.
    for kind, name, table, sql in connection.execute(
        f"SELECT type, name, tbl_name, sql FROM sqlite_master WHERE {IS_NOT_INTERNAL} ORDER BY {IS_VIRTUAL}, rowid"
    ).fetchall():
        if kind == "trigger":
            finish += restore_trigger(name, table, sql)
        elif kind == "index":
            finish.append(sql)
        elif name not in shadows:
            setup.append(sql)

    # A full-text index of another table has to agree with that table's rows.
    for name in [quoted(table.name) for table in virtual_tables if table.is_rebuilt]:
        finish.append(f"INSERT INTO {name} ({name}) VALUES ('rebuild')")

    # With the source's counters, a row that a test adds gets the id that it would get there.
    if has_counters:
        finish.append("DELETE FROM sqlite_sequence")
        for name, counter in connection.execute("SELECT quote(name), quote(seq) FROM sqlite_sequence"):
            finish.append(f"INSERT INTO sqlite_sequence VALUES ({name}, {counter})")
    return Definition(setup, finish)


def restore_trigger(name, table, sql):
    """Returns statements that copy a trigger's entry in the schema, which is all that there is to one.

    Its own SQL may not run. If it was made in an attached database, it can still say `ON shop.t`, which
    SQLite only overlooks as it loads a schema.
    """
    name, table, sql = ("'" + text.replace("'", "''") + "'" for text in (name, table, sql))
    return [
        "PRAGMA writable_schema = ON",
        f"INSERT INTO sqlite_master VALUES ('trigger', {name}, {table}, 0, {sql})",
        "PRAGMA writable_schema = OFF",
    ]
