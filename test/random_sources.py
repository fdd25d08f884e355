#!/usr/bin/env python3
"""Builds fixtures from random sources, and compares them with what SQLite's own foreign keys say.

The model learns which rows refer to a parent by deleting it, and seeing what PRAGMA
foreign_key_check then reports. So it shares none of the program's rules for matching keys.
"""
import random
import sqlite3
from contextlib import closing

from harness import Folder, same

TABLES = ["a", "b", "c"]
TYPES = ["INT", "TEXT", "", "NUMERIC", "TEXT COLLATE NOCASE", "TEXT COLLATE RTRIM"]
VALUES = [1, 2, 3, 2.0, 2.5, "1", "02", "2.5", "x", "X", "x ", "y", b"x"]


def make_source(connection, rng):
    """Each table has a composite key, and two composite foreign keys. Returns their parents."""
    parents = {table: rng.sample(TABLES, 2) for table in TABLES}
    for table, (first, second) in parents.items():
        columns = ", ".join(f"{name} {rng.choice(TYPES)}" for name in ["k0", "k1", "p0", "p1", "q0", "q1"])
        connection.execute(
            f"CREATE TABLE {table} ({columns}, UNIQUE (k0, k1), FOREIGN KEY (p0, p1) REFERENCES {first} (k0, k1),"
            f" FOREIGN KEY (q0, q1) REFERENCES {second} (k0, k1))"
        )
        if rng.random() < 0.5:
            connection.execute(f"CREATE INDEX {table}_p ON {table} (p0, p1)")
    keys = {table: [rng.choices(VALUES, k=2) for _ in range(8)] for table in TABLES}
    for table in TABLES:
        for key in keys[table]:
            references = [rng.choice(keys[parent] + [[None, 1]] * 2) for parent in parents[table]]
            connection.execute(f"INSERT OR IGNORE INTO {table} VALUES (?, ?, ?, ?, ?, ?)", sum(references, key))

    # Most of the broken references are cleared, so that most recipes can be built.
    for table, rowid, parent in violations(connection):
        if rng.random() < 0.9:
            column = "p0" if parent == parents[table][0] else "q1"
            connection.execute(f"UPDATE {table} SET {column} = NULL WHERE rowid = ?", [rowid])
    connection.commit()
    return parents


def violations(connection):
    return sorted(row[:3] for row in connection.execute("PRAGMA foreign_key_check"))


def all_rows(connection):
    return {(table, row[0]): repr(row) for table in TABLES for row in connection.execute(f"SELECT rowid, * FROM {table}")}


def find_edges(connection):
    """Returns a (child, parent) pair for each reference that isn't broken, apart from a row's to itself."""
    broken, edges = violations(connection), []
    for table, rowid in all_rows(connection):
        connection.execute(f"DELETE FROM {table} WHERE rowid = ?", [rowid])
        edges += [(found[:2], (table, rowid)) for found in violations(connection) if found not in broken]
        connection.rollback()
    return edges


def try_seed(seed, encoding="UTF-8"):
    """Returns whether the recipe could be built."""
    rng, folder = random.Random(seed), Folder()
    with closing(sqlite3.connect(folder.path / "big.db")) as source:
        source.execute(f"PRAGMA encoding = '{encoding}'")
        parents = make_source(source, rng)
        rows, edges, broken = all_rows(source), find_edges(source), violations(source)

    dependent = rng.choice(TABLES)
    picked = (rng.choice(parents[dependent]), 1)
    wanted = {picked} | {child for child, parent in edges if parent == picked and child[0] == dependent}
    for _ in rows:
        wanted |= {parent for child, parent in edges if child in wanted}

    folder.write_recipe(f"pick {picked[0]} 1\n  with {dependent}")
    reached = sorted(f"{table} {rowid}" for table, rowid, _ in broken if (table, rowid) in wanted)
    if reached:
        lines = folder.run("build", "r", code=1).splitlines()[1:-1]
        same(sorted(line.split(" has ")[0].strip() for line in lines), reached)
        return False

    folder.run("build", "r")
    with closing(sqlite3.connect(folder.path / "small.db")) as fixture:
        same(violations(fixture), [])
        same(all_rows(fixture), {row: rows[row] for row in wanted})
    return True


if __name__ == "__main__":
    built = 0
    for seed in range(120):
        print("seed", seed, flush=True)
        built += try_seed(seed)
    assert 40 <= built <= 110, f"{built} were built, so one of the two outcomes was barely tried"

    # Text takes another route through the Python code if it's in UTF-16.
    for seed in range(30):
        print("seed", seed, "in UTF-16", flush=True)
        try_seed(seed, "UTF-16le")
