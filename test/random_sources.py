#!/usr/bin/env python3
"""Builds fixtures from random sources, and compares them with what SQLite's own foreign keys say.

The model learns which rows refer to a parent by deleting it, and seeing what PRAGMA
foreign_key_check then reports. So it shares none of the program's rules for matching keys.
"""
import random
import sqlite3
from contextlib import closing

from harness import Folder, same
from random_tables import TABLES, all_rows, make_source, violations


def find_edges(connection):
    """Returns a (child, parent) pair for each reference that isn't broken, apart from a row's to itself."""
    broken, edges = violations(connection), []
    for table, rowid in all_rows(connection):
        connection.execute(f"DELETE FROM {table} WHERE rowid = ?", [rowid])
        edges += [(found[:2], (table, rowid)) for found in violations(connection) if found not in broken]
        connection.rollback()
    return edges


def try_seed(seed, encoding="UTF-8"):
    """Returns whether the recipe could be built."""
    rng, folder = random.Random(seed), Folder()
    with closing(sqlite3.connect(folder.path / "big.db")) as source:
        source.execute(f"PRAGMA encoding = '{encoding}'")
        parents = make_source(source, rng)
        rows, edges, broken = all_rows(source), find_edges(source), violations(source)

    dependent = rng.choice(TABLES)
    picked = (rng.choice(parents[dependent]), 1)
    wanted = {picked} | {child for child, parent in edges if parent == picked and child[0] == dependent}
    for _ in rows:
        wanted |= {parent for child, parent in edges if child in wanted}

    folder.write_recipe(f"pick {picked[0]} 1\n  with {dependent}")
    reached = sorted(f"{table} {rowid}" for table, rowid, _ in broken if (table, rowid) in wanted)
    if reached:
        lines = folder.run("build", "r", code=1).splitlines()[1:-1]
        same(sorted(line.split(" has ")[0].strip() for line in lines), reached)
        return False

    folder.run("build", "r")
    with closing(sqlite3.connect(folder.path / "small.db")) as fixture:
        same(violations(fixture), [])
        same(all_rows(fixture), {row: rows[row] for row in wanted})
    return True


built = 0
for seed in range(120):
    print("seed", seed, flush=True)
    built += try_seed(seed)
assert 40 <= built <= 110, f"{built} were built, so one of the two outcomes was barely tried"

# Text takes another route through the Python code if it's in UTF-16.
for seed in range(30):
    print("seed", seed, "in UTF-16", flush=True)
    try_seed(seed, "UTF-16le")
