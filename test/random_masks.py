#!/usr/bin/env python3
"""Masks random sources, and compares the fixtures with a slow model that leaves all matching to SQLite."""
import collections
import random
import re
import sqlite3
from contextlib import closing

from harness import Folder, same
from random_tables import TABLES, all_rows, make_source, violations

COLUMNS = ["k0", "k1", "p0", "p1", "q0", "q1"]
STAND_INS = ["v{n}", "v{n}", "{n}", "0{n}", "{n}.0", "{n} ", "{n}e999"]


def references(connection, parents):
    """Returns (table, rowid, prefix, parent, parent's rowid) for each row that a reference leads to."""
    connection.execute("PRAGMA automatic_index = OFF")
    return {
        (table, child, prefix, parent, found)
        for table in TABLES
        for prefix, parent in zip("pq", parents[table])
        for child, found in connection.execute(
            f"SELECT c.rowid, p.rowid FROM {table} c, {parent} p WHERE p.k0 = +c.{prefix}0 AND p.k1 = +c.{prefix}1"
        )
    }


def joined(start, pairs):
    """Returns all that the pairs join to `start`, directly or not."""
    found = {start}
    for _ in pairs:
        found |= {end for pair in pairs if found & set(pair) for end in pair}
    return found


def mask(rows, links, parents, table, digit, stand_in):
    """Applies one line to `rows`, which are in the order of `why`. Returns the columns that it reaches."""
    paired = [
        ((child, prefix + digit), (parent, "k" + digit))
        for child in TABLES
        for prefix, parent in zip("pq", parents[child])
    ]
    columns = joined((table, "k" + digit), paired)
    matched = [
        (repr(rows[child, at][prefix + digit]), repr(rows[parent, found]["k" + digit]))
        for child, at, prefix, parent, found in links
        if (parent, "k" + digit) in columns
    ]
    groups = []
    for (name, _), row in rows.items():
        for column in COLUMNS:
            if (name, column) in columns and row[column] is not None:
                group = joined(repr(row[column]), matched)
                if group not in groups:
                    groups.append(group)
                row[column] = stand_in.replace("{n}", str(groups.index(group) + 1))
    return columns


def stored(schema, rows, links, parents):
    """Returns the rows as SQLite stores them, or None if it won't, or their references aren't `links`."""
    with closing(sqlite3.connect(":memory:")) as model:
        model.executescript(schema)
        try:
            for (table, rowid), row in rows.items():
                insert = f"INSERT INTO {table} (rowid, {', '.join(row)}) VALUES (?, ?, ?, ?, ?, ?, ?)"
                model.execute(insert, [rowid, *row.values()])
        except sqlite3.IntegrityError:
            return None
        return all_rows(model) if references(model, parents) == links else None


def report(real, masked_rows, columns):
    masked = {place: [row[place[1]] for (table, _), row in real.items() if table == place[0]] for place in sorted(columns)}
    texts = {value for values in masked.values() for value in values if isinstance(value, str)}
    counts = {place: len(values) - values.count(None) for place, values in masked.items()}
    left = collections.Counter(
        (table, column)
        for (table, _), row in masked_rows.items()
        for column in row
        if (table, column) not in columns and row[column] in texts
    )
    return [f"Masked {count} value{'s' * (count != 1)} in {table}({column})." for (table, column), count in counts.items()] + [
        f"Left {count} of those values unmasked in {table}({column})." for (table, column), count in sorted(left.items())
    ]


def try_seed(seed):
    """Returns whether the recipe could be built."""
    rng, folder = random.Random(seed), Folder()
    picks = "\n".join(f"pick {table} where rowid % 2" for table in rng.sample(TABLES, 2))
    with closing(sqlite3.connect(folder.path / "big.db")) as source:
        source.execute(f"PRAGMA encoding = '{rng.choice(['UTF-8', 'UTF-16le'])}'")
        parents = make_source(source, rng)
        for table, rowid, _ in violations(source):
            source.execute(f"UPDATE {table} SET p1 = NULL, q0 = NULL WHERE rowid = ?", [rowid])
        source.commit()

        # The rows are those that the recipe has without its masks.
        folder.write_recipe(picks)
        reasons = folder.run("why", "r")
        real = {
            (table, int(rowid)): dict(zip(COLUMNS, source.execute(f"SELECT * FROM {table} WHERE rowid = {rowid}").fetchone()))
            for table, rowid, *_ in map(str.split, reasons.splitlines())
        }
        links = {link for link in references(source, parents) if link[:2] in real}
        schema = ";".join(sql for (sql,) in source.execute("SELECT sql FROM sqlite_master WHERE sql NOT NULL"))

    rows, columns, lines = {place: dict(row) for place, row in real.items()}, set(), [picks]
    for digit in rng.sample("01", rng.choice([1, 2])):
        table, stand_in = rng.choice(TABLES), rng.choice(STAND_INS)
        lines.append(f"mask {table}(k{digit}) as '{stand_in}'")
        columns |= mask(rows, links, parents, table, digit, stand_in)
    folder.write_recipe("\n".join(lines))
    same(folder.run("why", "r"), reasons)

    expected = stored(schema, rows, links, parents)
    if expected is None:
        message = folder.run("build", "r", code=2)
        assert " of the recipe: masking " in message, message
        same(folder.names(), ["big.db", "r"])
        return False

    printed = folder.run("build", "r").splitlines()
    same([line for line in printed if line.startswith(("Masked", "Left"))], report(real, rows, columns))
    with closing(sqlite3.connect(folder.path / "small.db")) as fixture:
        same(violations(fixture), [])
        same(all_rows(fixture), expected)

    # These rows are named by their rowids, so the masks don't change their reasons.
    folder.write_recipe("\n".join([*lines, "reasons why"]), fixture="explained.db")
    folder.run("build", "r")
    same(
        folder.query("explained.db", "SELECT rowid, * FROM why"),
        [(at + 1, *re.split("  +", line)) for at, line in enumerate(reasons.splitlines())],
    )
    with closing(sqlite3.connect(folder.path / "explained.db")) as fixture:
        same(all_rows(fixture), expected)
    return True


built = 0
for seed in range(80):
    print("seed", seed, flush=True)
    built += try_seed(seed)
assert 20 <= built <= 70, f"{built} were built, so one of the two outcomes was barely tried"
