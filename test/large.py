#!/usr/bin/env python3
"""Large sources, long chains, and a recipe that would take everything."""
import os

from harness import numbers, run_tests, same


def test_a_large_shop(folder):
    folder.run("demo", "--orders", "500000")
    assert "Wrote bug.db" in folder.run("build", "bug.recipe")
    os.rename(folder.path / "shop.db", folder.path / "big.db")

    folder.write_recipe("pick orders where id BETWEEN 101 AND 10100\n with line_items", budget="10 MB")
    folder.run("build", "r")
    same(folder.query("small.db", "SELECT count(*) FROM line_items"), [(25000,)])
    same(folder.query("small.db", "PRAGMA foreign_key_check"), [])

    folder.write_recipe("pick orders 42\n with line_items\npick orders where true")
    advice = folder.run("plan", "r", code=3)
    assert "Planning stopped at 100,001 rows" in advice, advice
    assert [line.split()[1] for line in advice.splitlines() if line.endswith(" fits")] == ["3"], advice


def test_a_long_circle(folder):
    folder.write_source(f"""
        CREATE TABLE t (id INTEGER PRIMARY KEY, next INT REFERENCES t);
        {numbers(30000)} INSERT INTO t SELECT n, n % 30000 + 1 FROM up;
    """)
    folder.write_recipe("pick t 1", budget="30000 rows")
    assert "Rechecked 30,000 references" in folder.run("build", "r")
    same(len(folder.run("why", "r", "t", "30000").splitlines()), 30000)


def test_a_large_masked_fixture(folder):
    folder.write_source(f"""
        CREATE TABLE t (name TEXT COLLATE NOCASE PRIMARY KEY, next REFERENCES t, loud AS (upper(name)));
        {numbers(30000)} INSERT INTO t SELECT 'secret' || n, 'SECRET' || (n % 30000 + 1) FROM up;
    """)
    folder.write_recipe("pick t where true\nmask t(name) as 'p{n}'", budget="30000 rows")
    same(
        folder.run("build", "r").splitlines()[2:-2],
        ["Masked 30,000 values in t(name).", "Masked 30,000 values in t(next)."],
    )
    same(
        folder.query("small.db", "SELECT * FROM t ORDER BY rowid"),
        [(f"p{n}", f"p{n % 30000 + 1}", f"P{n}") for n in range(1, 30001)],
    )
    assert b"secret" not in folder.read("small.db").lower()


def test_many_reasons(folder):
    folder.write_source(f"""
        CREATE TABLE t (name TEXT PRIMARY KEY, next TEXT REFERENCES t);
        {numbers(30000)} INSERT INTO t SELECT 'secret' || n, 'secret' || (n + 15000) FROM up;
        UPDATE t SET next = NULL WHERE rowid > 15000;
    """)
    folder.write_recipe("pick t where next NOT NULL\nmask t(name) as 'p{n}'\nreasons why", budget="30000 rows")
    folder.run("build", "r")
    children = [(f"t 'p{n}'", "is picked on line 1") for n in range(1, 30000, 2)]
    parents = [(f"t 'p{n + 1}'", f"is referred to by next of t 'p{n}'") for n in range(1, 30000, 2)]
    same(sorted(folder.query("small.db", "SELECT * FROM why")), sorted(children + parents))
    assert b"secret" not in folder.read("small.db")


run_tests(globals())
