#!/usr/bin/env python3
"""A source that was made while it was attached under another name is as good as any other."""
import sqlite3
from contextlib import closing

from harness import run_tests, same


def write_attached(folder, script, name="shop"):
    with closing(sqlite3.connect(":memory:")) as connection:
        connection.execute(f"ATTACH ? AS {name}", [str(folder.path / "big.db")])
        connection.executescript(script)


def test_a_trigger_that_names_its_tables_database(folder):
    write_attached(folder, """
        CREATE TABLE shop.t (id INTEGER PRIMARY KEY);
        INSERT INTO shop.t VALUES (1);
        CREATE TRIGGER shop.tr AFTER INSERT ON shop.t BEGIN SELECT 1; END;
    """)
    folder.write_recipe("pick t 1")
    folder.run("build", "r")
    same(folder.query("small.db", "SELECT id FROM t"), [(1,)])
    same(folder.query("small.db", "SELECT name FROM sqlite_master WHERE type = 'trigger'"), [("tr",)])


run_tests(globals())
