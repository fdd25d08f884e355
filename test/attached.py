#!/usr/bin/env python3
"""A source that was made while it was attached under another name is as good as any other."""
import itertools
import sqlite3
from contextlib import closing

from harness import Folder, run_tests, same


def write_attached(folder, script, name="shop", encoding="UTF-8"):
    with closing(sqlite3.connect(":memory:")) as connection:
        connection.execute(f"PRAGMA encoding = '{encoding}'")
        connection.execute(f"ATTACH ? AS {name}", [str(folder.path / "big.db")])
        connection.executescript(script)


def test_a_trigger_that_names_its_tables_database(folder):
    write_attached(folder, """
        CREATE TABLE shop.t (id INTEGER PRIMARY KEY);
        INSERT INTO shop.t VALUES (1);
        CREATE TRIGGER shop.tr AFTER INSERT ON shop.t BEGIN SELECT 1; END;
    """)
    folder.write_recipe("pick t 1")
    folder.run("build", "r")
    same(folder.query("small.db", "SELECT id FROM t"), [(1,)])
    same(folder.query("small.db", "SELECT name FROM sqlite_master WHERE type = 'trigger'"), [("tr",)])


# Each @ stands for the database's name and a dot.
EVERY_KIND = """
    CREATE TABLE @t (id INTEGER PRIMARY KEY AUTOINCREMENT, name, CHECK (@t.id > 0));
    CREATE TABLE @old_log (entry);
    INSERT INTO @t VALUES (1, 'red fox');
    CREATE UNIQUE INDEX @by_name ON t (name) WHERE @t.id > 0;
    CREATE VIEW @v AS SELECT id, name FROM t;
    CREATE VIRTUAL TABLE @search USING fts5(name, content = t, content_rowid = id);
    INSERT INTO @search (search) VALUES ('rebuild');
    CREATE TRIGGER @first AFTER INSERT ON @t BEGIN INSERT INTO old_log VALUES ('it''s ON shop.t é'); END;
    CREATE TRIGGER @second AFTER INSERT ON t BEGIN INSERT INTO old_log VALUES (new.id); END;
    CREATE TRIGGER IF NOT EXISTS @"on a.b" BEFORE UPDATE OF name /* ON x.y */ on@"t" WHEN new.name != 'a'
      BEGIN INSERT INTO old_log SELECT t.name FROM t JOIN v ON v.id = t.id; END;
    CREATE TRIGGER @instead INSTEAD OF DELETE ON -- the view
      @v BEGIN DELETE FROM t WHERE id = old.id; END;
    ALTER TABLE @old_log RENAME TO log;
"""


def behavior(folder, name):
    """Returns the schema, and what some changes lead to."""
    with closing(sqlite3.connect(folder.path / name)) as connection:
        connection.execute("INSERT INTO t (name) VALUES ('red hen')")
        connection.execute("UPDATE t SET name = 'b' WHERE id = 2")
        connection.execute("DELETE FROM v WHERE id = 2")
        return [
            connection.execute(sql).fetchall()
            for sql in [
                "SELECT type, name, tbl_name, sql FROM sqlite_master ORDER BY name",
                "SELECT * FROM log",
                "SELECT * FROM t",
                "SELECT rowid FROM search('fox')",
                "PRAGMA integrity_check",
            ]
        ]


def test_every_kind_of_object_is_kept_and_works_as_in_the_source(_):
    names = [" shop", '"it\'s ""a"" b"', "[a.b]", "`on`", "'é'"]
    for name, dot, encoding in itertools.product(names, [".", " /**/ . "], ["UTF-8", "UTF-16le"]):
        print(name, dot, encoding, flush=True)
        folder = Folder()
        write_attached(folder, EVERY_KIND.replace("@", name + dot), name, encoding)
        folder.write_recipe("pick t 1\nmask t(name) as 'red fox'\nreasons why")
        planned = folder.run("plan", "r")
        folder.run("build", "r")
        folder.run("check", "r")
        assert f" and {len(folder.read('small.db')):,} bytes" in planned, planned
        same(folder.query("small.db", "SELECT * FROM log"), [])
        folder.query("small.db", "DROP TABLE why")
        same(behavior(folder, "small.db"), behavior(folder, "big.db"))


run_tests(globals())
