#!/usr/bin/env python3
"""Odd values, names, keys and settings are copied as the source has them."""
import itertools
import sqlite3
from contextlib import closing

from harness import Folder, build, expect_copied, run_tests, same


def test_every_kind_of_value_is_copied_exactly(folder):
    script = """
        CREATE TABLE "odd ""name" ("select", r REAL, t TEXT, twice AS (r * 2) STORED, third AS (r / 3));
        INSERT INTO "odd ""name" (rowid, "select", r, t) VALUES
          (-5, NULL, 1, CAST(x'ff00fe' AS TEXT)), (7, -0.0, 1e999, ''), (8, x'', 0.1, 'é' || char(0) || '😀'),
          (9223372036854775807, -9223372036854775808, 5e-324, x'00'), (10, '007', 'text', 12);
    """
    build(folder, script, 'pick "odd ""name" where true')
    expect_copied(
        folder, 'SELECT rowid, quote("select"), quote(r), typeof(t), hex(t), twice, third FROM "odd ""name"'
    )


def test_broken_utf16_is_copied_exactly(_):
    texts = ["", "é😀", "cut \ud83d...", "cut \ud83d", "\ude00\ud83d", "\ufeffa\uffff", "a\0b", "00"]
    for encoding in ["UTF-16le", "UTF-16be"]:
        folder = Folder()
        cells = [f"CAST(x'{text.encode(encoding, 'surrogatepass').hex()}' AS TEXT)" for text in texts]
        rows = ", ".join(f"({cell})" for cell in cells + ["x''", "x'3030'", "7", "0.5"])
        script = f"""
            PRAGMA encoding = '{encoding}';
            CREATE TABLE p (a UNIQUE);
            CREATE TABLE c (a REFERENCES p (a));
            INSERT INTO p VALUES {rows};
            INSERT INTO c VALUES {rows};
        """
        build(folder, script, "pick c where true")
        expect_copied(folder, *[f"SELECT rowid, typeof(a), hex(CAST(a AS BLOB)) FROM {name} ORDER BY 1" for name in "pc"])


def test_settings_are_kept_and_triggers_dont_fire(folder):
    script = """
        PRAGMA encoding = 'UTF-16be'; PRAGMA user_version = 12; PRAGMA application_id = -3;
        CREATE TABLE t (id INTEGER PRIMARY KEY AUTOINCREMENT, name TEXT UNIQUE, n CHECK (n > 0));
        CREATE TABLE log (entry);
        CREATE TRIGGER logged AFTER INSERT ON t BEGIN INSERT INTO log VALUES (new.id); END;
        CREATE INDEX by_name ON t (lower(name)) WHERE n > 0;
        CREATE VIEW stale AS SELECT * FROM dropped;
        PRAGMA ignore_check_constraints = ON;
        INSERT INTO t VALUES (1, 'Zoë 😀', -1), (2, 'Al', 1);
        ANALYZE;
    """
    build(folder, script, "pick t 1")
    same(folder.query("small.db", "SELECT * FROM log"), [])
    expect_copied(
        folder,
        *[f"PRAGMA {name}" for name in ("encoding", "user_version", "application_id")],
        "SELECT * FROM t WHERE id = 1",
        "SELECT * FROM sqlite_sequence",
        "SELECT name, sql FROM sqlite_master WHERE name NOT LIKE 'sqlite_stat%' ORDER BY name",
    )


def test_sqlite_sequence_outlives_the_last_autoincrement_table(folder):
    script = """
        CREATE TABLE dropped (id INTEGER PRIMARY KEY AUTOINCREMENT);
        DROP TABLE dropped;
        CREATE TABLE t (id INTEGER PRIMARY KEY);
        INSERT INTO t VALUES (1);
        INSERT INTO sqlite_sequence VALUES ('t', 1000);
    """
    build(folder, script, "pick t 1")
    expect_copied(folder, "SELECT * FROM sqlite_sequence")


def test_the_counters_are_the_sources_whatever_was_done_to_them(_):
    for key, change in itertools.product(
        ["AUTOINCREMENT", ""],
        [
            "",
            "DROP TABLE other",
            "DELETE FROM sqlite_sequence",
            "UPDATE sqlite_sequence SET seq = 1000",
            "INSERT INTO sqlite_sequence VALUES ('gone', 5), ('t', 7)",
        ],
    ):
        print(key, change, flush=True)
        folder = Folder()
        script = f"""
            CREATE TABLE t (id INTEGER PRIMARY KEY {key});
            CREATE TABLE other (id INTEGER PRIMARY KEY AUTOINCREMENT);
            INSERT INTO t VALUES (1), (9);
            INSERT INTO other VALUES (3);
            {change}
        """
        build(folder, script, "pick t 1")
        expect_copied(folder, "SELECT * FROM sqlite_sequence", "SELECT name, sql FROM sqlite_master ORDER BY name")


def test_a_table_may_be_called_pragma_table_list(folder):
    build(folder, "CREATE TABLE pragma_table_list (a); INSERT INTO pragma_table_list VALUES (7)", "pick pragma_table_list 1")
    expect_copied(folder, "SELECT * FROM pragma_table_list")


def test_tables_may_have_any_names_that_sqlite_or_this_program_uses(folder):
    with closing(sqlite3.connect(":memory:")) as connection:
        names = [f"pragma_{name}" for (name,) in connection.execute("PRAGMA pragma_list")]
        names += [name for (name,) in connection.execute("PRAGMA module_list") if not name.startswith("sqlite_")]
    names += ["main", "temp", "counted", "fixture keys 0"]
    script = "CREATE TABLE parent (id INTEGER PRIMARY KEY AUTOINCREMENT); INSERT INTO parent VALUES (1);"
    for name in names:
        script += f'CREATE TABLE "{name}" (a INT PRIMARY KEY REFERENCES parent); INSERT INTO "{name}" VALUES (1);'
    build(folder, f"BEGIN; {script} COMMIT", "pick parent 1" + "".join(f'\n with "{name}"' for name in names))
    expect_copied(folder, *[f'SELECT * FROM "{name}"' for name in names])


def test_twins_and_null_keys_stay_apart(folder):
    script = """
        CREATE TABLE p (code TEXT PRIMARY KEY, tag);
        CREATE TABLE c (tag);
        INSERT INTO p VALUES (NULL, 1), (NULL, 1), ('a', 2);
        INSERT INTO c VALUES (1), (1), (2);
    """
    build(folder, script, "link c(tag) -> p(tag)\npick c where tag = 1")
    expect_copied(folder, "SELECT rowid, * FROM p WHERE tag = 1", "SELECT rowid FROM c WHERE tag = 1")
    same(folder.query("small.db", "SELECT count(*) FROM p"), [(2,)])


def test_a_foreign_key_may_be_a_generated_column(folder):
    script = """
        CREATE TABLE p (id INTEGER PRIMARY KEY);
        CREATE TABLE c (body, p_id AS (body ->> 'p') REFERENCES p);
        INSERT INTO p VALUES (1), (2);
        INSERT INTO c VALUES ('{"p": 1}'), ('{"p": 2}');
    """
    build(folder, script, "pick p 2\n with c")
    same(folder.query("small.db", "SELECT id, p_id FROM p, c"), [(2, 2)])


run_tests(globals())
