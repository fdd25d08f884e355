#!/usr/bin/env python3
"""Sources that use SQLite's odd corners."""
import itertools
import os
import shutil
import sqlite3
import subprocess
import time
from contextlib import closing

from harness import Folder, numbers, run_tests, same


def build(folder, script, lines):
    folder.write_source(script)
    folder.write_recipe(lines)
    before = folder.read("big.db")
    report = folder.run("build", "r")
    assert folder.read("big.db") == before
    same(folder.names(), ["big.db", "r", "small.db"])
    return report


def expect_copied(folder, *queries):
    for sql in queries:
        same(folder.query("small.db", sql), folder.query("big.db", sql))


def test_every_kind_of_value_is_copied_exactly(folder):
    script = """
        CREATE TABLE "odd ""name" ("select", r REAL, t TEXT, twice AS (r * 2) STORED, third AS (r / 3));
        INSERT INTO "odd ""name" (rowid, "select", r, t) VALUES
          (-5, NULL, 1, CAST(x'ff00fe' AS TEXT)), (7, -0.0, 1e999, ''), (8, x'', 0.1, 'é' || char(0) || '😀'),
          (9223372036854775807, -9223372036854775808, 5e-324, x'00'), (10, '007', 'text', 12);
    """
    build(folder, script, 'pick "odd ""name" where true')
    expect_copied(
        folder, 'SELECT rowid, quote("select"), quote(r), typeof(t), hex(t), twice, third FROM "odd ""name"'
    )


def test_broken_utf16_is_copied_exactly(_):
    texts = ["", "é😀", "cut \ud83d...", "cut \ud83d", "\ude00\ud83d", "\ufeffa\uffff", "a\0b", "00"]
    for encoding in ["UTF-16le", "UTF-16be"]:
        folder = Folder()
        cells = [f"CAST(x'{text.encode(encoding, 'surrogatepass').hex()}' AS TEXT)" for text in texts]
        rows = ", ".join(f"({cell})" for cell in cells + ["x''", "x'3030'", "7", "0.5"])
        script = f"""
            PRAGMA encoding = '{encoding}';
            CREATE TABLE p (a UNIQUE);
            CREATE TABLE c (a REFERENCES p (a));
            INSERT INTO p VALUES {rows};
            INSERT INTO c VALUES {rows};
        """
        build(folder, script, "pick c where true")
        expect_copied(folder, *[f"SELECT rowid, typeof(a), hex(CAST(a AS BLOB)) FROM {name} ORDER BY 1" for name in "pc"])


def test_settings_are_kept_and_triggers_dont_fire(folder):
    script = """
        PRAGMA encoding = 'UTF-16be'; PRAGMA user_version = 12; PRAGMA application_id = -3;
        CREATE TABLE t (id INTEGER PRIMARY KEY AUTOINCREMENT, name TEXT UNIQUE, n CHECK (n > 0));
        CREATE TABLE log (entry);
        CREATE TRIGGER logged AFTER INSERT ON t BEGIN INSERT INTO log VALUES (new.id); END;
        CREATE INDEX by_name ON t (lower(name)) WHERE n > 0;
        CREATE VIEW stale AS SELECT * FROM dropped;
        PRAGMA ignore_check_constraints = ON;
        INSERT INTO t VALUES (1, 'Zoë 😀', -1), (2, 'Al', 1);
        ANALYZE;
    """
    build(folder, script, "pick t 1")
    same(folder.query("small.db", "SELECT * FROM log"), [])
    expect_copied(
        folder,
        *[f"PRAGMA {name}" for name in ("encoding", "user_version", "application_id")],
        "SELECT * FROM t WHERE id = 1",
        "SELECT * FROM sqlite_sequence",
        "SELECT name, sql FROM sqlite_master WHERE name NOT LIKE 'sqlite_stat%' ORDER BY name",
    )


def test_sqlite_sequence_outlives_the_last_autoincrement_table(folder):
    script = """
        CREATE TABLE dropped (id INTEGER PRIMARY KEY AUTOINCREMENT);
        DROP TABLE dropped;
        CREATE TABLE t (id INTEGER PRIMARY KEY);
        INSERT INTO t VALUES (1);
        INSERT INTO sqlite_sequence VALUES ('t', 1000);
    """
    build(folder, script, "pick t 1")
    expect_copied(folder, "SELECT * FROM sqlite_sequence")


def test_the_counters_are_the_sources_whatever_was_done_to_them(_):
    for key, change in itertools.product(
        ["AUTOINCREMENT", ""],
        [
            "",
            "DROP TABLE other",
            "DELETE FROM sqlite_sequence",
            "UPDATE sqlite_sequence SET seq = 1000",
            "INSERT INTO sqlite_sequence VALUES ('gone', 5), ('t', 7)",
        ],
    ):
        print(key, change, flush=True)
        folder = Folder()
        script = f"""
            CREATE TABLE t (id INTEGER PRIMARY KEY {key});
            CREATE TABLE other (id INTEGER PRIMARY KEY AUTOINCREMENT);
            INSERT INTO t VALUES (1), (9);
            INSERT INTO other VALUES (3);
            {change}
        """
        build(folder, script, "pick t 1")
        expect_copied(folder, "SELECT * FROM sqlite_sequence", "SELECT name, sql FROM sqlite_master ORDER BY name")


def test_a_table_may_be_called_pragma_table_list(folder):
    build(folder, "CREATE TABLE pragma_table_list (a); INSERT INTO pragma_table_list VALUES (7)", "pick pragma_table_list 1")
    expect_copied(folder, "SELECT * FROM pragma_table_list")


def test_tables_may_have_any_names_that_sqlite_or_this_program_uses(folder):
    with closing(sqlite3.connect(":memory:")) as connection:
        names = [f"pragma_{name}" for (name,) in connection.execute("PRAGMA pragma_list")]
        names += [name for (name,) in connection.execute("PRAGMA module_list") if not name.startswith("sqlite_")]
    names += ["main", "temp", "counted", "fixture keys 0"]
    script = "CREATE TABLE parent (id INTEGER PRIMARY KEY AUTOINCREMENT); INSERT INTO parent VALUES (1);"
    for name in names:
        script += f'CREATE TABLE "{name}" (a INT PRIMARY KEY REFERENCES parent); INSERT INTO "{name}" VALUES (1);'
    build(folder, f"BEGIN; {script} COMMIT", "pick parent 1" + "".join(f'\n with "{name}"' for name in names))
    expect_copied(folder, *[f'SELECT * FROM "{name}"' for name in names])


def test_twins_and_null_keys_stay_apart(folder):
    script = """
        CREATE TABLE p (code TEXT PRIMARY KEY, tag);
        CREATE TABLE c (tag);
        INSERT INTO p VALUES (NULL, 1), (NULL, 1), ('a', 2);
        INSERT INTO c VALUES (1), (1), (2);
    """
    build(folder, script, "link c(tag) -> p(tag)\npick c where tag = 1")
    expect_copied(folder, "SELECT rowid, * FROM p WHERE tag = 1", "SELECT rowid FROM c WHERE tag = 1")
    same(folder.query("small.db", "SELECT count(*) FROM p"), [(2,)])


def test_a_foreign_key_may_be_a_generated_column(folder):
    script = """
        CREATE TABLE p (id INTEGER PRIMARY KEY);
        CREATE TABLE c (body, p_id AS (body ->> 'p') REFERENCES p);
        INSERT INTO p VALUES (1), (2);
        INSERT INTO c VALUES ('{"p": 1}'), ('{"p": 2}');
    """
    build(folder, script, "pick p 2\n with c")
    same(folder.query("small.db", "SELECT id, p_id FROM p, c"), [(2, 2)])


def test_virtual_tables_are_there_and_usable(folder):
    script = """
        CREATE TABLE notes (id INTEGER PRIMARY KEY, body);
        CREATE VIRTUAL TABLE search USING fts5(body, content = notes, content_rowid = id);
        CREATE VIRTUAL TABLE loose USING fts5(body);
        CREATE VIRTUAL TABLE blind USING fts5(body, content = '');
        CREATE VIRTUAL TABLE boxes USING rtree(id, low, high);
        INSERT INTO notes VALUES (1, 'red fox'), (2, 'red hen');
        INSERT INTO search (search) VALUES ('rebuild');
        INSERT INTO loose VALUES ('secret');
    """
    build(folder, script, "pick notes 2")
    same(folder.query("small.db", "SELECT rowid FROM search('red')"), [(2,)])
    same(folder.query("small.db", "SELECT * FROM loose"), [])
    expect_copied(folder, "SELECT name FROM sqlite_master ORDER BY name")


def test_a_full_text_index_may_be_older_than_its_content(folder):
    script = """
        CREATE TABLE notes (id INTEGER PRIMARY KEY, body);
        CREATE VIRTUAL TABLE search USING fts4(content=notes);
        CREATE TABLE migrated (id INTEGER PRIMARY KEY, body NOT NULL);
        DROP TABLE notes;
        ALTER TABLE migrated RENAME TO notes;
        INSERT INTO notes VALUES (1, 'red fox'), (2, 'red hen');
    """
    build(folder, script, "pick notes 2")
    same(folder.query("small.db", "SELECT docid FROM search WHERE search MATCH 'red'"), [(2,)])


def test_a_full_text_index_is_rebuilt_if_its_content_has_an_odd_name(folder):
    script = """
        CREATE TABLE "$notes" (id INTEGER PRIMARY KEY, body);
        CREATE VIRTUAL TABLE search USING fts5(body, content = '$notes');
        INSERT INTO "$notes" VALUES (1, 'red fox'), (2, 'red hen');
    """
    build(folder, script, "pick $notes 2")
    same(folder.query("small.db", "SELECT rowid FROM search('red')"), [(2,)])


def test_any_full_text_index_of_other_content_finds_the_fixtures_rows(_):
    for index, written, is_view, is_remade in itertools.product(
        ["fts4(content={})", "fts4(body, content={})", "fts5(body, content = {})"],
        ["docs", "'é docs'", '"$docs"', "[#docs]", "`(docs)`"],
        [False, True],
        [False, True],
    ):
        print(index, written, is_view, is_remade, flush=True)
        folder, name = Folder(), '"' + written.strip("'\"[]`") + '"'
        table = "notes" if is_view else name
        content = f"CREATE TABLE {table} (body);"
        if is_view:
            content += f"CREATE VIEW {name} AS SELECT rowid AS rowid, body FROM notes;"
        remake = f"DROP TABLE {table}; DROP VIEW IF EXISTS {name}; {content}"
        script = f"""
            {content}
            CREATE VIRTUAL TABLE search USING {index.format(written)};
            CREATE VIRTUAL TABLE blind USING {index.format("''").replace("(content", "(body, content")};
            {remake if is_remade else ""}
            INSERT INTO {table} VALUES ('red fox'), ('red hen');
        """
        build(folder, script, f"pick {table} 2")
        same(folder.query("small.db", "SELECT rowid FROM search WHERE search MATCH 'red'"), [(2,)])
        expect_copied(folder, "SELECT type, name, sql FROM sqlite_master ORDER BY name")


def test_a_comment_doesnt_keep_a_full_text_index_from_being_rebuilt(folder):
    script = """
        CREATE TABLE notes (body);
        CREATE VIRTUAL TABLE search USING /* since March */ fts5(body, content = notes);
        INSERT INTO notes VALUES ('red fox'), ('red hen');
    """
    build(folder, script, "pick notes 2")
    same(folder.query("small.db", "SELECT rowid FROM search('red')"), [(2,)])


def test_no_comment_changes_whether_a_full_text_index_is_rebuilt(_):
    for place, comment in itertools.product(range(5), ["/* it's content = old */", "-- was content=notes\n"]):
        print(place, comment, flush=True)
        gaps = [comment if at == place else " " for at in range(5)]
        index = "{}USING{}fts5({}body,{}content = CONTENT{})".format(*gaps)
        folder = Folder()
        script = f"""
            CREATE TABLE "--" (body);
            CREATE VIRTUAL TABLE search {index.replace("CONTENT", "'--'")};
            CREATE VIRTUAL TABLE blind {index.replace("CONTENT", "''")};
            INSERT INTO "--" VALUES ('red fox'), ('red hen');
        """
        build(folder, script, 'pick "--" 2')
        same(folder.query("small.db", "SELECT rowid FROM search('red')"), [(2,)])


def test_an_ordinary_table_with_a_shadow_tables_name_is_kept(_):
    for index in [
        "fts5(body, content = '')",
        "fts5(body, content = docs_content, content_rowid = id)",
        "fts4(body, content=docs_content)",
        "fts4(content=docs_content)",
    ]:
        # VACUUM moves a virtual table after its shadow tables.
        for last in ["", "VACUUM"]:
            folder = Folder()
            script = f"""
                CREATE TABLE docs_content (id INTEGER PRIMARY KEY, body);
                CREATE VIRTUAL TABLE docs USING {index};
                CREATE TABLE likes (doc REFERENCES docs_content);
                INSERT INTO docs_content VALUES (1, 'red fox'), (2, 'red hen');
                INSERT INTO likes VALUES (2);
                {last}
            """
            build(folder, script, "pick likes 1")
            same(folder.query("small.db", "SELECT * FROM docs_content"), [(2, "red hen")])
            expect_copied(folder, "SELECT name FROM sqlite_master ORDER BY name")


WAL_SOURCE = "PRAGMA journal_mode = WAL; CREATE TABLE t (id INTEGER PRIMARY KEY); INSERT INTO t VALUES (1);"


def test_a_closed_source_in_wal_mode(folder):
    build(folder, WAL_SOURCE, "pick t 1")


def test_a_source_that_changes_while_its_read_without_locks_is_refused(folder):
    folder.write_source(WAL_SOURCE)
    folder.write_recipe(f"pick t where id = ({numbers(5000000)} SELECT min(n) FROM up)")
    run = subprocess.Popen(folder.command("build", "r"), stderr=subprocess.PIPE, text=True)
    while run.poll() is None:
        os.utime(folder.path / "big.db")
        time.sleep(0.001)
    assert run.returncode == 2 and "changed while" in run.stderr.read()


def test_rows_that_are_only_in_the_wal_are_seen(folder):
    folder.write_source(WAL_SOURCE)
    copy = Folder()
    with closing(sqlite3.connect(folder.path / "big.db", isolation_level=None)) as live:
        live.execute("INSERT INTO t VALUES (2)")
        folder.write_recipe("pick t 2")
        folder.run("build", "r")
        for name in ["big.db", "big.db-wal", "r"]:
            shutil.copy(folder.path / name, copy.path)

    # The copy has a log, but not the -shm file that indexes it.
    before = copy.read("big.db"), copy.read("big.db-wal")
    copy.run("build", "r")
    assert (copy.read("big.db"), copy.read("big.db-wal")) == before
    same(copy.names(), ["big.db", "big.db-wal", "r", "small.db"])


run_tests(globals())
