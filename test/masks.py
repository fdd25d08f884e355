#!/usr/bin/env python3
"""Masks replace real values with stand-ins."""
from harness import Folder, run_tests, same

PEOPLE = """
    CREATE TABLE people (id INTEGER PRIMARY KEY, name TEXT NOT NULL, phone, boss REFERENCES people);
    INSERT INTO people VALUES (1, 'Ada Okafor', '555-0101', NULL), (2, 'Bruno Marsh', NULL, 1);
"""


def test_a_mistake_in_a_mask_only_stops_plan_and_build(folder):
    folder.write_source(PEOPLE)
    folder.write_recipe("pick people 2")
    folder.run("build", "r")
    fixture, reasons = folder.read("small.db"), folder.run("why", "r")

    folder.write_recipe("pick people 2\nmask people(age) as null")
    for command in ["plan r", "build r --replace"]:
        same(folder.run(*command.split(), code=2), "fixture: line 2 of the recipe: people has no column named age\n")
    same((folder.names(), folder.read("small.db")), (["big.db", "r", "small.db"], fixture))
    same(folder.run("why", "r"), reasons)
    same(folder.run("check", "r"), "Rechecked 1 reference, and none is broken.\n")


def test_no_real_value_is_anywhere_in_the_file(_):
    for encoding in ["UTF-8", "UTF-16le", "UTF-16be"]:
        folder = Folder()
        folder.write_source(f"""
            PRAGMA encoding = '{encoding}';
            CREATE TABLE users (login TEXT COLLATE NOCASE PRIMARY KEY, age INT) WITHOUT ROWID;
            CREATE TABLE posts (id INTEGER PRIMARY KEY, author REFERENCES users, body, loud AS (upper(body)) STORED);
            CREATE INDEX by_body ON posts (lower(body), author);
            CREATE TABLE log (entry);
            CREATE TRIGGER logged AFTER UPDATE ON posts BEGIN INSERT INTO log VALUES (old.body); END;
            CREATE VIRTUAL TABLE new_search USING fts5(body, content = posts, content_rowid = id);
            CREATE VIRTUAL TABLE old_search USING fts4(body, content=posts);
            CREATE VIRTUAL TABLE own_search USING fts5(body);
            INSERT INTO users VALUES ('secret-ada', 36), ('secret-bo', 41);
            INSERT INTO posts VALUES (5, 'SECRET-BO', 'a secret'), (6, 'secret-ada', replace(hex(zeroblob(5000)), '00', 'secret '));
            INSERT INTO new_search (new_search) VALUES ('rebuild');
            INSERT INTO old_search (old_search) VALUES ('rebuild');
            INSERT INTO own_search SELECT body FROM posts;
        """)
        folder.write_recipe("pick posts where body LIKE '%secret%'\nmask users(login) as 'ü{n}'\nmask posts(body) as 'post {n}'")
        source = folder.read("big.db")
        folder.run("build", "r")
        for form in {"UTF-8", encoding}:
            assert "secret".encode(form) in source.lower() and "secret".encode(form) not in folder.read("small.db").lower()
        same(folder.query("small.db", "SELECT * FROM posts"), [(5, "ü1", "post 1", "POST 1"), (6, "ü2", "post 2", "POST 2")])
        same(folder.query("small.db", "SELECT * FROM users"), [("ü1", 41), ("ü2", 36)])
        for index in ["new_search", "old_search"]:
            same(folder.query("small.db", f"SELECT rowid FROM {index} WHERE {index} MATCH 'post 2'"), [(6,)])
        same(folder.query("small.db", "PRAGMA integrity_check"), [("ok",)])
        assert folder.read("big.db") == source


def test_a_changed_value_is_named_by_its_rows_real_key(folder):
    folder.write_source("""
        CREATE TABLE users (login PRIMARY KEY) WITHOUT ROWID;
        INSERT INTO users VALUES ('ada');
        ALTER TABLE users ADD COLUMN flag TEXT DEFAULT TRUE;
    """)
    folder.write_recipe("pick users ada\nmask users(login) as 'u{n}'")
    assert "users 'ada' has flag = 1, which came out as '1'" in folder.run("build", "r", code=2)
    folder.write_recipe("pick users ada\nmask users(flag) as 0")
    folder.run("build", "r")
    same(folder.query("small.db", "SELECT * FROM users"), [("ada", "0")])


run_tests(globals())
