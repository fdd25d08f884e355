#!/usr/bin/env python3
"""If the source has a value that its own table wouldn't store, the build fails and says where."""
import itertools
import re

from harness import Folder, run_tests, same


def test_a_default_that_old_rows_have_in_another_type(folder):
    folder.write_source("""
        CREATE TABLE customers (id INTEGER PRIMARY KEY, name);
        CREATE TABLE orders (id INTEGER PRIMARY KEY, customer REFERENCES customers);
        INSERT INTO customers VALUES (1, 'Ada');
        INSERT INTO orders VALUES (10, 1);
        ALTER TABLE customers ADD COLUMN flag TEXT DEFAULT TRUE;
    """)
    folder.write_recipe("pick orders 10")
    same(
        folder.run("build", "r", code=2),
        "fixture: SQLite didn't store the rows as they are in the source:"
        " customers 1 has flag = 1, which came out as '1'\n",
    )
    same(folder.names(), ["big.db", "r"])


def redefine(folder, before, after):
    """Changes a definition without touching the rows."""
    folder.write_source(f"PRAGMA writable_schema = ON; UPDATE sqlite_master SET sql = replace(sql, '{before}', '{after}')")


def expect_named(folder, row, column):
    """The message has to name this row, which `why` lists, and this column, and no other of either."""
    message = folder.run("build", "r", code=2)
    rows = [line.split("  ")[0] for line in folder.run("why", "r").splitlines()]
    same([name for name in rows if f" {name} " in message], [row])
    same([name for name in ["code", "kind", "flag", "note"] if re.search(rf"\b{name}\b", message)], [column])
    same(folder.names(), ["big.db", "r"])


def test_the_row_and_the_column_are_named_whatever_the_key_and_the_fault(_):
    keys = [
        (")", "t 2"),
        (", PRIMARY KEY (code))", "t 20"),
        (", PRIMARY KEY (note, code))", "t (NULL, 20) (rowid 2)"),
        (", PRIMARY KEY (code, rank)) WITHOUT ROWID", "t (20, 'b')"),
    ]
    faults = [
        ("7", "TEXT"),
        ("'7'", "INT"),
        ("7.0", "NUMERIC"),
        ("NULL", "NOT NULL"),
        ("NULL", "NOT NULL ON CONFLICT IGNORE"),
        ("NULL", "NOT NULL ON CONFLICT REPLACE DEFAULT 5"),
    ]
    for (key, row), (value, definition) in itertools.product(keys, faults):
        print(key, value, definition, flush=True)
        folder = Folder()

        # `kind` comes out differently too, but only because `flag` does.
        folder.write_source(f"""
            CREATE TABLE other (a);
            CREATE TABLE t (kind AS (typeof(flag)), code INTEGER, rank, flag BLOB, note {key};
            INSERT INTO other VALUES (1);
            INSERT INTO t VALUES (10, 'a', x'00', 1), (20, 'b', {value}, NULL), (30, 'c', x'00', 3);
        """)
        redefine(folder, "BLOB", definition)
        folder.write_recipe("pick t where code = 30\npick other 1\npick t where code < 30")
        expect_named(folder, row, "flag")


def test_the_value_may_be_part_of_the_key(folder):
    folder.write_source("""
        CREATE TABLE t (note, code BLOB, PRIMARY KEY (note, code)) WITHOUT ROWID;
        INSERT INTO t VALUES (1, 'a'), (2, 7), (3, 'a');
    """)
    redefine(folder, "BLOB", "TEXT")
    folder.write_recipe("pick t where true")
    expect_named(folder, "t (2, 7)", "code")


def test_the_value_may_be_a_stale_generated_one(folder):
    folder.write_source("CREATE TABLE t (code, flag AS (code * 2) STORED); INSERT INTO t VALUES (0), (5)")
    redefine(folder, "* 2", "* 3")
    folder.write_recipe("pick t 1, 2")
    expect_named(folder, "t 2", "flag")


def test_a_strict_table_may_refuse_the_value(folder):
    folder.write_source("""
        CREATE TABLE t (code INT) STRICT;
        INSERT INTO t VALUES (1), (2);
        ALTER TABLE t ADD COLUMN flag INT DEFAULT 'x';
        UPDATE t SET flag = 0 WHERE code = 1;
    """)
    folder.write_recipe("pick t 1, 2")
    expect_named(folder, "t 2", "flag")


def test_a_unique_index_may_refuse_the_value(folder):
    folder.write_source("""
        CREATE TABLE t (code);
        INSERT INTO t VALUES (1), (2);
        ALTER TABLE t ADD COLUMN flag TEXT DEFAULT TRUE;
        UPDATE t SET flag = '1' WHERE code = 1;
        CREATE UNIQUE INDEX once ON t (flag);
    """)
    folder.write_recipe("pick t 1, 2")
    expect_named(folder, "t 2", "flag")


run_tests(globals())
