#!/usr/bin/env python3
"""If the source has a value that its own table wouldn't store, the build fails and says where."""
from harness import run_tests, same


def test_a_default_that_old_rows_have_in_another_type(folder):
    folder.write_source("""
        CREATE TABLE customers (id INTEGER PRIMARY KEY, name);
        CREATE TABLE orders (id INTEGER PRIMARY KEY, customer REFERENCES customers);
        INSERT INTO customers VALUES (1, 'Ada');
        INSERT INTO orders VALUES (10, 1);
        ALTER TABLE customers ADD COLUMN flag TEXT DEFAULT TRUE;
    """)
    folder.write_recipe("pick orders 10")
    same(
        folder.run("build", "r", code=2),
        "fixture: SQLite didn't store the rows as they are in the source:"
        " customers 1 has flag = 1, which came out as '1'\n",
    )
    same(folder.names(), ["big.db", "r"])


run_tests(globals())
