#!/usr/bin/env python3
"""A virtual table's rows aren't copied, and she's told so."""
from harness import run_tests, same

CUSTOMERS = """
    CREATE TABLE customers (id INTEGER PRIMARY KEY, name, boss REFERENCES customers);
    INSERT INTO customers VALUES (1, 'Ada', NULL), (2, 'Bo', NULL);
"""
SEARCH = "CREATE VIRTUAL TABLE search USING fts5(name); INSERT INTO search SELECT name FROM customers;"


def test_plan_and_build_say_that_the_rows_arent_copied(folder):
    folder.write_source(CUSTOMERS + SEARCH)
    folder.write_recipe("pick customers 1\n with customers")
    for command, next_line in [("plan", "small.db would have 1 row"), ("build", "Wrote small.db, with 1 row")]:
        lines = folder.run(command, "r").splitlines()
        same(lines[2:4], ["Line 2 finds no rows.", "The rows of the virtual table search aren't copied."])
        assert lines[4].startswith(next_line), lines


run_tests(globals())
