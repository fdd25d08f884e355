#!/usr/bin/env python3
"""A database that's cut short is refused, and a whole one isn't."""
import os

from harness import numbers, run_tests, same

SHOP = f"""
    CREATE TABLE orders (id INTEGER PRIMARY KEY);
    CREATE TABLE items (id INTEGER PRIMARY KEY, order_id INTEGER REFERENCES orders, name TEXT);
    INSERT INTO orders VALUES (1);
    {numbers(40)} INSERT INTO items SELECT n, 1, 'item ' || n FROM up;
"""
RECIPE = "pick orders 1\n  with items"


def expect_refused(folder, command, name="big.db"):
    before = folder.names()
    same(
        folder.run(command, "r", code=2),
        f"fixture: can't read {name}: the file is cut short, as an interrupted copy would be\n",
    )
    same(folder.names(), before)


def test_a_source_that_lacks_its_last_100_bytes(folder):
    folder.write_source(SHOP)
    folder.write_recipe(RECIPE)
    os.truncate(folder.path / "big.db", 12288 - 100)
    for command in ["plan", "build", "why"]:
        expect_refused(folder, command)


def test_a_fixture_that_lacks_its_last_100_bytes(folder):
    folder.write_source(SHOP)
    folder.write_recipe(RECIPE)
    folder.run("build", "r")
    os.truncate(folder.path / "small.db", 12288 - 100)
    expect_refused(folder, "check", "small.db")


run_tests(globals())
