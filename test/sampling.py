#!/usr/bin/env python3
"""A condition decides each row separately, whichever indexes the source has.

A fair sample is outside the limits here less than once in a billion runs.
"""
from harness import numbers, run_tests


def test_half_of_an_orders_items(folder):
    folder.write_source(f"""
        CREATE TABLE orders (id INTEGER PRIMARY KEY);
        CREATE TABLE items (id INTEGER PRIMARY KEY, order_id INTEGER REFERENCES orders);
        CREATE INDEX by_order ON items (order_id);
        INSERT INTO orders VALUES (1);
        {numbers(1000)} INSERT INTO items SELECT n, 1 FROM up;
    """)
    folder.write_recipe("pick orders 1\n  with items where abs(random()) % 2 = 0", budget="1 MB")
    folder.run("build", "r")
    built = {id for (id,) in folder.query("small.db", "SELECT id FROM items")}
    listed = {int(line.split()[1]) for line in folder.run("why", "r", "items").splitlines()}
    assert 400 <= len(built) <= 600 and 400 <= len(listed) <= 600, (len(built), len(listed))
    assert built != listed


run_tests(globals())
