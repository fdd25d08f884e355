#!/usr/bin/env python3
"""Following a link reads a table once at most, whichever indexes it has.

Each build here takes about a second or less. One that reads the table for each key takes minutes.
"""
from harness import run_tests, same

SECONDS = 15


def numbers(count):
    return f"WITH RECURSIVE up(n) AS (SELECT 1 UNION ALL SELECT n + 1 FROM up WHERE n < {count})"


def test_an_index_on_just_the_tenant(folder):
    folder.write_source(f"""
        CREATE TABLE orders (tenant INT, id INT, PRIMARY KEY (tenant, id));
        CREATE TABLE items (
          tenant INT, id INT, order_id INT, PRIMARY KEY (tenant, id), FOREIGN KEY (tenant, order_id) REFERENCES orders
        );
        {numbers(250000)} INSERT INTO orders SELECT 1, n FROM up;
        {numbers(500000)} INSERT INTO items SELECT 1, n, (n + 1) / 2 FROM up;
    """)
    folder.write_recipe("pick orders where id <= 3000\n with items", budget="9000 rows")
    folder.run("build", "r", seconds=SECONDS)
    same(folder.query("small.db", "SELECT count(*) FROM items"), [(6000,)])


run_tests(globals())
