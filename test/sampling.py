#!/usr/bin/env python3
"""A condition decides each row separately, whichever indexes the source has.

A fair sample is outside the limits here less than once in a billion runs.
"""
import itertools

from harness import Folder, numbers, run_tests, same


def test_half_of_an_orders_items(folder):
    folder.write_source(f"""
        CREATE TABLE orders (id INTEGER PRIMARY KEY);
        CREATE TABLE items (id INTEGER PRIMARY KEY, order_id INTEGER REFERENCES orders);
        CREATE INDEX by_order ON items (order_id);
        INSERT INTO orders VALUES (1);
        {numbers(1000)} INSERT INTO items SELECT n, 1 FROM up;
    """)
    folder.write_recipe("pick orders 1\n  with items where abs(random()) % 2 = 0", budget="1 MB")
    folder.run("build", "r")
    built = {id for (id,) in folder.query("small.db", "SELECT id FROM items")}
    listed = {int(line.split()[1]) for line in folder.run("why", "r", "items").splitlines()}
    assert 400 <= len(built) <= 600 and 400 <= len(listed) <= 600, (len(built), len(listed))
    assert built != listed


def test_a_sample_that_takes_every_row_still_meets_the_rest_of_its_condition(folder):
    folder.write_shop()
    folder.write_shop_recipe("pick orders 42\n  with line_items where line != 2 and abs(random() % 2) < 2")
    same(
        folder.run("why", "r", "line_items").splitlines(),
        [f"line_items (42, {line})  refers to orders 42 by order_id, and line 5 asks for it" for line in (1, 3)],
    )


# Each of these gives each of the first 1,000 items an even chance, and no other item any.
HALVES = [
    "id <= 1000 AND random() % 2",
    "id <= 1000 AND kind = 'a' AND RANDOM ( ) > 0 -- or random()",
    "(id <= 1000 AND \"random\"/* and */() > 0)",
    "randomblob(1) < x'80' AND id BETWEEN 1 AND 1000",
    "id <= 1000 AND price > abs(random() % 100)",
    "id <= 1000 AND price = 49 + (random() > 0)",
    "id <= 1000 AND price IN (7, 49 + (random() > 0))",
    "id <= 1000 AND price BETWEEN abs(random() % 100) AND 99",
    "id <= 1000 AND code = 1 AND random() > 0",
    "+id <= 1000 AND (kind = 'a' OR price = 7) AND (price = 8 OR random() > 0)",
    "id <= 500 AND random() > 0 OR id > 500 AND id <= 1000 AND random() > 0",
    "CASE WHEN kind = 'a' AND end THEN random() > 0 AND kind != ' and ' END",
    "id <= 1000 AND kind = 'a' AND (SELECT random() > 0 WHERE items.kind = 'a')",
    "id <= 1000 AND kind = 'a' AND (SELECT side FROM coin WHERE items.kind = 'a')",
    "id <= 1000 AND (random() > 0) IN (SELECT random() IS NOT NULL)",
    "id IN (SELECT id FROM items WHERE end ORDER BY random() LIMIT 500) -- (some)",
    "(kind = 'a' OR price = 7) AND id IN (SELECT id FROM items WHERE end ORDER BY random() LIMIT 500)",
    "(+kind, id) IN (SELECT kind, id FROM items WHERE end ORDER BY random() LIMIT 500)",
]
INDEXES = [[], ["(code)"], ["(kind)", "(price)"], ["(code, price)", "(code, kind)"], ["(code) WHERE kind = 'a'"]]


def items_with(indexes):
    folder = Folder()
    folder.write_source(f"""
        CREATE TABLE orders (id INTEGER PRIMARY KEY, code INT);
        CREATE TABLE items (id INTEGER PRIMARY KEY, code INT, kind TEXT, price INT, end);
        CREATE VIEW coin AS SELECT random() > 0 AS side;
        INSERT INTO orders VALUES (1, 1);
        {numbers(1000)} INSERT INTO items SELECT n, 1, 'a', 50, 1 FROM up;
        {numbers(100)} INSERT INTO items SELECT 1000 + n, 1 + n % 2, 'b', n + 100, 0 FROM up;
        {"".join(f"CREATE INDEX i{at} ON items {on};" for at, on in enumerate(indexes))}
    """)
    return folder


def test_any_sample_on_any_line_takes_half_whatever_the_indexes(_):
    unfair = []
    for indexes in INDEXES:
        folder = items_with(indexes)
        for start, condition in itertools.product(
            [
                "pick items",
                "link items(code) -> orders\npick orders 1\n with items",
                "link orders(code) -> items(code)\npick orders 1\n through items",
            ],
            HALVES,
        ):
            # The rows that an order refers to all come along, so only those that the line asks for count.
            folder.write_recipe(f"{start} where {condition}", budget="1 MB")
            lines = folder.run("why", "r", "items").splitlines()
            ids = [int(line.split()[1]) for line in lines if "line" in line]
            if not (400 <= len(ids) <= 600 and max(ids) <= 1000):
                unfair.append(f"{len(ids)} by {start.splitlines()[-1].strip()} where {condition}, with {indexes}")
    same("\n".join(unfair), "")


run_tests(globals())
