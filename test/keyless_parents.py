#!/usr/bin/env python3
"""No row comes along by a foreign key that names no parent columns, if its parent has no primary key."""
from harness import run_tests, same

SHOP = """
    CREATE TABLE customers (id INTEGER UNIQUE, name TEXT);
    CREATE TABLE orders (id INTEGER PRIMARY KEY, customer_id REFERENCES customers);
    INSERT INTO customers VALUES (7, 'Ann'), (1, 'Bob');
    INSERT INTO orders VALUES (1, 1), (2, NULL);
"""
NOTE = "customers has no primary key, and the foreign key names none of its columns. A `link` line can say what's meant"
BROKEN = f"  orders 1 has customer_id = 1, but {NOTE}"


def test_the_reference_is_broken_unless_its_null(folder):
    folder.write_source(SHOP)
    folder.write_recipe("pick orders 1, 2")
    for command in ["plan", "build"]:
        same(folder.run(command, "r", code=1).splitlines()[:2], ["fixture: big.db has 1 broken reference:", BROKEN])
    same(folder.run("why", "r"), "orders 1  is picked on line 1\norders 2  is picked on line 1\n")
    same(folder.names(), ["big.db", "r"])

    folder.write_recipe("pick orders 2")
    folder.run("build", "r")


def test_a_link_takes_the_keys_place_in_build_and_check(folder):
    folder.write_source(SHOP)
    for parent, name in [("customers(id)", "Bob"), ("customers", "Ann")]:
        folder.write_recipe(f"link orders(customer_id) -> {parent}\npick orders 1\n through customers")
        folder.run("build", "r", "--replace")
        same(folder.query("small.db", "SELECT name FROM customers"), [(name,)])
        same(folder.run("check", "r"), "Rechecked 1 reference, and none is broken.\n")

        folder.write_recipe("pick orders 1")
        same(folder.run("check", "r", code=1).splitlines(), ["fixture: small.db has 1 broken reference:", BROKEN])


def test_no_line_can_follow_the_key(folder):
    folder.write_source(SHOP)
    for lines in ["pick customers 1\n with orders", "pick orders 1\n through customers by customer_id"]:
        folder.write_recipe(lines)
        message = folder.run("build", "r", code=2)
        same(message, f"fixture: line 2 of the recipe: can't follow orders(customer_id): {NOTE}\n")


run_tests(globals())
