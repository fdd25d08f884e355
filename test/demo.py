#!/usr/bin/env python3
"""Tries the commands on the demonstration database."""
from harness import run_tests, same


def test_the_shop_has_one_broken_reference(folder):
    folder.write_shop()
    same(folder.query("shop.db", "SELECT count(*) FROM orders"), [(1000,)])
    same([row[0] for row in folder.query("shop.db", "PRAGMA foreign_key_check")], ["line_items"])


def test_demo_never_replaces_a_database(folder):
    (folder.path / "shop.db").write_text("mine")
    assert "exists" in folder.run("demo", "--orders", "1000", code=2)
    same((folder.path / "shop.db").read_text(), "mine")
    same(folder.names(), ["shop.db"])


def test_plan_and_why_write_nothing(folder):
    folder.run("demo")
    assert "bug.db would have 47 rows and " in folder.run("plan", "bug.recipe")
    same(len(folder.run("why", "bug.recipe").splitlines()), 47)
    same(len(folder.run("why", "bug.recipe", "customers").splitlines()), 3)
    same(folder.run("why", "bug.recipe", "line_items", "42", "1").splitlines()[0], "orders 42           is picked on line 9")
    same(folder.run("why", "bug.recipe", "orders", "43", code=2), "fixture: the plan doesn't have orders 43\n")
    same(folder.run("why", "bug.recipe", "pets", code=2), "fixture: there's no table named pets\n")
    assert "in the folder" in folder.run("plan", "../bug.recipe", code=2)
    same(folder.names(), ["bug.recipe", "shop.db"])


def test_the_sample_recipe_builds_a_whole_fixture(folder):
    folder.run("demo")
    source = folder.read("shop.db")
    report = folder.run("build", "bug.recipe")
    assert f"Wrote bug.db, with 47 rows and {len(folder.read('bug.db')):,} bytes." in report, report
    assert report.endswith(folder.run("check", "bug.recipe"))
    assert folder.read("shop.db") == source
    same(folder.names(), ["bug.db", "bug.recipe", "shop.db"])
    same(folder.query("bug.db", "PRAGMA foreign_key_check"), [])
    same(folder.query("bug.db", "SELECT id FROM orders ORDER BY id"), [(42,), (137,), (555,)])
    for sql in [
        "SELECT type, name, sql FROM sqlite_master ORDER BY name",
        "SELECT * FROM order_totals WHERE order_id IN (42, 137, 555)",
        "SELECT * FROM sqlite_sequence",
    ]:
        same(folder.query("bug.db", sql), folder.query("shop.db", sql))


def test_a_customers_other_orders_come_if_she_asks_and_count_toward_the_budget(folder):
    folder.write_shop()
    lines = "pick orders 42\n  through customers\n    with orders\n  with line_items where line > 4"
    folder.write_shop_recipe(lines, budget="16 rows")
    same(
        folder.run("plan", "r"),
        "table      asked for  referred to\n"
        "addresses          0            2\n"
        "customers          1            0\n"
        "employees          0            3\n"
        "orders            10            0\n"
        "Line 7 finds no rows.\n"
        "f.db would have 16 rows and 61,440 bytes.\n",
    )
    folder.write_shop_recipe(lines, budget="15 rows")
    assert "`budget 16 rows`" in folder.run("build", "r", code=3)


def test_recursively_stops_at_an_employee_who_fails_the_condition(folder):
    folder.write_shop()
    folder.write_shop_recipe("pick employees 2\n  with employees by manager_id recursively where id != 7")
    same(
        folder.run("why", "r", "employees", "31"),
        "employees 2   is picked on line 4\n"
        "employees 8   refers to employees 2 by manager_id, and line 5 asks for it\n"
        "employees 31  refers to employees 8 by manager_id, and line 5 asks for it\n",
    )
    same(folder.run("why", "r", "employees", "27", code=2), "fixture: the plan doesn't have employees 27\n")


def test_order_13_has_the_broken_reference(folder):
    folder.write_shop()
    folder.write_shop_recipe("pick orders 13\n  with line_items")
    assert "line_items (13, 2)" in folder.run("build", "r", code=1)


def test_a_declared_link_beside_a_foreign_key_needs_a_by(folder):
    folder.write_shop()
    folder.write_shop_recipe("link orders(id) -> customers\npick customers 99\n  with orders")
    assert "`by customer_id` or `by id`" in folder.run("plan", "r", code=2)


run_tests(globals())
