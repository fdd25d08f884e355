#!/usr/bin/env python3
"""A build never harms the source or another file, and never leaves a bad fixture."""
import os
import subprocess

from harness import Folder, run_tests, same

SOURCE = """
    CREATE TABLE customers (id INTEGER PRIMARY KEY);
    CREATE TABLE orders (id INTEGER PRIMARY KEY, customer REFERENCES customers);
    INSERT INTO customers VALUES (1);
    INSERT INTO orders VALUES (10, 1), (11, 1), (20, 2), (21, 2);
"""


def test_broken_references_are_listed_and_the_old_fixture_stays(folder):
    folder.write_source(SOURCE)
    folder.write_recipe("pick orders 10")
    folder.run("build", "r")
    before = folder.read("small.db")
    folder.write_recipe("pick orders 10, 20, 21")
    same(
        folder.run("build", "r", "--replace", code=1).splitlines()[:3],
        ["fixture: big.db has 2 broken references:"]
        + [f"  orders {id} has customer = 2, but there's no such row in customers(id)" for id in (20, 21)],
    )
    assert folder.read("small.db") == before
    same(folder.names(), ["big.db", "r", "small.db"])


def test_a_fixture_is_only_replaced_on_request_and_when_idle(folder):
    folder.write_source(SOURCE)
    folder.write_recipe("pick orders 10")
    folder.run("build", "r")
    folder.write_recipe("pick orders 11")
    assert "--replace" in folder.run("build", "r", code=2)
    folder.run("build", "r", "--replace")
    same(folder.query("small.db", "SELECT id FROM orders"), [(11,)])
    (folder.path / "small.db-wal").touch()
    assert "in use" in folder.run("build", "r", "--replace", code=2)


def test_the_source_is_safe_under_any_name(folder):
    folder.write_source(SOURCE)
    os.rename(folder.path / "big.db", folder.path / "real.db")
    os.symlink("real.db", folder.path / "big.db")
    os.link(folder.path / "real.db", folder.path / "twin.db")
    before = folder.read("real.db")
    for name in ["big.db", "real.db", "twin.db", "real.db-journal", "real.db-wal", "r", "../out.db"]:
        folder.write_recipe("pick orders 10", fixture=name)
        folder.run("build", "r", "--replace", code=2)
    for condition in ["1; DELETE FROM orders", "1); DELETE FROM orders; --"]:
        folder.write_recipe(f"pick orders where {condition}")
        assert "line 1" in folder.run("build", "r", code=2)
    assert folder.read("big.db") == before
    same(folder.names(), ["big.db", "r", "real.db", "twin.db"])


def test_a_fixture_with_the_sources_name_is_refused_for_that_reason(folder):
    folder.write_shop()
    folder.write_shop_recipe("pick orders 42", fixture="shop.db")
    same(folder.run("build", "r", "--replace", code=2), "fixture: the fixture can't be written over the source\n")


def test_a_link_cant_lead_out_of_the_folder(folder):
    outside = Folder()
    outside.write_source(SOURCE)
    os.symlink(outside.path.resolve() / "big.db", folder.path / "big.db")
    folder.write_recipe("pick orders 10")
    folder.run("build", "r", code=2)
    same(folder.names(), ["big.db", "r"])


def test_the_folder_may_be_named_through_a_link_and_its_parent(folder):
    folder.write_source(SOURCE)
    folder.write_recipe("pick orders 10")
    (folder.path / "inner").mkdir()
    elsewhere = Folder()
    os.symlink(folder.path.resolve() / "inner", elsewhere.path / "link")
    elsewhere.path = elsewhere.path / "link" / ".."
    elsewhere.run("build", "r")
    same(folder.names(), ["big.db", "inner", "r", "small.db"])


def test_a_source_that_is_missing_or_no_database_is_reported(folder):
    folder.write_recipe("pick orders 10")
    assert "no such file" in folder.run("build", "r", code=2)
    (folder.path / "big.db").write_text("just some text, and enough of it to be read")
    assert "not a database" in folder.run("build", "r", code=2)


def test_a_budget_holds_to_the_row_and_the_byte(folder):
    folder.write_source(f"{SOURCE} ALTER TABLE orders ADD scan; UPDATE orders SET scan = zeroblob(30000)")
    folder.write_recipe("pick orders 10, 11", budget="3 rows")
    folder.run("build", "r")
    size = len(folder.read("small.db"))
    os.remove(folder.path / "small.db")
    for budget in ["2 rows", f"{size - 1} bytes"]:
        folder.write_recipe("pick orders 10, 11", budget=budget)
        folder.run("build", "r", code=3)
        same(folder.names(), ["big.db", "r"])
    folder.write_recipe("pick orders 10, 11", budget=f"{size} bytes")
    folder.run("build", "r")


def test_of_several_builds_at_once_just_one_wins(folder):
    folder.write_source(SOURCE)
    folder.write_recipe("pick orders 10")
    runs = [subprocess.Popen(folder.command("build", "r"), stdout=subprocess.DEVNULL, stderr=subprocess.DEVNULL) for _ in range(6)]
    same(sorted(run.wait() for run in runs), [0, 2, 2, 2, 2, 2])
    same(folder.names(), ["big.db", "r", "small.db"])
    folder.run("check", "r")


run_tests(globals())
