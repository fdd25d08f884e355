#!/usr/bin/env python3
"""Tries the commands on the demonstration database."""
from harness import run_tests, same


def test_the_shop_has_one_broken_reference(folder):
    folder.run("demo", "--orders", "1000")
    same(folder.query("shop.db", "SELECT count(*) FROM orders"), [(1000,)])
    same([row[0] for row in folder.query("shop.db", "PRAGMA foreign_key_check")], ["line_items"])


def test_demo_never_replaces_a_database(folder):
    (folder.path / "shop.db").write_text("mine")
    assert "exists" in folder.run("demo", "--orders", "1000", code=2)
    same((folder.path / "shop.db").read_text(), "mine")
    same(folder.names(), ["shop.db"])


run_tests(globals())
