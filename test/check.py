#!/usr/bin/env python3
"""`check` finds the broken references in a fixture that's already built, and needs it to have a table."""
import os
import sqlite3
from contextlib import closing

from harness import Folder, run_tests, same


def test_check_finds_a_broken_reference(folder):
    folder.write_shop()
    folder.write_shop_recipe("pick orders 1", source="other.db", fixture="shop.db", budget="1 row")
    same(
        folder.run("check", "r", code=1),
        "fixture: shop.db has 1 broken reference:\n"
        "  line_items (13, 2) has product_id, size = (8, 'XXL'),"
        " but there's no such row in variants(product_id, size)\n",
    )


def test_check_finds_a_broken_reference_that_only_the_recipe_declares(folder):
    folder.write_shop()
    folder.run("build", "bug.recipe")
    with closing(sqlite3.connect(folder.path / "bug.db", isolation_level=None)) as fixture:
        fixture.execute("DELETE FROM coupons WHERE code = 'WELCOME'")
    same(
        folder.run("check", "bug.recipe", code=1),
        "fixture: bug.db has 1 broken reference:\n"
        "  orders 555 has coupon_code = 'WELCOME', but there's no such row in coupons(code)\n",
    )


def test_check_passes_a_file_with_no_links_just_if_it_has_a_table(_):
    for script, has_table in [
        ("VACUUM", False),
        ("CREATE VIEW v AS SELECT 1", False),
        ("CREATE TABLE t (id INTEGER PRIMARY KEY AUTOINCREMENT); ANALYZE; DROP TABLE t", False),
        ("CREATE TABLE t (a)", True),
        ("CREATE VIRTUAL TABLE t USING fts5(a)", True),
    ]:
        folder = Folder()
        folder.write_source(script)
        os.rename(folder.path / "big.db", folder.path / "small.db")
        folder.write_recipe("pick t 1")
        if has_table:
            same(folder.run("check", "r"), "Rechecked 0 references, and none is broken.\n")
        else:
            same(folder.run("check", "r", code=2), "fixture: small.db has no tables\n")


run_tests(globals())
