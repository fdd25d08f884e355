#!/usr/bin/env python3
"""A fixture can carry the reason for each of its rows."""
from harness import run_tests, same

ORDER = "link orders(coupon_code) -> coupons(code)\npick orders 42\n  with line_items"
COUNTS = (
    "table       asked for  referred to\n"
    "addresses           0            1\n"
    "coupons             0            1\n"
    "customers           0            1\n"
    "employees           0            3\n"
    "line_items          3            0\n"
    "orders              1            0\n"
    "products            0            3\n"
    "variants            0            3\n"
)
VERDICT = "Rechecked 17 references, and none is broken.\n"


def write_shop_recipe(folder, lines, budget="100 rows"):
    (folder.path / "r").write_text(f"source shop.db\nfixture f.db\nbudget {budget}\n{lines}\n")


def test_the_fixture_says_why_each_row_is_there(folder):
    folder.run("demo", "--orders", "1000")
    write_shop_recipe(folder, f"reasons why_here\n{ORDER}", budget="16 rows")
    same(folder.run("build", "r"), f"{COUNTS}Wrote f.db, with 16 rows and 65,536 bytes.\n{VERDICT}")
    same(folder.run("check", "r"), VERDICT)
    same(
        folder.query("f.db", "SELECT sql FROM sqlite_master WHERE tbl_name = 'why_here'"),
        [('CREATE TABLE "why_here" (row_name TEXT, reason TEXT)',)],
    )

    (folder.path / "back").write_text("""source f.db
fixture g.db
budget 100 rows
pick why_here where row_name = 'orders 42' and reason = 'is picked on line 6'
pick why_here where row_name = 'line_items (42, 3)' and reason = 'refers to orders 42 by order_id, and line 7 asks for it'
pick why_here where row_name = 'variants (10, ''S'')' and reason = 'is referred to by product_id, size of line_items (42, 3)'
pick why_here where row_name = 'coupons ''SPRING''' and reason = 'is referred to by coupon_code of orders 42'
pick why_here where rowid >= 16
""")
    same(
        folder.run("why", "back"),
        "why_here 1   is picked on line 4\n"
        "why_here 4   is picked on line 5\n"
        "why_here 5   is picked on line 6\n"
        "why_here 10  is picked on line 7\n"
        "why_here 16  is picked on line 8\n",
    )


def test_the_budget_in_bytes_includes_the_reasons(folder):
    folder.run("demo", "--orders", "1000")
    write_shop_recipe(folder, f'reasons "why it is here"\n{ORDER}', budget="65536 bytes")
    same(folder.run("plan", "r"), f"{COUNTS}f.db would have 16 rows and 65,536 bytes.\n")
    write_shop_recipe(folder, f"reasons why_here\n{ORDER}", budget="65535 bytes")
    for command in ["plan", "build"]:
        assert "needs 16 rows and 65,536 bytes" in folder.run(command, "r", code=3)
    same(folder.names(), ["bug.recipe", "r", "shop.db"])


def test_a_masked_key_stays_out_of_the_file(folder):
    folder.run("demo", "--orders", "1000")
    write_shop_recipe(folder, f"reasons why_here\n{ORDER}\nmask orders(coupon_code) as 'CODE{{n}}'")
    folder.run("build", "r")
    same(
        folder.query("f.db", "SELECT * FROM why_here WHERE row_name LIKE 'coupons %'"),
        [("coupons 'CODE1'", "is referred to by coupon_code of orders 42")],
    )
    assert b"spring" not in folder.read("f.db").lower()
    assert "coupons 'SPRING'" in folder.run("why", "r")


def test_only_plan_and_build_refuse_a_name(folder):
    folder.run("demo", "--orders", "1000")
    write_shop_recipe(folder, f"\n{ORDER}")
    folder.run("build", "r")
    names, fixture = folder.names(), folder.read("f.db")
    reasons, verdict = folder.run("why", "r"), folder.run("check", "r")

    for name in ["Order_Totals", "ORDERS", "Sqlite_why"]:
        write_shop_recipe(folder, f"reasons {name}\n{ORDER}")
        for command in [("plan", "r"), ("build", "r"), ("build", "r", "--replace")]:
            assert f"line 4 of the recipe: can't keep the reasons in {name}: " in folder.run(*command, code=2)
        same((folder.run("why", "r"), folder.run("check", "r")), (reasons, verdict))
        same((folder.names(), folder.read("f.db")), (names, fixture))


def test_every_command_refuses_a_second_line(folder):
    folder.run("demo", "--orders", "1000")
    write_shop_recipe(folder, f"reasons why_here\n{ORDER}\nreasons again")
    for command in ["plan", "build", "why", "check"]:
        assert "line 8 of the recipe: " in folder.run(command, "r", code=2)
    same(folder.names(), ["bug.recipe", "r", "shop.db"])


run_tests(globals())
