#!/usr/bin/env python3
"""A fixture can carry the reason for each of its rows."""
from harness import run_tests, same

ORDER = "link orders(coupon_code) -> coupons(code)\npick orders 42\n  with line_items"


def write_shop_recipe(folder, lines, budget="100 rows"):
    (folder.path / "r").write_text(f"source shop.db\nfixture f.db\nbudget {budget}\n{lines}\n")


def test_only_plan_and_build_refuse_a_name(folder):
    folder.run("demo", "--orders", "1000")
    write_shop_recipe(folder, f"\n{ORDER}")
    folder.run("build", "r")
    names, fixture = folder.names(), folder.read("f.db")
    reasons, verdict = folder.run("why", "r"), folder.run("check", "r")

    for name in ["Order_Totals", "ORDERS", "Sqlite_why"]:
        write_shop_recipe(folder, f"reasons {name}\n{ORDER}")
        for command in [("plan", "r"), ("build", "r"), ("build", "r", "--replace")]:
            assert f"line 4 of the recipe: can't keep the reasons in {name}: " in folder.run(*command, code=2)
        same((folder.run("why", "r"), folder.run("check", "r")), (reasons, verdict))
        same((folder.names(), folder.read("f.db")), (names, fixture))


def test_every_command_refuses_a_second_line(folder):
    folder.run("demo", "--orders", "1000")
    write_shop_recipe(folder, f"reasons why_here\n{ORDER}\nreasons again")
    for command in ["plan", "build", "why", "check"]:
        assert "line 8 of the recipe: " in folder.run(command, "r", code=2)
    same(folder.names(), ["bug.recipe", "r", "shop.db"])


run_tests(globals())
