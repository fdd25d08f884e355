#!/usr/bin/env python3
"""A fixture can carry the reason for each of its rows."""
import re

from harness import ORDER_42, run_tests, same

COUNTS = (
    "table       asked for  referred to\n"
    "addresses           0            1\n"
    "coupons             0            1\n"
    "customers           0            1\n"
    "employees           0            3\n"
    "line_items          3            0\n"
    "orders              1            0\n"
    "products            0            3\n"
    "variants            0            3\n"
)
VERDICT = "Rechecked 17 references, and none is broken.\n"


def test_the_fixture_says_why_each_row_is_there(folder):
    folder.write_shop()
    folder.write_shop_recipe(f"reasons why_here\n{ORDER_42}", budget="16 rows")
    same(folder.run("build", "r"), f"{COUNTS}Wrote f.db, with 16 rows and 65,536 bytes.\n{VERDICT}")
    same(folder.run("check", "r"), VERDICT)
    same(
        folder.query("f.db", "SELECT sql FROM sqlite_master WHERE tbl_name = 'why_here'"),
        [('CREATE TABLE "why_here" (row_name TEXT, reason TEXT)',)],
    )

    picks = """\
pick why_here where row_name = 'orders 42' and reason = 'is picked on line 6'
pick why_here where row_name = 'line_items (42, 3)' and reason = 'refers to orders 42 by order_id, and line 7 asks for it'
pick why_here where row_name = 'variants (10, ''S'')' and reason = 'is referred to by product_id, size of line_items (42, 3)'
pick why_here where row_name = 'coupons ''SPRING''' and reason = 'is referred to by coupon_code of orders 42'
pick why_here where rowid >= 16"""
    folder.write_shop_recipe(picks, name="back", source="f.db", fixture="g.db")
    same(
        folder.run("why", "back"),
        "why_here 1   is picked on line 4\n"
        "why_here 4   is picked on line 5\n"
        "why_here 5   is picked on line 6\n"
        "why_here 10  is picked on line 7\n"
        "why_here 16  is picked on line 8\n",
    )


def test_the_budget_in_bytes_includes_the_reasons(folder):
    folder.write_shop()
    folder.write_shop_recipe(f'reasons "why it is here"\n{ORDER_42}', budget="65536 bytes")
    same(folder.run("plan", "r"), f"{COUNTS}f.db would have 16 rows and 65,536 bytes.\n")
    folder.write_shop_recipe(f"reasons why_here\n{ORDER_42}", budget="65535 bytes")
    for command in ["plan", "build"]:
        assert "needs 16 rows and 65,536 bytes" in folder.run(command, "r", code=3)
    same(folder.names(), ["bug.recipe", "r", "shop.db"])


def test_a_masked_key_stays_out_of_the_file(folder):
    folder.write_shop()
    folder.write_shop_recipe(f"reasons why_here\n{ORDER_42}\nmask orders(coupon_code) as 'CODE{{n}}'")
    folder.run("build", "r")
    same(
        folder.query("f.db", "SELECT * FROM why_here WHERE row_name LIKE 'coupons %'"),
        [("coupons 'CODE1'", "is referred to by coupon_code of orders 42")],
    )
    assert b"spring" not in folder.read("f.db").lower()
    assert "coupons 'SPRING'" in folder.run("why", "r")


def other_tables(folder, name):
    """Returns all of the fixture's schema and rows, SQLite's own too, but for the table of this name."""
    return {
        (kind, entry, sql): kind == "table" and "VIRTUAL" not in sql and folder.query("small.db", f'SELECT * FROM "{entry}"')
        for kind, entry, sql in folder.query("small.db", "SELECT type, name, sql FROM sqlite_master")
        if (kind, entry) != ("table", name)
    }


def expect_only_reasons_added(folder, lines, name):
    """Builds the recipe without a `reasons` line and with one, and compares all that comes of them."""

    def outcome():
        report = re.sub(r"[\d,]+ bytes", "", folder.run("build", "r", "--replace"))
        return report, other_tables(folder, name), folder.run("check", "r"), folder.run("why", "r")

    folder.write_recipe(lines)
    before = outcome()
    quoted = '"' + name.replace('"', '""') + '"'
    folder.write_recipe(f"{lines}\nreasons {quoted}")
    same(outcome(), before)
    same(
        folder.query("small.db", f"SELECT rowid, * FROM {quoted}"),
        [(at + 1, *re.split("  +", line)) for at, line in enumerate(before[-1].split("\n")[:-1])],
    )
    same(folder.query("small.db", "PRAGMA integrity_check"), [("ok",)])


def test_odd_keys_are_spelled_as_why_spells_them(folder):
    for encoding in ["UTF-8", "UTF-16le", "UTF-16be"]:
        (folder.path / "big.db").unlink(missing_ok=True)
        folder.write_source(f"""
            PRAGMA encoding = '{encoding}';
            CREATE TABLE "größe\t1" (k PRIMARY KEY);
            CREATE TABLE t ("the\u200ekey" REFERENCES "größe\t1");
            INSERT INTO "größe\t1" VALUES (NULL), (NULL), (1.5), (x'00'), (''), ('it''s 😀'), ('a' || char(0, 10)),
              (char(1564, 8206, 8232, 8238, 8294, 133));
            INSERT INTO t SELECT k FROM "größe\t1";
        """)
        expect_only_reasons_added(folder, 'pick t where true\npick "größe\t1" where k IS NULL', 'why "é"')


def test_a_name_that_the_schema_only_mentions_changes_nothing_else(folder):
    folder.write_source("""
        CREATE TABLE t (id INTEGER PRIMARY KEY AUTOINCREMENT, body, lost REFERENCES gone);
        INSERT INTO t VALUES (1, 'picked words', NULL), (7, 'more', NULL);
        CREATE TRIGGER on_insert AFTER INSERT ON t BEGIN DELETE FROM t; END;
        CREATE VIRTUAL TABLE docs USING fts5(body, content = t, content_rowid = id);
        CREATE VIRTUAL TABLE old USING fts4(content="t", matchinfo=fts3);
    """)
    for name in ["gone", "on_insert", "counted", "docs_content", "old_content", "old_docsize", "pragma_table_list", ""]:
        expect_only_reasons_added(folder, "pick t 1", name)


def test_no_reference_or_index_leads_to_the_reasons(folder):
    folder.write_source("CREATE TABLE t (a REFERENCES why); INSERT INTO t VALUES (NULL), (1)")
    folder.write_recipe("pick t 2\nreasons why")
    folder.run("build", "r", code=1)
    folder.write_recipe("pick t 1\nreasons why")
    folder.run("build", "r")

    folder.write_recipe("link t(a) -> why\npick t 1\nreasons WHY")
    for command in ["plan", "why", "check"]:
        assert "line 1 of the recipe: there's no table named why" in folder.run(command, "r", code=2)

    folder.write_source("CREATE VIRTUAL TABLE docs USING fts5(reason, content = why)")
    folder.write_recipe("pick t 1")
    message = folder.run("plan", "r", code=2)
    folder.write_recipe("pick t 1\nreasons why")
    same(folder.run("plan", "r", code=2), message)


def test_a_fixture_can_be_the_source_of_another(folder):
    folder.write_source("CREATE TABLE t (a); INSERT INTO t VALUES (1)")
    folder.write_recipe("pick t 1\nreasons why")
    folder.run("build", "r")
    (folder.path / "small.db").replace(folder.path / "big.db")
    assert "line 2 of the recipe: " in folder.run("plan", "r", code=2)
    expect_only_reasons_added(folder, "pick why 1", "again")


def test_a_link_may_lead_to_the_rowids_of_a_fixtures_reasons(folder):
    folder.write_shop()
    folder.write_shop_recipe(f"reasons why_here\n{ORDER_42}")
    same(
        folder.run("build", "r").splitlines()[-2:],
        ["Wrote f.db, with 16 rows and 65,536 bytes.", "Rechecked 17 references, and none is broken."],
    )
    folder.write_shop_recipe("link employees(id) -> why_here\npick employees 5", name="back", source="f.db", fixture="g.db")
    same(
        folder.run("why", "back", "why_here", "5"),
        "employees 5  is picked on line 5\nwhy_here 5   is referred to by id of employees 5\n",
    )


def test_only_plan_and_build_refuse_a_name(folder):
    folder.write_shop()
    folder.write_shop_recipe(f"\n{ORDER_42}")
    folder.run("build", "r")
    names, fixture = folder.names(), folder.read("f.db")
    reasons, verdict = folder.run("why", "r"), folder.run("check", "r")

    for name in ["Order_Totals", "ORDERS", "Sqlite_why"]:
        folder.write_shop_recipe(f"reasons {name}\n{ORDER_42}")
        for command in [("plan", "r"), ("build", "r"), ("build", "r", "--replace")]:
            assert f"line 4 of the recipe: can't keep the reasons in {name}: " in folder.run(*command, code=2)
        same((folder.run("why", "r"), folder.run("check", "r")), (reasons, verdict))
        same((folder.names(), folder.read("f.db")), (names, fixture))


def test_every_command_refuses_a_second_line(folder):
    folder.write_shop()
    folder.write_shop_recipe(f"reasons why_here\n{ORDER_42}\nreasons again")
    for command in ["plan", "build", "why", "check"]:
        assert "line 8 of the recipe: " in folder.run(command, "r", code=2)
    same(folder.names(), ["bug.recipe", "r", "shop.db"])


run_tests(globals())
