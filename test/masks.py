#!/usr/bin/env python3
"""Masks replace real values with stand-ins."""
from harness import Folder, numbers, run_tests, same

PEOPLE = """
    CREATE TABLE people (id INTEGER PRIMARY KEY, name TEXT NOT NULL, phone, boss REFERENCES people);
    INSERT INTO people VALUES (1, 'Ada Okafor', '555-0101', NULL), (2, 'Bruno Marsh', NULL, 1);
"""


def test_a_mask_follows_a_link_and_copies_are_pointed_out(folder):
    folder.write_shop()
    link = "link orders(coupon_code) -> coupons(code)\n"
    masks = "mask customers(name) as 'Customer {n}'\nmask coupons(code) as 'CODE{n}'\n"
    folder.write_shop_recipe(link + masks + "pick orders 42, 137, 555")
    report = (
        "table      asked for  referred to\n"
        "addresses          0            3\n"
        "coupons            0            2\n"
        "customers          0            3\n"
        "employees          0            8\n"
        "orders             3            0\n"
        "Masked 2 values in coupons(code).\n"
        "Masked 3 values in customers(name).\n"
        "Masked 3 values in orders(coupon_code).\n"
        "Left 2 of those values unmasked in employees(name).\n"
    )
    same(folder.run("plan", "r"), report + "f.db would have 19 rows and 61,440 bytes.\n")
    same(
        folder.run("build", "r"),
        report + "Wrote f.db, with 19 rows and 61,440 bytes.\nRechecked 25 references, and none is broken.\n",
    )

    picks = "pick customers where name = 'Customer 3'\n  with orders where coupon_code = 'CODE1'"
    folder.write_shop_recipe(link + picks, name="back", source="f.db", fixture="g.db")
    same(
        folder.run("why", "back", "coupons", "CODE1"),
        "customers 99     is picked on line 5\n"
        "orders 42        refers to customers 99 by customer_id, and line 6 asks for it\n"
        "coupons 'CODE1'  is referred to by coupon_code of orders 42\n",
    )


def test_one_line_numbers_several_tables_and_conditions_see_real_values(folder):
    folder.write_shop()
    folder.write_shop_recipe(
        "pick orders where id in (42, 137, 555) and coupon_code = 'spring'\n"
        "mask customers(name), employees(name) as 'Person {n}'\n"
        "mask addresses(street) as 'hidden'\n"
        "mask orders(coupon_code) as null\n"
        "mask refunds(reason) as 'none'"
    )
    same(
        folder.run("build", "r"),
        "table      asked for  referred to\n"
        "addresses          0            2\n"
        "customers          0            2\n"
        "employees          0            5\n"
        "orders             2            0\n"
        "Masked 2 values in addresses(street).\n"
        "Masked 2 values in customers(name).\n"
        "Masked 5 values in employees(name).\n"
        "Masked 2 values in orders(coupon_code).\n"
        "Masked 0 values in refunds(reason).\n"
        "Wrote f.db, with 11 rows and 61,440 bytes.\n"
        "Rechecked 14 references, and none is broken.\n",
    )

    picks = "\n".join(f"pick employees where name = 'Person {n}'" for n in [1, 5, 2])
    folder.write_shop_recipe(picks, name="back", source="f.db", fixture="g.db")
    same(
        folder.run("why", "back", "employees"),
        "employees 4  is picked on line 4\nemployees 5  is picked on line 5\nemployees 1  is picked on line 6\n",
    )


def test_a_stand_in_that_doesnt_suit_the_shop_writes_nothing(folder):
    folder.write_shop()
    for lines, start in [
        ("mask addresses(street) as null", "line 4 of the recipe: masking addresses(street) breaks addresses 198: NOT NULL"),
        (
            "link orders(coupon_code) -> coupons(code)\nmask orders(coupon_code) as 'hidden'",
            "line 5 of the recipe: can't mask orders(coupon_code): it's in a link",
        ),
    ]:
        folder.write_shop_recipe(f"{lines}\npick orders 42")
        for command in ["plan", "build"]:
            message = folder.run(command, "r", code=2)
            assert message.startswith(f"fixture: {start}"), message
        same(folder.names(), ["bug.recipe", "r", "shop.db"])


def test_long_stand_ins_can_pass_the_budget(folder):
    folder.write_shop()
    folder.write_shop_recipe("pick orders 42", budget="61440 bytes")
    folder.run("plan", "r")
    folder.write_shop_recipe(f"mask addresses(street) as '{'x' * 5000}'\npick orders 42", budget="61440 bytes")
    advice = folder.run("plan", "r", code=3)
    assert "needs" in advice and "mask" not in advice.lower(), advice


def test_large_real_values_dont_count_against_the_budget(folder):
    folder.write_source(f"CREATE TABLE t (photo); {numbers(60)} INSERT INTO t SELECT zeroblob(1000000) FROM up")
    folder.write_recipe("pick t where true\nmask t(photo) as x'00'", budget="8 KiB")
    assert "Wrote small.db, with 60 rows and 8,192 bytes." in folder.run("build", "r")
    same(len(folder.run("why", "r").splitlines()), 60)


def test_the_masks_are_reported_after_the_virtual_tables(folder):
    folder.write_source(PEOPLE + "CREATE VIRTUAL TABLE search USING fts5(name);")
    folder.write_recipe("pick people 2\nmask people(phone) as null")
    for command in ["plan", "build"]:
        same(
            folder.run(command, "r").splitlines()[2:4],
            ["The rows of the virtual table search aren't copied.", "Masked 1 value in people(phone)."],
        )


def test_a_mistake_in_a_mask_only_stops_plan_and_build(folder):
    folder.write_source(PEOPLE)
    folder.write_recipe("pick people 2")
    folder.run("build", "r")
    fixture, reasons = folder.read("small.db"), folder.run("why", "r")

    folder.write_recipe("pick people 2\nmask people(age) as null")
    for command in ["plan r", "build r --replace"]:
        same(folder.run(*command.split(), code=2), "fixture: line 2 of the recipe: people has no column named age\n")
    same((folder.names(), folder.read("small.db")), (["big.db", "r", "small.db"], fixture))
    same(folder.run("why", "r"), reasons)
    same(folder.run("check", "r"), "Rechecked 1 reference, and none is broken.\n")


def test_no_real_value_is_anywhere_in_the_file(_):
    for encoding in ["UTF-8", "UTF-16le", "UTF-16be"]:
        folder = Folder()
        folder.write_source(f"""
            PRAGMA encoding = '{encoding}';
            CREATE TABLE users (login TEXT COLLATE NOCASE PRIMARY KEY, age INT) WITHOUT ROWID;
            CREATE TABLE posts (id INTEGER PRIMARY KEY, author REFERENCES users, body, loud AS (upper(body)) STORED);
            CREATE INDEX by_body ON posts (lower(body), author);
            CREATE TABLE log (entry);
            CREATE TRIGGER logged AFTER UPDATE ON posts BEGIN INSERT INTO log VALUES (old.body); END;
            CREATE VIRTUAL TABLE new_search USING fts5(body, content = posts, content_rowid = id);
            CREATE VIRTUAL TABLE old_search USING fts4(body, content=posts);
            CREATE VIRTUAL TABLE own_search USING fts5(body);
            INSERT INTO users VALUES ('secret-ada', 36), ('secret-bo', 41);
            INSERT INTO posts VALUES (5, 'SECRET-BO', 'a secret');
            INSERT INTO posts VALUES (6, 'secret-ada', replace(hex(zeroblob(5000)), '00', 'secret '));
            INSERT INTO new_search (new_search) VALUES ('rebuild');
            INSERT INTO old_search (old_search) VALUES ('rebuild');
            INSERT INTO own_search SELECT body FROM posts;
        """)
        folder.write_recipe("pick posts where body LIKE '%secret%'\nmask users(login) as 'ü{n}'\nmask posts(body) as 'post {n}'")
        source = folder.read("big.db")
        folder.run("build", "r")
        for form in {"UTF-8", encoding}:
            assert "secret".encode(form) in source.lower() and "secret".encode(form) not in folder.read("small.db").lower()
        same(folder.query("small.db", "SELECT * FROM posts"), [(5, "ü1", "post 1", "POST 1"), (6, "ü2", "post 2", "POST 2")])
        same(folder.query("small.db", "SELECT * FROM users"), [("ü1", 41), ("ü2", 36)])
        for index in ["new_search", "old_search"]:
            same(folder.query("small.db", f"SELECT rowid FROM {index} WHERE {index} MATCH 'post 2'"), [(6,)])
        same(folder.query("small.db", "PRAGMA integrity_check"), [("ok",)])
        assert folder.read("big.db") == source


def test_a_changed_value_is_named_by_its_rows_real_key(folder):
    folder.write_source("""
        CREATE TABLE users (login PRIMARY KEY) WITHOUT ROWID;
        INSERT INTO users VALUES ('ada');
        ALTER TABLE users ADD COLUMN flag TEXT DEFAULT TRUE;
    """)
    folder.write_recipe("pick users ada\nmask users(login) as 'u{n}'")
    assert "users 'ada' has flag = 1, which came out as '1'" in folder.run("build", "r", code=2)
    folder.write_recipe("pick users ada\nmask users(flag) as 0")
    folder.run("build", "r")
    same(folder.query("small.db", "SELECT * FROM users"), [("ada", "0")])


run_tests(globals())
