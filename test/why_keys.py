#!/usr/bin/env python3
"""`why` finds a row by its key, in separate arguments or in parentheses, and by the key that it lists it under."""
import itertools
import random
import sqlite3
from contextlib import closing

from harness import ORDER_42, Folder, run_tests, same

TYPES = ["", "INT", "REAL", "TEXT", "TEXT COLLATE NOCASE"]
VALUES = [7, -7, 2**63 - 1, 0.1, 1e300, b"", b"\x00)", "", "007", "it's", "a, b", "(1, 2)", "')", " -- é ", "x'00'"]


def test_why_takes_a_key_in_parentheses(folder):
    folder.write_shop()
    folder.write_shop_recipe(f"reasons why_here\n{ORDER_42}")
    to_item = "orders 42           is picked on line 6\nline_items (42, 3)  refers to orders 42 by order_id, and line 7 asks for it\n"
    same(
        folder.run("why", "r", "variants", "(10, 'S')"),
        f"{to_item}variants (10, 'S')  is referred to by product_id, size of line_items (42, 3)\n",
    )
    same(folder.run("why", "r", "line_items", "(42,3)"), to_item)
    same(folder.run("why", "r", "line_items", "42", "3"), to_item)
    for key in ["(10, 'S', 1)", "(10)", "(10, 'S'", "(10, 'S') x", "10, 'S'"]:
        same(folder.run("why", "r", "variants", key, code=2), "fixture: a key of variants(product_id, size) has 2 values\n")
    same(folder.run("why", "r", "variants", "(10, 'L')", code=2), "fixture: the plan doesn't have variants (10, 'L')\n")


def test_any_listed_key(_):
    rng = random.Random(1)
    for width, _ in itertools.product([1, 2, 3], range(3)):
        folder, names = Folder(), [f"k{at}" for at in range(width)]
        with closing(sqlite3.connect(folder.path / "big.db")) as source, source:
            columns = ", ".join(f"{name} {rng.choice(TYPES)}" for name in names)
            source.execute(f"CREATE TABLE t ({columns}, PRIMARY KEY ({', '.join(names)}))")
            rows = zip(*(rng.sample(VALUES, len(VALUES)) for _ in names))
            source.executemany(f"INSERT OR IGNORE INTO t VALUES ({', '.join('?' * width)})", rows)
        folder.write_recipe("pick t where true")
        for line in folder.run("why", "r").splitlines():
            print(columns, line, flush=True)
            key = line.removeprefix("t ").removesuffix("is picked on line 1").rstrip()
            same(folder.run("why", "r", "--", "t", key), f"t {key}  is picked on line 1\n")


def test_parentheses_are_just_text_in_a_key_of_one_column_or_in_separate_arguments(folder):
    folder.write_source("""
        CREATE TABLE one (a TEXT PRIMARY KEY);
        CREATE TABLE two (a TEXT, b TEXT, PRIMARY KEY (a, b));
        INSERT INTO one VALUES ('1'), ('(1)'), ('(1, 2)');
        INSERT INTO two VALUES ('1', '2'), ('(1, 2)', '3'), ('(1,', '2)');
    """)
    folder.write_recipe("pick one where true\npick two where true")
    for arguments, name in [
        (["one", "(1)"], "one '(1)'"),
        (["one", "(1, 2)"], "one '(1, 2)'"),
        (["two", "(1, 2)", "3"], "two ('(1, 2)', '3')"),
        (["two", "(1,", "2)"], "two ('(1,', '2)')"),
        (["two", " ( 1 , 2 ) "], "two ('1', '2')"),
    ]:
        same(folder.run("why", "r", *arguments).split("  ")[0], name)


run_tests(globals())
