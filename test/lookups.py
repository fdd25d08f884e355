#!/usr/bin/env python3
"""Following a link reads a table once at most, and uses an index if there is one.

Each build here takes about a second or less. One that reads the table for each key takes minutes.
"""
import itertools
import shutil

from harness import Folder, numbers, run_tests, same

SECONDS = 15


def test_an_index_on_just_the_tenant(folder):
    folder.write_source(f"""
        CREATE TABLE orders (tenant INT, id INT, PRIMARY KEY (tenant, id));
        CREATE TABLE items (
          tenant INT, id INT, order_id INT, PRIMARY KEY (tenant, id), FOREIGN KEY (tenant, order_id) REFERENCES orders
        );
        {numbers(250000)} INSERT INTO orders SELECT 1, n FROM up;
        {numbers(500000)} INSERT INTO items SELECT 1, n, (n + 1) / 2 FROM up;
    """)
    folder.write_recipe("pick orders where id <= 3000\n with items", budget="9000 rows")
    folder.run("build", "r", seconds=SECONDS)
    same(folder.query("small.db", "SELECT count(*) FROM items"), [(6000,)])


def test_any_indexes_with_any_condition(_):
    plain = Folder()
    plain.write_source(f"""
        CREATE TABLE orders (a INT, b TEXT COLLATE NOCASE, PRIMARY KEY (a, b));
        CREATE TABLE items (a INT, b TEXT, status TEXT, day INT, FOREIGN KEY (a, b) REFERENCES orders);
        {numbers(100000)} INSERT INTO orders SELECT n % 2, 'k' || n FROM up;
        {numbers(200000)} INSERT INTO items SELECT n / 2 % 2, 'K' || (n / 2), 'open', n FROM up;
    """)
    for indexes, statistics in itertools.product(
        [[], ["a"], ["a, b"], ["a, day"], ["b COLLATE NOCASE"], ["status, a"], ["a", "status, day"]], ["", "ANALYZE"]
    ):
        folder = Folder()
        shutil.copy(plain.path / "big.db", folder.path)
        folder.write_source("".join(f"CREATE INDEX i{at} ON items ({on});" for at, on in enumerate(indexes)) + statistics)
        for condition, first in [("", 2), ("where status = 'open' AND day > 10", 11)]:
            print(indexes, statistics, condition, flush=True)
            folder.write_recipe(f"pick orders where rowid <= 6000\n with items {condition}", budget="18000 rows")
            folder.run("build", "r", "--replace", seconds=SECONDS)
            same(folder.query("small.db", "SELECT day FROM items ORDER BY day"), [(day,) for day in range(first, 12002)])
        shutil.rmtree(folder.path)


def test_an_index_is_used_at_every_level_of_a_chain(_):
    for layout, statistics in itertools.product(["", "WITHOUT ROWID"], ["", "ANALYZE"]):
        folder = Folder()
        folder.write_source(f"""
            CREATE TABLE "a (b" (Id INTEGER PRIMARY KEY, "c.d" INT REFERENCES "a (b", is_open) {layout};
            CREATE INDEX earlier ON "a (b" ("c.d") WHERE "c.d" IS NOT NULL;
            {numbers(300000)} INSERT INTO "a (b" SELECT n, iif(n % 8000 = 1, NULL, n - 1), 1 FROM up;
            {statistics}
        """)
        folder.write_recipe('pick "a (b" 4000\n with "a (b" recursively where is_open', budget="8000 rows")
        assert "with 8,000 rows" in folder.run("build", "r", seconds=SECONDS)


run_tests(globals())
