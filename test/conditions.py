#!/usr/bin/env python3
"""A condition costs about what it would in SQLite itself.

Each build here takes about a second or less. One that repeats its work takes minutes.
"""
from harness import Folder, numbers, run_tests, same

SECONDS = 15


def test_a_condition_with_a_join_is_as_quick_as_in_sqlite(folder):
    folder.write_source(f"""
        CREATE TABLE customers (id INTEGER PRIMARY KEY);
        CREATE TABLE orders (id INTEGER PRIMARY KEY, customer INT REFERENCES customers, email TEXT);
        CREATE TABLE bounces (email TEXT);
        INSERT INTO customers VALUES (1);
        {numbers(200000)} INSERT INTO orders SELECT n, 1, 'e' || n FROM up;
        {numbers(10000)} INSERT INTO bounces SELECT 'e' || (n * 20) FROM up;
    """)
    for start in ["pick orders", "pick customers 1\n with orders"]:
        folder.write_recipe(f"{start} where id IN (SELECT id FROM orders JOIN bounces USING (email))", budget="1 MB")
        assert "with 10,001 rows" in folder.run("build", "r", "--replace", seconds=SECONDS)


UNINDEXED_ITEMS = f"""
    CREATE TABLE orders (id INTEGER PRIMARY KEY);
    CREATE TABLE items (order_id INT REFERENCES orders, price INT);
    CREATE TABLE disputes (disputed INT);
    {numbers(100000)} INSERT INTO orders SELECT n FROM up;
    {numbers(200000)} INSERT INTO items SELECT (n + 1) / 2, n FROM up;
    {numbers(5000)} INSERT INTO disputes SELECT n FROM up;
"""


def test_a_condition_that_joins_on_the_links_own_column(folder):
    folder.write_source(UNINDEXED_ITEMS)
    condition = "price IN (SELECT price FROM disputes CROSS JOIN items ON order_id = disputed)"
    folder.write_recipe(f"pick orders where id <= 6000\n with items where {condition}", budget="1 MB")
    assert "with 16,000 rows" in folder.run("build", "r", seconds=SECONDS)


def test_a_table_is_read_once_wherever_a_condition_searches_it_too(folder):
    search = "SELECT price FROM disputes CROSS JOIN main.items ON order_id = disputed"
    folder.write_source(f"{UNINDEXED_ITEMS} CREATE VIEW disputed_prices AS {search}")
    for condition in [
        f"price <= (SELECT max(price) FROM ({search}))",
        f"price <= 10000 AND EXISTS ({search})",
        f"price IN (WITH found AS MATERIALIZED ({search}) SELECT * FROM found)",
        f"price IN (SELECT 1 UNION {search})",
        "price IN disputed_prices",
    ]:
        print(condition, flush=True)
        folder.write_recipe(f"pick orders where id <= 6000\n with items where {condition}", budget="1 MB")
        assert "with 16,000 rows" in folder.run("build", "r", "--replace", seconds=SECONDS)


def test_the_dearest_item_of_three_orders(folder):
    folder.write_source(UNINDEXED_ITEMS)
    condition = "price = (SELECT max(price) FROM items AS others WHERE others.order_id = items.order_id)"
    folder.write_recipe(f"pick orders 1, 2, 3\n with items where {condition}")
    folder.run("build", "r", seconds=SECONDS)
    same(folder.query("small.db", "SELECT price FROM items ORDER BY price"), [(2,), (4,), (6,)])


def test_an_index_that_needs_the_condition_is_used_at_every_level_of_a_chain(_):
    for index in ["(earlier) WHERE status = 'open'", "(status, earlier)"]:
        folder = Folder()
        folder.write_source(f"""
            CREATE TABLE t (id INTEGER PRIMARY KEY, earlier INT REFERENCES t, status TEXT);
            CREATE INDEX i ON t {index};
            {numbers(300000)} INSERT INTO t SELECT n, iif(n % 2000 = 1, NULL, n - 1), 'open' FROM up;
        """)
        folder.write_recipe("pick t 1\n with t recursively where status = 'open'", budget="2000 rows")
        assert "with 2,000 rows" in folder.run("build", "r", seconds=SECONDS)


def test_an_index_on_the_links_column_that_only_suits_the_condition(folder):
    folder.write_source(f"""
        CREATE TABLE users (email TEXT COLLATE NOCASE PRIMARY KEY);
        CREATE TABLE letters (email TEXT REFERENCES users);
        CREATE INDEX by_email ON letters (email);
        CREATE TABLE bounces (address TEXT);
        {numbers(200000)} INSERT INTO users SELECT 'e' || n FROM up;
        INSERT INTO letters SELECT email FROM users;
        INSERT INTO bounces SELECT email FROM users WHERE rowid % 2 = 0;
    """)
    folder.write_recipe("pick users where rowid <= 6000\n with letters where email IN bounces", budget="1 MB")
    assert "with 9,000 rows" in folder.run("build", "r", seconds=SECONDS)


def test_the_rest_of_a_condition_that_samples_still_uses_an_index(folder):
    folder.write_source(f"""
        CREATE TABLE t (id INTEGER PRIMARY KEY, earlier INT REFERENCES t, status TEXT);
        CREATE INDEX i ON t (earlier) WHERE status = 'open';
        CREATE TABLE few (id INT);
        {numbers(1000000)} INSERT INTO t SELECT n, iif(n % 2000 = 1, NULL, n - 1), 'open' FROM up;
        INSERT INTO few VALUES (1), (2001);
    """)
    for lines, rows in [
        ("pick t 1\n with t recursively where random() NOT NULL AND status = 'open'", "2,000 rows"),
        ("pick t where id BETWEEN 1 AND 2 AND (status = 'a' OR random() NOT NULL)\n" * 1000, "2 rows"),
        ("pick t where id IN (SELECT id FROM few ORDER BY random() LIMIT 2)\n" * 1000, "2 rows"),
    ]:
        folder.write_recipe(lines, budget="2000 rows")
        assert f"with {rows}" in folder.run("build", "r", "--replace", seconds=SECONDS)


run_tests(globals())
