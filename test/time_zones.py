#!/usr/bin/env python3
"""SQL that depends on the time zone gives what SQLite itself would, with the same TZ."""
import os
import shutil
import time
from contextlib import contextmanager
from unittest import mock

from harness import numbers, run_tests, same

ORDERS = """
    CREATE TABLE orders (id INTEGER PRIMARY KEY, at TEXT);
    INSERT INTO orders VALUES (1, '2024-03-01 02:00'), (2, '2024-03-01 12:00'), (3, '2024-03-02 02:00');
"""


@contextmanager
def in_zone(zone):
    """Sets TZ, or unsets it for None, for the program and for this script's own SQLite."""
    with mock.patch.dict(os.environ, TZ=zone or ""):
        if zone is None:
            del os.environ["TZ"]
        time.tzset()
        yield
    time.tzset()


def test_the_orders_of_one_day_in_new_york(folder):
    folder.write_source(ORDERS)
    folder.write_recipe("pick orders where date(at, 'localtime') = '2024-03-01'")
    for zone in ["America/New_York", "EST5"]:
        with in_zone(zone):
            folder.run("build", "r", "--replace")
        same(folder.query("small.db", "SELECT id FROM orders"), [(2,), (3,)])


def test_every_line_and_a_rebuilt_index_agree_with_sqlite_in_any_zone(folder):
    folder.write_source(f"""
        CREATE TABLE shops (id INTEGER PRIMARY KEY);
        CREATE TABLE orders (id INTEGER PRIMARY KEY, shop INT REFERENCES shops, at TEXT);
        CREATE VIEW hours AS SELECT id, strftime('%H', at, 'localtime') AS hour FROM orders;
        CREATE VIRTUAL TABLE search USING fts5(hour, content = hours, content_rowid = id);
        INSERT INTO shops VALUES (1);
        {numbers(300)} INSERT INTO orders SELECT n, 1, datetime('2024-03-09', (n * 15) || ' minutes') FROM up;
    """)
    zones = [None, "", "UTC", "Asia/Kolkata", ":America/New_York", "/usr/share/zoneinfo/Asia/Tokyo", ":/etc/localtime"]
    for zone in [*zones, "AAA8BBB,M3.2.0,M11.1.0", "<+1245>-12:45"]:
        for lines, condition in [
            ("pick orders", "date(at, 'localtime') = '2024-03-10'"),
            ("pick shops 1\n with orders", "date(at, 'utc') = '2024-03-10'"),
            ("pick orders", "id IN (SELECT id FROM hours WHERE hour = '03')"),
        ]:
            print(zone, condition, flush=True)
            folder.write_recipe(f"{lines} where {condition}")
            with in_zone(zone):
                folder.run("build", "r", "--replace")
                same(
                    folder.query("small.db", "SELECT id FROM orders"),
                    folder.query("big.db", f"SELECT id FROM orders WHERE {condition}"),
                )
                same(
                    folder.query("small.db", "SELECT rowid FROM search('03')"),
                    folder.query("small.db", "SELECT id FROM hours WHERE hour = '03'"),
                )


def test_a_zone_whose_file_is_out_of_reach_isnt_taken_for_utc(folder):
    folder.write_source(ORDERS)
    outside = shutil.copy("/usr/share/zoneinfo/America/New_York", os.path.abspath("zone"))
    for zone in [outside, f":{outside}"]:
        with in_zone(zone):
            for modifier in ["localtime", "UTC"]:
                folder.write_recipe(f"pick orders where date(at, '{modifier}') = '2024-03-01'")
                message = folder.run("plan", "r", code=2)
                assert "line 1" in message and f"TZ names {outside}" in message, message
            folder.write_recipe("pick orders where date(at) = '2024-03-01'")
            folder.run("plan", "r")


run_tests(globals())
