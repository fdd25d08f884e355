#!/usr/bin/env python3
"""SQL that depends on the time zone gives what SQLite itself would, with the same TZ."""
import os
import time
from contextlib import contextmanager
from unittest import mock

from harness import run_tests, same

ORDERS = """
    CREATE TABLE orders (id INTEGER PRIMARY KEY, at TEXT);
    INSERT INTO orders VALUES (1, '2024-03-01 02:00'), (2, '2024-03-01 12:00'), (3, '2024-03-02 02:00');
"""


@contextmanager
def in_zone(zone):
    """Sets TZ, or unsets it for None, for the program and for this script's own SQLite."""
    with mock.patch.dict(os.environ, TZ=zone or ""):
        if zone is None:
            del os.environ["TZ"]
        time.tzset()
        yield
    time.tzset()


def test_the_orders_of_one_day_in_new_york(folder):
    folder.write_source(ORDERS)
    folder.write_recipe("pick orders where date(at, 'localtime') = '2024-03-01'")
    for zone in ["America/New_York", "EST5"]:
        with in_zone(zone):
            folder.run("build", "r", "--replace")
        same(folder.query("small.db", "SELECT id FROM orders"), [(2,), (3,)])


run_tests(globals())
