#!/usr/bin/env python3
"""A source in WAL mode is read along with its log, whether or not anybody has it open."""
import os
import shutil
import sqlite3
import subprocess
import time
from contextlib import closing

from harness import Folder, build, numbers, run_tests, same

WAL_SOURCE = "PRAGMA journal_mode = WAL; CREATE TABLE t (id INTEGER PRIMARY KEY); INSERT INTO t VALUES (1);"


def test_a_closed_source_in_wal_mode(folder):
    build(folder, WAL_SOURCE, "pick t 1")


def test_a_source_that_changes_while_its_read_without_locks_is_refused(folder):
    folder.write_source(WAL_SOURCE)
    folder.write_recipe(f"pick t where id = ({numbers(5000000)} SELECT min(n) FROM up)")
    run = subprocess.Popen(folder.command("build", "r"), stderr=subprocess.PIPE, text=True)
    while run.poll() is None:
        os.utime(folder.path / "big.db")
        time.sleep(0.001)
    assert run.returncode == 2 and "changed while" in run.stderr.read()


def test_rows_that_are_only_in_the_wal_are_seen(folder):
    folder.write_source(WAL_SOURCE)
    copy = Folder()
    with closing(sqlite3.connect(folder.path / "big.db", isolation_level=None)) as live:
        live.execute("INSERT INTO t VALUES (2)")
        folder.write_recipe("pick t 2")
        folder.run("build", "r")
        for name in ["big.db", "big.db-wal", "r"]:
            shutil.copy(folder.path / name, copy.path)

    # The copy has a log, but not the -shm file that indexes it.
    before = copy.read("big.db"), copy.read("big.db-wal")
    copy.run("build", "r")
    assert (copy.read("big.db"), copy.read("big.db-wal")) == before
    same(copy.names(), ["big.db", "big.db-wal", "r", "small.db"])


run_tests(globals())
