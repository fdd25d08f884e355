#!/usr/bin/env python3
"""A fixture has real rows, so it's no more open than its source."""
import os
import stat

from harness import Folder, run_tests, same


def prepare(folder, mode):
    folder.write_source("CREATE TABLE customers (name); INSERT INTO customers VALUES ('Ada')")
    folder.write_recipe("pick customers 1")
    os.chmod(folder.path / "big.db", mode)


def mode_of(path):
    return f"{stat.S_IMODE(os.lstat(path).st_mode):o}"


def test_a_private_source_gives_a_private_fixture(_):
    for source, fixture in [(0o600, "600"), (0o400, "600"), (0o640, "640"), (0o666, "644")]:
        folder = Folder()
        prepare(folder, source)
        folder.run("build", "r", umask=0o022)
        same(mode_of(folder.path / "small.db"), fixture)


run_tests(globals())
