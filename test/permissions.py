#!/usr/bin/env python3
"""A fixture has real rows, so it's no more open than its source."""
import itertools
import os
import stat
import struct
import subprocess
from contextlib import suppress

from harness import Folder, numbers, run_tests, same


def prepare(folder, mode):
    folder.write_source("CREATE TABLE customers (name); INSERT INTO customers VALUES ('Ada')")
    folder.write_recipe("pick customers 1")
    os.chmod(folder.path / "big.db", mode)


def mode_of(path):
    return f"{stat.S_IMODE(os.lstat(path).st_mode):o}"


def test_a_private_source_gives_a_private_fixture(_):
    for source, fixture in [(0o600, "600"), (0o400, "600"), (0o640, "640"), (0o666, "644")]:
        folder = Folder()
        prepare(folder, source)
        folder.run("build", "r", umask=0o022)
        same(mode_of(folder.path / "small.db"), fixture)


def test_group_and_others_get_what_the_source_and_the_umask_both_allow(folder):
    prepare(folder, 0o600)
    modes = [0o400 | group << 3 | others for group, others in itertools.product([0, 2, 4, 6], repeat=2)]
    for mode, umask in itertools.product(modes + [0o511, 0o7777], [0, 0o022, 0o077, 0o245]):
        print(oct(mode), oct(umask), flush=True)
        os.chmod(folder.path / "big.db", mode)
        folder.run("build", "r", "--replace", umask=umask)
        shared = [bit for bit in (stat.S_IRGRP, stat.S_IWGRP, stat.S_IROTH, stat.S_IWOTH) if mode & bit and not umask & bit]
        same(mode_of(folder.path / "small.db"), f"{0o600 + sum(shared):o}")


def test_a_link_counts_as_the_file_that_it_leads_to(folder):
    prepare(folder, 0o640)
    (folder.path / "inner").mkdir()
    os.rename(folder.path / "big.db", folder.path / "inner/real.db")
    os.symlink("real.db", folder.path / "inner/latest.db")
    os.symlink("inner/latest.db", folder.path / "big.db")
    folder.run("build", "r", umask=0)
    same(mode_of(folder.path / "small.db"), "640")


def test_the_umask_counts_even_if_the_folder_has_a_default_access_list(folder):
    prepare(folder, 0o666)
    owner, group, others = (struct.pack("<HHi", tag, 7, -1) for tag in (0x01, 0x04, 0x20))
    with suppress(OSError):  # Not every disk has access lists.
        os.setxattr(folder.path, "system.posix_acl_default", struct.pack("<I", 2) + owner + group + others)
    folder.run("build", "r", umask=0o027)
    same(mode_of(folder.path / "small.db"), "640")


def test_no_file_is_more_open_at_any_moment_of_a_build(folder):
    prepare(folder, 0o600)
    folder.write_source(f"{numbers(20000)} INSERT INTO customers SELECT n FROM up")
    folder.write_recipe("pick customers where true", budget="1 MB")
    run = subprocess.Popen(folder.command("build", "r"), stdout=subprocess.DEVNULL, umask=0)
    seen = set()
    while run.poll() is None:
        for name in set(folder.names()) - {"big.db", "small.db", "r"}:
            with suppress(FileNotFoundError):
                seen.add(mode_of(folder.path / name))
    same((run.returncode, seen), (0, {"600"}))


def test_the_made_up_shop_is_like_any_new_file(folder):
    folder.run("demo", "--orders", "1000", umask=0o002)
    same(mode_of(folder.path / "shop.db"), "664")


run_tests(globals())
