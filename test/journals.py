#!/usr/bin/env python3
"""A database whose last write was left unfinished is refused, with advice that's safe to follow."""
import itertools
import os
import shutil
import sqlite3
from contextlib import closing

from harness import Folder, numbers, run_tests, same

SOURCE = f"CREATE TABLE t (body); {numbers(100)} INSERT INTO t SELECT zeroblob(2000) FROM up;"


def test_the_message_names_the_journal_and_says_how_to_recover(folder):
    folder.write_shop()
    folder.write_shop_recipe("pick coupons 'SPRING'")
    (folder.path / "shop.db-journal").write_text("left by a crash\n")
    for command in ["build", "plan", "why"]:
        same(
            folder.run(command, "r", code=2),
            "fixture: can't read shop.db: a write was left unfinished, and shop.db-journal is needed to undo it."
            " Opening the database once with write access recovers it, as soon as any query reads it\n",
        )

    (folder.path / "shop.db-journal").write_text("")
    same(
        folder.run("build", "r"),
        "table    asked for  referred to\ncoupons          1            0\n"
        "Wrote f.db, with 1 row and 61,440 bytes.\nRechecked 0 references, and none is broken.\n",
    )
    same(folder.run("check", "r"), "Rechecked 0 references, and none is broken.\n")
    (folder.path / "f.db-journal").write_text("left by a crash\n")
    assert "unfinished, and f.db-journal is needed" in folder.run("check", "r", code=2)


def crash(path):
    """Leaves the database at `path` as a crash in the middle of an update would."""
    live = Folder()
    live.write_source(SOURCE)
    with closing(sqlite3.connect(live.path / "big.db")) as connection:
        connection.execute("PRAGMA cache_size = 1")
        connection.execute("UPDATE t SET body = randomblob(2000)")
        for ending in ["", "-journal"]:
            shutil.copy(live.path / f"big.db{ending}", f"{path}{ending}")


def files(folder):
    return {path: path.read_bytes() for path in folder.path.rglob("*") if path.is_file()}


def test_each_command_refuses_a_real_crash_until_she_follows_the_advice(_):
    for command, is_linked, is_wal in itertools.product(["build", "plan", "why", "check"], [False, True], [False, True]):
        print(command, is_linked, is_wal, flush=True)
        folder, name = Folder(), "small.db" if command == "check" else "big.db"
        folder.write_recipe("pick t 1")

        # The journal is beside the file that a link leads to.
        real = "inner/real.db" if is_linked else name
        if is_linked:
            (folder.path / "inner").mkdir()
            os.symlink(real, folder.path / name)
        crash(folder.path / real)

        # The unfinished write may be one that was putting the database in WAL mode.
        if is_wal:
            with open(folder.path / real, "r+b") as file:
                file.seek(18)
                file.write(b"\2\2")

        before = files(folder)
        message = folder.run(command, "r", code=2)
        assert all(part in message for part in [f" {real}-journal ", "unfinished", "write access"]), message
        assert not any(word in message.lower() for word in ["readonly", "delet", "remov"]), message
        assert files(folder) == before

        same(folder.query(name, "SELECT DISTINCT body FROM t"), [(bytes(2000),)])
        folder.run(command, "r")


def test_a_journal_that_sqlite_ignores_is_no_obstacle(_):
    for mode, journal in itertools.product(["DELETE", "WAL"], [b"", bytes(28) + b"as PERSIST mode leaves it"]):
        folder = Folder()
        folder.write_source(f"PRAGMA journal_mode = {mode}; {SOURCE}")
        folder.write_recipe("pick t 1")
        (folder.path / "big.db-journal").write_bytes(journal)
        folder.run("build", "r")
        (folder.path / "small.db-journal").write_bytes(journal)
        folder.run("check", "r")
        same((folder.read("big.db-journal"), folder.read("small.db-journal")), (journal, journal))


def test_the_journal_of_a_write_that_is_still_going_on_is_no_obstacle(folder):
    folder.write_source(SOURCE)
    folder.write_recipe("pick t 1")
    with closing(sqlite3.connect(folder.path / "big.db")) as live:
        live.execute("PRAGMA synchronous = OFF")  # The journal then looks like a crash's from the start.
        live.execute("UPDATE t SET body = 'new' WHERE rowid = 1")
        assert folder.read("big.db-journal")[0] != 0
        folder.run("build", "r")
    same(folder.query("small.db", "SELECT body FROM t"), [(bytes(2000),)])


run_tests(globals())
