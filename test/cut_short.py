#!/usr/bin/env python3
"""A database that's cut short is refused, and a whole one isn't."""
import itertools
import os
import random
import shutil
import sqlite3
import threading
from contextlib import closing

from harness import Folder, numbers, run_tests, same

SHOP = f"""
    CREATE TABLE orders (id INTEGER PRIMARY KEY);
    CREATE TABLE items (id INTEGER PRIMARY KEY, order_id INTEGER REFERENCES orders, name TEXT);
    INSERT INTO orders VALUES (1);
    {numbers(40)} INSERT INTO items SELECT n, 1, 'item ' || n FROM up;
"""
RECIPE = "pick orders 1\n  with items"


def expect_refused(folder, command, name="big.db"):
    before = folder.names()
    same(
        folder.run(command, "r", code=2),
        f"fixture: can't read {name}: the file is cut short, as an interrupted copy would be\n",
    )
    same(folder.names(), before)


def test_a_source_that_lacks_its_last_100_bytes(folder):
    folder.write_source(SHOP)
    folder.write_recipe(RECIPE)
    os.truncate(folder.path / "big.db", 12288 - 100)
    for command in ["plan", "build", "why"]:
        expect_refused(folder, command)


def test_a_fixture_that_lacks_its_last_100_bytes(folder):
    folder.write_source(SHOP)
    folder.write_recipe(RECIPE)
    folder.run("build", "r")
    os.truncate(folder.path / "small.db", 12288 - 100)
    expect_refused(folder, "check", "small.db")


def test_check_refuses_a_fixture_that_was_cut_to_nothing(folder):
    folder.write_recipe("pick coupons 'SPRING'", fixture="f.db")
    (folder.path / "f.db").touch()
    same(folder.run("check", "r", code=2), "fixture: f.db has no tables\n")


def test_check_refuses_a_fixture_wherever_its_cut(folder):
    folder.write_source(SHOP)
    folder.write_recipe(f"link orders(id) -> orders\n{RECIPE}")
    folder.run("build", "r")
    whole = folder.read("small.db")
    for size in [0, 1, 16, 100, *range(4096, len(whole), 4096)]:
        (folder.path / "small.db").write_bytes(whole[:size])
        assert "small.db" in folder.run("check", "r", code=2), size


def expect_whole(folder, count):
    folder.run("build", "r", "--replace")
    items = folder.query("small.db", "SELECT id, name FROM items ORDER BY id")
    same(items, [(n, f"item {n}") for n in range(1, count + 1)])


def test_any_file_is_refused_wherever_its_cut_even_if_no_needed_row_is_lost(_):
    rng = random.Random(1)
    for page_size, mode, last in itertools.product(
        [512, 4096, 65536],
        ["DELETE", "WAL"],
        [
            "",
            "CREATE INDEX by_name ON items (name)",
            "CREATE TABLE scans AS SELECT zeroblob(150000) AS scan",
            "CREATE TABLE dropped AS SELECT zeroblob(150000) AS scan; DROP TABLE dropped",
        ],
    ):
        folder = Folder()
        folder.write_source(f"PRAGMA page_size = {page_size}; PRAGMA journal_mode = {mode}; {SHOP} {last}")
        folder.write_recipe(RECIPE)
        whole = folder.read("big.db")
        in_header, anywhere = rng.choice([1, 15, 16, 18, 31, 99, 100]), rng.randrange(1, len(whole))
        for size in [in_header, anywhere, page_size - 1, len(whole) - page_size, len(whole) - 1]:
            print(page_size, mode, last, size, flush=True)
            command = rng.choice(["plan", "build", "why", "check"])
            name = "small.db" if command == "check" else "big.db"
            (folder.path / name).write_bytes(whole[:size])
            expect_refused(folder, command, name)

        # SQLite ignores whatever follows the last page.
        (folder.path / "big.db").write_bytes(whole + bytes(rng.choice([0, 1, page_size])))
        expect_whole(folder, 40)


def open_writer(folder, page_size=4096):
    """The file has the shop and then a scan, and only the log has items 41 to 900."""
    folder.write_source(f"""
        PRAGMA page_size = {page_size}; PRAGMA journal_mode = WAL; {SHOP}
        CREATE TABLE scans AS SELECT zeroblob(150000) AS scan;
    """)
    folder.write_recipe(RECIPE)
    writer = sqlite3.connect(folder.path / "big.db", isolation_level=None, check_same_thread=False)
    writer.execute("PRAGMA wal_autocheckpoint = 0")
    writer.execute(f"{numbers(900)} INSERT INTO items SELECT n, 1, 'item ' || n FROM up WHERE n > 40")
    return writer


def copy_of(folder, endings):
    copy = Folder()
    for name in ["r", "big.db", *(f"big.db{ending}" for ending in endings)]:
        shutil.copy(folder.path / name, copy.path)
    return copy


def test_a_file_with_a_log_is_refused_just_if_its_cut(_):
    for page_size, endings, is_checkpointed, cut in itertools.product(
        [1024, 4096], [None, ["-wal"], ["-wal", "-shm"]], [False, True], [0, 100, 4096, 40960]
    ):
        print(page_size, endings, is_checkpointed, cut, flush=True)
        live = Folder()
        with closing(open_writer(live, page_size)) as writer:
            if is_checkpointed:
                writer.execute("PRAGMA wal_checkpoint")
            folder = live if endings is None else copy_of(live, endings)
            os.truncate(folder.path / "big.db", os.path.getsize(folder.path / "big.db") - cut)

            # With no -shm, a file that lacks only pages of the log is what an unfinished checkpoint leaves.
            if cut == 0 or (cut == 4096 and is_checkpointed and endings == ["-wal"]):
                expect_whole(folder, 900)
            else:
                expect_refused(folder, "build")


def test_a_page_in_the_log_only_counts_if_its_write_was_committed(folder):
    with closing(open_writer(folder)) as writer:
        writer.execute("PRAGMA cache_size = 1")
        writer.execute("BEGIN")
        writer.execute("UPDATE scans SET scan = randomblob(150000)")
        writer.execute("INSERT INTO scans VALUES (randomblob(150000))")
        os.truncate(folder.path / "big.db", os.path.getsize(folder.path / "big.db") - 4096)
        expect_refused(folder, "build")


def test_a_page_in_the_log_doesnt_count_once_the_log_has_started_again(folder):
    with closing(open_writer(folder)) as writer:
        writer.execute("UPDATE items SET name = upper(name)")
        writer.execute("PRAGMA wal_checkpoint(RESTART)")
        writer.execute("INSERT INTO orders VALUES (2)")
        copy = copy_of(folder, ["-wal"])
    os.truncate(copy.path / "big.db", os.path.getsize(copy.path / "big.db") - 4096)
    expect_refused(copy, "build")


def test_a_checkpoint_may_have_stopped_after_any_page(folder):
    with closing(open_writer(folder)):
        before = copy_of(folder, ["-wal", "-shm"])
    old, new = before.read("big.db"), folder.read("big.db")
    assert len(new) > len(old) + 4096
    for done in [4096, *range(len(old), len(new), 4096)]:
        (before.path / "big.db").write_bytes(new[:done] + old[done:])
        expect_whole(before, 900)


def test_a_busy_writer_may_grow_checkpoint_and_shrink_the_file(_):
    for page_size in [1024, 65536]:
        folder, done = Folder(), threading.Event()

        def write(writer):
            writer.execute("PRAGMA synchronous = OFF")
            for turn in itertools.takewhile(lambda _: not done.wait(0.001), itertools.count(1)):
                writer.execute("INSERT INTO scans VALUES (zeroblob(100000))")
                if turn % 3 == 0:
                    writer.execute(f"PRAGMA wal_checkpoint({'PASSIVE' if turn % 2 else 'TRUNCATE'})")
                if turn % 20 == 0:
                    writer.executescript("DELETE FROM scans; VACUUM")

        with closing(open_writer(folder, page_size)) as writer:
            thread = threading.Thread(target=write, args=[writer])
            thread.start()
            try:
                for _ in range(15):
                    expect_whole(folder, 900)
                assert thread.is_alive()
            finally:
                done.set()
                thread.join()


run_tests(globals())
