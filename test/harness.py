"""Helpers for the scripts, which run the built program and judge it with SQLite itself."""
import os
import sqlite3
import subprocess
import tempfile
from contextlib import closing
from pathlib import Path

# For the shop, these lines bring 16 rows.
ORDER_42 = "link orders(coupon_code) -> coupons(code)\npick orders 42\n  with line_items"


def same(actual, expected):
    assert actual == expected, f"expected:\n{expected}\nbut got:\n{actual}"


def numbers(count):
    """Returns the start of a statement, after which `up` has an `n` for each number from 1 to `count`."""
    return f"WITH RECURSIVE up(n) AS (SELECT 1 UNION ALL SELECT n + 1 FROM up WHERE n < {count})"


class Folder:
    """A new, empty folder for the program to work in."""

    def __init__(self):
        self.path = Path(tempfile.mkdtemp(dir="."))

    def command(self, *arguments):
        return [os.environ["PROGRAM"], "--folder", str(self.path), *arguments]

    def run(self, *arguments, code=0, seconds=None, umask=-1):
        """Returns the standard output of a run that succeeds, or the standard error of one that fails."""
        done = subprocess.run(self.command(*arguments), capture_output=True, text=True, timeout=seconds, umask=umask)
        assert done.returncode == code, f"{arguments} exited with {done.returncode}:\n{done.stdout}{done.stderr}"
        same(done.stdout if code else done.stderr, "")
        return done.stderr if code else done.stdout

    def write_source(self, script):
        with closing(sqlite3.connect(self.path / "big.db")) as connection:
            connection.executescript(script)

    def write_recipe(self, lines, fixture="small.db", budget="1000 rows"):
        """Writes the recipe r, whose first lines are the given ones."""
        (self.path / "r").write_text(f"{lines}\nsource big.db\nfixture {fixture}\nbudget {budget}\n")

    def write_shop(self):
        """Writes shop.db and bug.recipe, for the smallest shop that `demo` makes."""
        self.run("demo", "--orders", "1000")

    def write_shop_recipe(self, lines, name="r", source="shop.db", fixture="f.db", budget="100 rows"):
        """Writes a recipe in which the given lines start at line 4."""
        (self.path / name).write_text(f"source {source}\nfixture {fixture}\nbudget {budget}\n{lines}\n")

    def read(self, name):
        return (self.path / name).read_bytes()

    def query(self, name, sql):
        with closing(sqlite3.connect(self.path / name)) as connection:
            return connection.execute(sql).fetchall()

    def names(self):
        return sorted(os.listdir(self.path))


def build(folder, script, lines):
    """Makes a source, and builds a fixture from it. That mustn't change the source, or leave another file."""
    folder.write_source(script)
    folder.write_recipe(lines)
    before = folder.read("big.db")
    folder.run("build", "r")
    assert folder.read("big.db") == before
    same(folder.names(), ["big.db", "r", "small.db"])


def expect_copied(folder, *queries):
    for sql in queries:
        same(folder.query("small.db", sql), folder.query("big.db", sql))


def run_tests(scope):
    """Calls each function whose name starts with test_, with a folder of its own."""
    for name, test in list(scope.items()):
        if name.startswith("test_"):
            print(name, flush=True)
            test(Folder())
