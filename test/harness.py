"""Helpers for the scripts, which run the built program and judge it with SQLite itself."""
import os
import sqlite3
import subprocess
import tempfile
from contextlib import closing
from pathlib import Path


def same(actual, expected):
    assert actual == expected, f"expected:\n{expected}\nbut got:\n{actual}"


def numbers(count):
    return f"WITH RECURSIVE up(n) AS (SELECT 1 UNION ALL SELECT n + 1 FROM up WHERE n < {count})"


class Folder:
    """A new, empty folder for the program to work in."""

    def __init__(self):
        self.path = Path(tempfile.mkdtemp(dir="."))

    def command(self, *arguments):
        return [os.environ["PROGRAM"], "--folder", str(self.path), *arguments]

    def run(self, *arguments, code=0, seconds=None, umask=-1):
        """Returns the standard output of a run that succeeds, or the standard error of one that fails."""
        done = subprocess.run(self.command(*arguments), capture_output=True, text=True, timeout=seconds, umask=umask)
        assert done.returncode == code, f"{arguments} exited with {done.returncode}:\n{done.stdout}{done.stderr}"
        same(done.stdout if code else done.stderr, "")
        return done.stderr if code else done.stdout

    def write_source(self, script):
        with closing(sqlite3.connect(self.path / "big.db")) as connection:
            connection.executescript(script)

    def write_recipe(self, lines, fixture="small.db", budget="1000 rows"):
        """Writes the recipe r, whose first lines are the given ones."""
        (self.path / "r").write_text(f"{lines}\nsource big.db\nfixture {fixture}\nbudget {budget}\n")

    def read(self, name):
        return (self.path / name).read_bytes()

    def query(self, name, sql):
        with closing(sqlite3.connect(self.path / name)) as connection:
            return connection.execute(sql).fetchall()

    def names(self):
        return sorted(os.listdir(self.path))


def run_tests(scope):
    """Calls each function whose name starts with test_, with a folder of its own."""
    for name, test in list(scope.items()):
        if name.startswith("test_"):
            print(name, flush=True)
            test(Folder())
