"""The Python side of writer.stet."""
import os
import sqlite3
from contextlib import closing


def connect(path):
    connection = sqlite3.connect(path, isolation_level=None)
    # Without ATTACH, no statement can reach another database in the folder.
    connection.setlimit(sqlite3.SQLITE_LIMIT_ATTACHED, 0)
    connection.execute("PRAGMA temp_store = MEMORY")
    # A draft that fails is thrown away, and one that succeeds is synced when it's renamed.
    connection.execute("PRAGMA journal_mode = OFF")
    connection.execute("PRAGMA synchronous = OFF")
    return connection


def fill(connection, contents):
    connection.execute("BEGIN")
    for statement in contents.setup:
        connection.execute(statement)
    connection.execute("COMMIT")


def create(folder, name, contents):
    path = os.path.abspath(os.path.join(folder, name))
    open(path, "x").close()
    with closing(connect(path)) as connection:
        fill(connection, contents)
