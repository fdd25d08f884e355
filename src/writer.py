"""The Python side of writer.stet."""
import os
import sqlite3
from contextlib import closing

from sqlite_values import insert, quoted, read_encoding
from stet import Definition, Refused


def connect(path):
    connection = sqlite3.connect(path, isolation_level=None)
    # Without ATTACH, no statement can reach another database in the folder.
    connection.setlimit(sqlite3.SQLITE_LIMIT_ATTACHED, 0)
    connection.execute("PRAGMA temp_store = MEMORY")
    # A draft that fails is thrown away, and one that succeeds is synced when it's renamed.
    connection.execute("PRAGMA journal_mode = OFF")
    connection.execute("PRAGMA synchronous = OFF")
    # Rows may refer to each other in circles, so links are checked afterward, by Stet.
    connection.execute("PRAGMA foreign_keys = OFF")
    # A row that breaks a CHECK in the source is copied as it is. It may be the bug.
    connection.execute("PRAGMA ignore_check_constraints = ON")
    return connection


def target_of(table, columns):
    return f"{quoted(table)} ({', '.join(map(quoted, columns))})"


def fill(connection, definition, insertions, reasons):
    connection.execute("BEGIN")
    for statement in definition.setup:
        connection.execute(statement)
    encoding = read_encoding(connection)
    for number, (table, columns, rows) in enumerate(insertions):
        target = target_of(table, columns)
        for at, row in enumerate(rows):
            try:
                insert(connection, target, [row], encoding)
            except sqlite3.IntegrityError as error:
                raise Refused(number, at, str(error))
    for statement in definition.finish:
        connection.execute(statement)
    if reasons is not None:
        # This comes last, so that none of the source's SQL can read it, as a full-text index might.
        table, columns, rows = reasons
        connection.execute(f"CREATE TABLE {quoted(table)} (row_name TEXT, reason TEXT)")
        insert(connection, target_of(table, columns), rows, encoding)
    connection.execute("COMMIT")


def create_empty(path, mode):
    """Applies the umask itself, since the kernel would apply it to the owner, and not at all under a default ACL."""
    umask = os.umask(0)
    try:
        os.close(os.open(path, os.O_WRONLY | os.O_CREAT | os.O_EXCL, mode & ~(umask & 0o077)))
    finally:
        os.umask(umask)


def create(folder, name, contents, mode):
    path = os.path.join(os.path.realpath(folder), name)
    if mode is None:
        open(path, "x").close()
    else:
        create_empty(path, mode)
    with closing(connect(path)) as connection:
        fill(connection, *contents)


def measure(contents):
    definition, insertions, reasons = contents
    try:
        return size_in_memory(definition, insertions, reasons)
    except sqlite3.IntegrityError:
        # A unique index only shows which row it refuses if it's there before the rows.
        indexes = [sql for sql in definition.finish if sql.startswith("CREATE UNIQUE INDEX")]
        size_in_memory(Definition([*definition.setup, *indexes], []), insertions, None)
        raise


def size_in_memory(definition, insertions, reasons):
    with closing(connect(":memory:")) as connection:
        fill(connection, definition, insertions, reasons)
        (pages,) = connection.execute("PRAGMA page_count").fetchone()
        (page_size,) = connection.execute("PRAGMA page_size").fetchone()
        return pages * page_size
