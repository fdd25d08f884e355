"""Stores rows in an empty copy of their table, in memory, to see what SQLite makes of their stand-ins."""
import sqlite3
from contextlib import closing

from sqlite_values import RawText, exact_column, insert, quoted, to_value
from stet import Refused, Trial


def try_rows(source, encoding, number, table, rows):
    """`number` is the table's position, which a refusal gives."""
    name = quoted(table.name)
    stored = [at for at, column in enumerate(table.columns) if not column.is_generated]
    target = f"{name} ({', '.join(quoted(table.columns[at].name) for at in stored)})"
    columns = ", ".join(exact_column(quoted(column.name), encoding) for column in table.columns)
    create, *indexes = table_statements(source, table.name)

    # A row is read back from a table that has no other, since its key may have been converted.
    with (
        closing(connect_scratch(encoding, [create, *indexes])) as together,
        closing(connect_scratch(encoding, [create])) as alone,
    ):
        together.execute("PRAGMA ignore_check_constraints = ON")
        trials = []
        for position, row in enumerate(rows):
            values = [row[at] for at in stored]
            try:
                insert(together, target, [values], encoding)
            except sqlite3.Error as error:
                raise Refused(number, position, str(error))
            failed_check = insert_despite_checks(alone, target, values, encoding)
            (cells,) = alone.execute(f"SELECT {columns} FROM {name}").fetchall()
            alone.execute(f"DELETE FROM {name}")
            trials.append(Trial([to_value(cell, encoding) for cell in cells], failed_check))
        return trials


def table_statements(source, name):
    """Returns the SQL that makes a table, and then its indexes."""
    found = source.execute(
        "SELECT sql FROM sqlite_master WHERE tbl_name = ? COLLATE NOCASE AND type IN ('table', 'index')"
        " AND sql NOT NULL ORDER BY type = 'index', rowid",
        [name],
    )
    return [sql.decode() for (sql,) in found]


def connect_scratch(encoding, statements):
    connection = sqlite3.connect(":memory:", isolation_level=None)
    settings = [f"PRAGMA encoding = '{encoding}'", "PRAGMA temp_store = MEMORY", "PRAGMA foreign_keys = OFF"]
    for statement in [*settings, "BEGIN", *statements]:
        connection.execute(statement)
    connection.text_factory = RawText
    return connection


def insert_despite_checks(connection, target, row, encoding):
    """Returns SQLite's message if the row fails a CHECK, or one can't be worked out for it."""
    try:
        insert(connection, target, [row], encoding)
    except sqlite3.Error as error:
        connection.execute("PRAGMA ignore_check_constraints = ON")
        insert(connection, target, [row], encoding)
        connection.execute("PRAGMA ignore_check_constraints = OFF")
        return str(error)
    return None
