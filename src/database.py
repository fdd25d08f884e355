"""The Python side of database.stet."""
import sqlite3
from contextlib import closing

from reader.definition import read_definition
from reader.files import DatabaseFile, begin_snapshot
from reader.queries import Queries
from reader.tables import read_shadow_tables, read_tables, read_virtual_tables
from sqlite_values import RawText, exact_column, insert, quoted, read_encoding, to_value
from stet import Refused, SchemaEntry, Trial

BATCH_ROWS = 500
BATCH_BYTES = 1 << 20


def connect_scratch(encoding, statements):
    connection = sqlite3.connect(":memory:", isolation_level=None)
    settings = [f"PRAGMA encoding = '{encoding}'", "PRAGMA temp_store = MEMORY", "PRAGMA foreign_keys = OFF"]
    for statement in [*settings, "BEGIN", *statements]:
        connection.execute(statement)
    connection.text_factory = RawText
    return connection


def insert_despite_checks(connection, target, row, encoding):
    """Returns SQLite's message if the row fails a CHECK, or one can't be worked out for it."""
    try:
        insert(connection, target, [row], encoding)
    except sqlite3.Error as error:
        connection.execute("PRAGMA ignore_check_constraints = ON")
        insert(connection, target, [row], encoding)
        connection.execute("PRAGMA ignore_check_constraints = OFF")
        return str(error)
    return None


class Database:
    def __init__(self, connection, file=None):
        """The connection has begun its snapshot. There's no file for a database that's in memory."""
        self.connection = connection
        self.file = file
        shadows = read_shadow_tables(connection)
        self.table_list = read_tables(connection, shadows)
        self.virtual_table_list = read_virtual_tables(connection)
        self.statements = read_definition(connection, shadows, self.virtual_table_list)
        self.encoding = read_encoding(connection)
        self.queries = Queries(connection, self.encoding)
        connection.text_factory = RawText

    @staticmethod
    def open(folder, name):
        file = DatabaseFile(folder, name)
        return Database(file.open_snapshot(), file)

    @staticmethod
    def of_script(script):
        connection = sqlite3.connect(":memory:", isolation_level=None, check_same_thread=False)
        connection.executescript(script)
        begin_snapshot(connection)
        return Database(connection)

    def close(self):
        self.connection.close()

    def tables(self):
        return self.table_list

    def virtual_tables(self):
        return sorted(self.virtual_table_list, key=lambda table: table.name)

    def entries(self):
        found = self.connection.execute("SELECT type, name FROM sqlite_master WHERE type != 'trigger'")
        return [SchemaEntry(kind.decode(), name.decode()) for kind, name in found]

    def definition(self):
        return self.statements

    def fetch(self, query, visit):
        batch, size = [], 0
        cursor = self.connection.execute(self.queries.prepare(self.table_list[query.table], query))
        try:
            for row in cursor:
                batch.append([to_value(cell, self.encoding) for cell in row])
                size += sum(len(cell) for cell in row if isinstance(cell, bytes))
                if len(batch) == BATCH_ROWS or size >= BATCH_BYTES:
                    visit(batch)
                    batch, size = [], 0
        finally:
            cursor.close()
        if self.file is not None:
            self.file.check_unchanged()
        if batch:
            visit(batch)

    def try_rows(self, number, rows):
        table = self.table_list[number]
        name = quoted(table.name)
        stored = [at for at, column in enumerate(table.columns) if not column.is_generated]
        target = f"{name} ({', '.join(quoted(table.columns[at].name) for at in stored)})"
        columns = ", ".join(exact_column(quoted(column.name), self.encoding) for column in table.columns)
        create, *indexes = self.table_statements(table.name)

        # A row is read back from a table that has no other, since its key may have been converted.
        with (
            closing(connect_scratch(self.encoding, [create, *indexes])) as together,
            closing(connect_scratch(self.encoding, [create])) as alone,
        ):
            together.execute("PRAGMA ignore_check_constraints = ON")
            trials = []
            for position, row in enumerate(rows):
                values = [row[at] for at in stored]
                try:
                    insert(together, target, [values], self.encoding)
                except sqlite3.Error as error:
                    raise Refused(number, position, str(error))
                failed_check = insert_despite_checks(alone, target, values, self.encoding)
                (cells,) = alone.execute(f"SELECT {columns} FROM {name}").fetchall()
                alone.execute(f"DELETE FROM {name}")
                trials.append(Trial([to_value(cell, self.encoding) for cell in cells], failed_check))
            return trials

    def table_statements(self, name):
        """Returns the SQL that makes a table, and then its indexes."""
        found = self.connection.execute(
            "SELECT sql FROM sqlite_master WHERE tbl_name = ? COLLATE NOCASE AND type IN ('table', 'index')"
            " AND sql NOT NULL ORDER BY type = 'index', rowid",
            [name],
        )
        return [sql.decode() for (sql,) in found]
