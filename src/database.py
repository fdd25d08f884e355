"""The Python side of database.stet. The modules in reader/ do most of its work."""
import sqlite3

from reader.definition import read_definition
from reader.files import DatabaseFile, begin_snapshot
from reader.queries import Queries
from reader.tables import read_shadow_tables, read_tables, read_virtual_tables
from reader.trials import try_rows
from sqlite_values import RawText, read_encoding, to_value
from stet import SchemaEntry

BATCH_ROWS = 500
BATCH_BYTES = 1 << 20


class Database:
    def __init__(self, connection, file=None):
        """The connection has begun its snapshot. There's no file for a database that's in memory."""
        self.connection = connection
        self.file = file
        shadows = read_shadow_tables(connection)
        self.table_list = read_tables(connection, shadows)
        self.virtual_table_list = read_virtual_tables(connection)
        self.statements = read_definition(connection, shadows, self.virtual_table_list)
        self.encoding = read_encoding(connection)
        self.queries = Queries(connection, self.encoding)
        connection.text_factory = RawText

    @staticmethod
    def open(folder, name):
        file = DatabaseFile(folder, name)
        return Database(file.open_snapshot(), file)

    @staticmethod
    def of_script(script):
        connection = sqlite3.connect(":memory:", isolation_level=None, check_same_thread=False)
        connection.executescript(script)
        begin_snapshot(connection)
        return Database(connection)

    def close(self):
        self.connection.close()

    def tables(self):
        return self.table_list

    def virtual_tables(self):
        return sorted(self.virtual_table_list, key=lambda table: table.name)

    def entries(self):
        found = self.connection.execute("SELECT type, name FROM sqlite_master WHERE type != 'trigger'")
        return [SchemaEntry(kind.decode(), name.decode()) for kind, name in found]

    def definition(self):
        return self.statements

    def fetch(self, query, visit):
        batch, size = [], 0
        cursor = self.connection.execute(self.queries.prepare(self.table_list[query.table], query))
        try:
            for row in cursor:
                batch.append([to_value(cell, self.encoding) for cell in row])
                size += sum(len(cell) for cell in row if isinstance(cell, bytes))
                if len(batch) == BATCH_ROWS or size >= BATCH_BYTES:
                    visit(batch)
                    batch, size = [], 0
        finally:
            cursor.close()
        if self.file is not None:
            self.file.check_unchanged()
        if batch:
            visit(batch)

    def try_rows(self, number, rows):
        return try_rows(self.connection, self.encoding, number, self.table_list[number], rows)
