"""The Python side of database.stet."""
import os
import sqlite3
import struct
from pathlib import Path

from stet import Affinity, Collation, Column, Comparison, ForeignKey, KeyPart, Table, Value

BATCH_ROWS = 500
BATCH_BYTES = 1 << 20
KEY_TYPES = {Affinity.numeric: "NUMERIC", Affinity.text: "TEXT", Affinity.blob: "BLOB"}


class RawText(bytes):
    """Text that may not be UTF-8. Its type tells it from a blob."""


def quoted(name):
    return '"' + name.replace('"', '""') + '"'


def to_value(cell):
    if cell is None:
        return Value.null
    if type(cell) is int:
        return Value.integer(cell)
    if type(cell) is float:
        return Value.real(int.from_bytes(struct.pack(">d", cell), "big"))
    return Value.text(bytes(cell)) if type(cell) is RawText else Value.blob(cell)


def to_parameter(value):
    """Returns the SQL that stands for a value, and what to bind to it."""
    match value:
        case Value.integer(content) | Value.blob(content):
            return "?", content
        case Value.real(bits):
            return "?", struct.unpack(">d", bits.to_bytes(8, "big"))[0]
        case Value.text(content):
            try:
                return "?", content.decode()
            except UnicodeDecodeError:
                return "CAST(? AS TEXT)", content
    return "?", None


def insert(connection, target, rows):
    for row in rows:
        marks, parameters = zip(*map(to_parameter, row))
        connection.execute(f"INSERT INTO {target} VALUES ({', '.join(marks)})", parameters)


def affinity_of(declared_type, is_strict):
    """Follows section 3.1 of SQLite's "Datatypes"."""
    words = declared_type.upper()
    if "INT" in words:
        return Affinity.numeric
    if any(word in words for word in ("CHAR", "CLOB", "TEXT")):
        return Affinity.text
    if "BLOB" in words or not words or (is_strict and words == "ANY"):
        return Affinity.blob
    return Affinity.numeric


def collation_of(connection, table, column):
    """No pragma gives a column's collation, so this sees which texts it takes as duplicates."""
    (distinct,) = connection.execute(
        f"SELECT count(*) FROM (SELECT {quoted(column)} FROM {quoted(table)} WHERE 0"
        " UNION VALUES ('a'), ('A'), ('b'), ('b '), ('b  '))"
    ).fetchone()
    return {5: Collation.binary, 4: Collation.nocase, 3: Collation.rtrim}[distinct]


def read_foreign_keys(connection, table):
    keys = {}
    for number, column, parent, parent_column in connection.execute(
        'SELECT id, "from", "table", "to" FROM pragma_foreign_key_list(?) ORDER BY id DESC, seq', [table]
    ):
        key = keys.setdefault(number, ForeignKey([], parent, []))
        key.columns.append(column)
        if parent_column is not None:
            key.parent_columns.append(parent_column)
    return list(keys.values())


def read_table(connection, name, is_without_rowid, is_strict):
    columns, rowid = [], None
    for position, column, declared_type, is_in_key, hidden in connection.execute(
        "SELECT cid, name, type, pk, hidden FROM pragma_table_xinfo(?)", [name]
    ).fetchall():
        comparison = Comparison(affinity_of(declared_type, is_strict), collation_of(connection, name, column))
        columns.append(Column(column, comparison, hidden != 0))
        if is_in_key:
            rowid = position

    # A primary key has an index, which may have its own collations, unless it stands for the rowid.
    primary_key = [
        KeyPart(position, Comparison(columns[position].comparison.affinity, Collation(collation.lower())))
        for position, collation in connection.execute(
            "SELECT part.cid, part.coll FROM pragma_index_list(?) AS list, pragma_index_xinfo(list.name) AS part"
            " WHERE list.origin = 'pk' AND part.key ORDER BY part.seqno",
            [name],
        )
    ]
    if is_without_rowid:
        identity = [part.column for part in primary_key]
    else:
        if primary_key or rowid is None:
            rowid = len(columns)
            columns.append(Column(rowid_name(name, columns), Comparison(Affinity.numeric, Collation.binary), False))
        identity = [rowid]
        primary_key = primary_key or [KeyPart(rowid, columns[rowid].comparison)]
    return Table(name, columns, primary_key, identity, read_foreign_keys(connection, name))


def rowid_name(table, columns):
    taken = {column.name.lower() for column in columns}
    for name in ("rowid", "_rowid_", "oid"):
        if name not in taken:
            return name
    raise sqlite3.NotSupportedError(f"the columns of {table} hide its rowid")


class Database:
    def __init__(self, connection):
        self.connection = connection
        self.key_tables = {}
        connection.execute("PRAGMA temp_store = MEMORY")
        # An automatic index would copy a huge table's keys into memory.
        connection.execute("PRAGMA automatic_index = OFF")
        connection.execute("BEGIN")
        listed = connection.execute(
            r"SELECT name, wr, strict FROM pragma_table_list WHERE schema = 'main' AND type = 'table'"
            r" AND name NOT LIKE 'sqlite\_%' ESCAPE '\' ORDER BY name"
        ).fetchall()
        self.table_list = [read_table(connection, *entry) for entry in listed]
        connection.text_factory = RawText

    @staticmethod
    def open(folder, name):
        uri = Path(os.path.abspath(os.path.join(folder, name))).as_uri()
        return Database(sqlite3.connect(f"{uri}?mode=ro", uri=True, isolation_level=None, check_same_thread=False))

    @staticmethod
    def of_script(script):
        connection = sqlite3.connect(":memory:", isolation_level=None, check_same_thread=False)
        connection.executescript(script)
        return Database(connection)

    def close(self):
        self.connection.close()

    def tables(self):
        return self.table_list

    def fetch(self, query, visit):
        batch, size = [], 0
        cursor = self.connection.execute(self.prepare(query))
        try:
            for row in cursor:
                batch.append([to_value(cell) for cell in row])
                size += sum(len(cell) for cell in row if isinstance(cell, bytes))
                if len(batch) == BATCH_ROWS or size >= BATCH_BYTES:
                    visit(batch)
                    batch, size = [], 0
        finally:
            cursor.close()
        if batch:
            visit(batch)

    def prepare(self, query):
        """Stores the query's keys, and returns its SQL."""
        table = self.table_list[query.table]
        name = quoted(table.name)
        columns = [f"{name}.{quoted(column.name)}" for column in table.columns]
        select = f"SELECT {', '.join(columns)} FROM"
        where = ""
        if query.condition is not None:
            # This rejects a condition such as `0) OR (1`, which would break out of its parentheses.
            self.connection.execute(f"EXPLAIN SELECT 1 FROM main.{name} WHERE {query.condition}\n").close()
            where = f"WHERE ({query.condition}\n)"
        if not query.parts:
            return f"{select} main.{name} {where}"

        keys = self.store_keys(query)

        # The key is on the left, so that its collation counts. A + makes its affinity count too, but
        # keeps SQLite from using an index on the column.
        def matches(needs_plus):
            return " AND ".join(
                f'{keys}."key {number}" = {"+" if needs_plus(part) else ""}{columns[part.column]}'
                for number, part in enumerate(query.parts)
            )

        def is_converted(part):
            return part.comparison.affinity != table.columns[part.column].comparison.affinity

        # Look each key up if an index helps with that. Otherwise read the table once for all of them.
        by_index = f"{select} {keys} CROSS JOIN main.{name} ON {matches(is_converted)}"
        if self.connection.execute(f"EXPLAIN QUERY PLAN {by_index}").fetchall()[-1][3].startswith(b"SEARCH"):
            return f"{by_index} {where}"
        return f"{select} main.{name} CROSS JOIN {keys} ON {matches(lambda _: True)} {where}"

    def store_keys(self, query):
        """Puts the keys in a temporary table whose columns compare as the query's parts do."""
        comparisons = tuple(part.comparison for part in query.parts)
        if comparisons not in self.key_tables:
            keys = f'temp."fixture keys {len(self.key_tables)}"'
            names = [f'"key {number}"' for number in range(len(comparisons))]
            columns = [
                f"{name} {KEY_TYPES[comparison.affinity]} COLLATE {comparison.collation}"
                for name, comparison in zip(names, comparisons)
            ]
            self.connection.execute(
                f"CREATE TABLE {keys} ({', '.join(columns)}, PRIMARY KEY ({', '.join(names)})) WITHOUT ROWID"
            )
            self.key_tables[comparisons] = keys
        keys = self.key_tables[comparisons]
        self.connection.execute(f"DELETE FROM {keys}")
        insert(self.connection, keys, query.keys)
        return keys
