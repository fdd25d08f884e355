"""The Python side of database.stet."""
import re
import sqlite3
from contextlib import closing

from reader.conditions import read_condition
from reader.definition import read_definition
from reader.files import DatabaseFile, begin_snapshot
from reader.tables import read_shadow_tables, read_tables, read_virtual_tables
from sqlite_values import RawText, exact_column, insert, quoted, read_encoding, to_value
from stet import Affinity, Refused, SchemaEntry, Trial

BATCH_ROWS = 500
BATCH_BYTES = 1 << 20
SEARCHES = "sqlite_searches"  # No table can have a name like this.
KEY_TYPES = {Affinity.numeric: "NUMERIC", Affinity.text: "TEXT", Affinity.blob: "BLOB"}


def has_key(columns, keys, parts):
    """Returns the SQL that compares a row with a key.

    The key is on the left, so that its collation counts. A + makes its affinity count too, but keeps
    SQLite from using an index on the column.
    """
    return " AND ".join(f'{keys}."key {number}" = +{columns[part.column]}' for number, part in enumerate(parts))


def select_by_keys(select, table, columns, keys, parts, searched):
    """Returns a query for the rows that have one of the keys, which a WHERE may follow.

    The table is searched once for each distinct value of the parts whose numbers are in `searched`,
    or just once if there are none. Each row that's found is then looked up among the keys.
    """
    values = ['1 AS "key search"', *(f'"key {number}"' for number in searched)]

    # The hint has SQLite plan as if for one search. For many, it may first read the whole table into an
    # automatic index in memory, or into a Bloom filter, which also loses RTRIM matches.
    is_found = [f'likelihood({SEARCHES}."key search", 0.0)']
    is_found += [f'{SEARCHES}."key {number}" = {columns[parts[number].column]}' for number in searched]

    # Unlike a subquery, a WITH has no rowid, so a condition's `rowid` is the table's.
    return (
        f"WITH {SEARCHES} AS (SELECT DISTINCT {', '.join(values)} FROM {keys}) {select} {SEARCHES}"
        f" CROSS JOIN main.{table} ON {' AND '.join(is_found)} CROSS JOIN {keys} ON {has_key(columns, keys, parts)}"
    )


def outer_plan(connection, sql):
    """Returns the steps of a query's plan, without those of its subqueries."""
    return [step.decode() for _, parent, _, step in connection.execute(f"EXPLAIN QUERY PLAN {sql}") if parent == 0]


def is_searched_by(plan, table, column):
    """Looks for a step such as `SEARCH main.items USING INDEX i (tenant=? AND id=?)`. Only speed depends on it."""
    name = re.escape(table.columns[column].name) + ("|rowid" if table.identity == [column] else "")
    search = rf"SEARCH (main\.)?{re.escape(table.name)} .*(\(| AND )({name})=\?"
    return any(re.match(search, step) for step in plan)


def connect_scratch(encoding, statements):
    connection = sqlite3.connect(":memory:", isolation_level=None)
    settings = [f"PRAGMA encoding = '{encoding}'", "PRAGMA temp_store = MEMORY", "PRAGMA foreign_keys = OFF"]
    for statement in [*settings, "BEGIN", *statements]:
        connection.execute(statement)
    connection.text_factory = RawText
    return connection


def insert_despite_checks(connection, target, row, encoding):
    """Returns SQLite's message if the row fails a CHECK, or one can't be worked out for it."""
    try:
        insert(connection, target, [row], encoding)
    except sqlite3.Error as error:
        connection.execute("PRAGMA ignore_check_constraints = ON")
        insert(connection, target, [row], encoding)
        connection.execute("PRAGMA ignore_check_constraints = OFF")
        return str(error)
    return None


class Database:
    def __init__(self, connection, file=None):
        """The connection has begun its snapshot. There's no file for a database that's in memory."""
        self.connection = connection
        self.file = file
        self.key_tables = {}
        shadows = read_shadow_tables(connection)
        self.table_list = read_tables(connection, shadows)
        self.virtual_table_list = read_virtual_tables(connection)
        self.statements = read_definition(connection, shadows, self.virtual_table_list)
        self.encoding = read_encoding(connection)
        connection.text_factory = RawText

    @staticmethod
    def open(folder, name):
        file = DatabaseFile(folder, name)
        return Database(file.open_snapshot(), file)

    @staticmethod
    def of_script(script):
        connection = sqlite3.connect(":memory:", isolation_level=None, check_same_thread=False)
        connection.executescript(script)
        begin_snapshot(connection)
        return Database(connection)

    def close(self):
        self.connection.close()

    def tables(self):
        return self.table_list

    def virtual_tables(self):
        return sorted(self.virtual_table_list, key=lambda table: table.name)

    def entries(self):
        found = self.connection.execute("SELECT type, name FROM sqlite_master WHERE type != 'trigger'")
        return [SchemaEntry(kind.decode(), name.decode()) for kind, name in found]

    def definition(self):
        return self.statements

    def fetch(self, query, visit):
        batch, size = [], 0
        cursor = self.connection.execute(self.prepare(query))
        try:
            for row in cursor:
                batch.append([to_value(cell, self.encoding) for cell in row])
                size += sum(len(cell) for cell in row if isinstance(cell, bytes))
                if len(batch) == BATCH_ROWS or size >= BATCH_BYTES:
                    visit(batch)
                    batch, size = [], 0
        finally:
            cursor.close()
        if self.file is not None:
            self.file.check_unchanged()
        if batch:
            visit(batch)

    def try_rows(self, number, rows):
        table = self.table_list[number]
        name = quoted(table.name)
        stored = [at for at, column in enumerate(table.columns) if not column.is_generated]
        target = f"{name} ({', '.join(quoted(table.columns[at].name) for at in stored)})"
        columns = ", ".join(exact_column(quoted(column.name), self.encoding) for column in table.columns)
        create, *indexes = self.table_statements(table.name)

        # A row is read back from a table that has no other, since its key may have been converted.
        with (
            closing(connect_scratch(self.encoding, [create, *indexes])) as together,
            closing(connect_scratch(self.encoding, [create])) as alone,
        ):
            together.execute("PRAGMA ignore_check_constraints = ON")
            trials = []
            for position, row in enumerate(rows):
                values = [row[at] for at in stored]
                try:
                    insert(together, target, [values], self.encoding)
                except sqlite3.Error as error:
                    raise Refused(number, position, str(error))
                failed_check = insert_despite_checks(alone, target, values, self.encoding)
                (cells,) = alone.execute(f"SELECT {columns} FROM {name}").fetchall()
                alone.execute(f"DELETE FROM {name}")
                trials.append(Trial([to_value(cell, self.encoding) for cell in cells], failed_check))
            return trials

    def table_statements(self, name):
        """Returns the SQL that makes a table, and then its indexes."""
        found = self.connection.execute(
            "SELECT sql FROM sqlite_master WHERE tbl_name = ? COLLATE NOCASE AND type IN ('table', 'index')"
            " AND sql NOT NULL ORDER BY type = 'index', rowid",
            [name],
        )
        return [sql.decode() for (sql,) in found]

    def prepare(self, query):
        """Stores the query's keys, and returns its SQL."""
        table = self.table_list[query.table]
        name = quoted(table.name)
        columns = [f"{name}.{quoted(column.name)}" for column in table.columns]
        select = f"SELECT {', '.join(exact_column(column, self.encoding) for column in columns)} FROM"
        keys = self.store_keys(query) if query.parts else None
        is_linked = has_key(columns, keys, query.parts) or "1"
        condition = read_condition(self.connection, table.name, query.condition)
        if not query.parts:
            return f"{select} main.{name} WHERE {condition.for_indexes(is_linked)}"

        def attempt(searched, where):
            """Returns the SQL, and which of the parts in `searched` SQLite would really search by."""
            sql = f"{select_by_keys(select, name, columns, keys, query.parts, searched)} WHERE {where}"
            plan = outer_plan(self.connection, sql)
            return sql, [number for number in searched if is_searched_by(plan, table, query.parts[number].column)]

        # An index only helps with a part that isn't converted.
        searched = [
            number
            for number, part in enumerate(query.parts)
            if part.comparison.affinity == table.columns[part.column].comparison.affinity
        ]

        # A search by the whole key finds no other rows, and its index may need the condition. But if
        # that reads one of the key's columns, SQLite may search by the condition's values instead.
        if not any(condition.reads(table.name, table.columns[part.column].name) for part in query.parts):
            sql, used = attempt(searched, condition.for_indexes(is_linked))
            if len(used) == len(query.parts):
                return sql

        # Any other search does find some, on which the condition might be slow or fail. Leave out any part
        # that SQLite doesn't search by, or it would read the same rows again for each of that part's values.
        while True:
            sql, used = attempt(searched, condition.for_linked_rows(is_linked))
            if used == searched:
                return sql
            searched = used

    def store_keys(self, query):
        """Puts the keys in a temporary table whose columns compare as the query's parts do."""
        comparisons = tuple(part.comparison for part in query.parts)
        if comparisons not in self.key_tables:
            keys = f'temp."fixture keys {len(self.key_tables)}"'
            names = [f'"key {number}"' for number in range(len(comparisons))]
            columns = [
                f"{name} {KEY_TYPES[comparison.affinity]} COLLATE {comparison.collation}"
                for name, comparison in zip(names, comparisons)
            ]
            self.connection.execute(
                f"CREATE TABLE {keys} ({', '.join(columns)}, PRIMARY KEY ({', '.join(names)})) WITHOUT ROWID"
            )
            self.key_tables[comparisons] = keys
        keys = self.key_tables[comparisons]
        self.connection.execute(f"DELETE FROM {keys}")
        insert(self.connection, keys, query.keys, self.encoding)
        return keys
