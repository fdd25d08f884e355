"""Writes the SQL for a Query, so that it reads its table once at most, and uses an index if there is one."""
import re

from reader.conditions import read_condition
from sqlite_values import exact_column, insert, quoted
from stet import Affinity

SEARCHES = "sqlite_searches"  # No table can have a name like this.
KEY_TYPES = {Affinity.numeric: "NUMERIC", Affinity.text: "TEXT", Affinity.blob: "BLOB"}


class Queries:
    def __init__(self, connection, encoding):
        self.connection = connection
        self.encoding = encoding
        self.selects = {}
        self.key_tables = {}

    def prepare(self, table, query):
        """Stores the query's keys, and returns its SQL."""
        keys = self.store_keys(query) if query.parts else None
        condition = read_condition(self.connection, table.name, query.condition)
        if keys is None:
            return f"{self.select(table)} main.{quoted(table.name)} WHERE {condition.for_indexes(is_linked='1')}"
        return Lookup(self.connection, table, self.select(table), keys, query.parts).best_sql(condition)

    def select(self, table):
        """Returns the start of a query, as far as FROM. It's kept, since a chain takes a query for each row."""
        if table.name not in self.selects:
            columns = [exact_column(full_name(table, column), self.encoding) for column in table.columns]
            self.selects[table.name] = f"SELECT {', '.join(columns)} FROM"
        return self.selects[table.name]

    def store_keys(self, query):
        """Puts the keys in a temporary table whose columns compare as the query's parts do. Returns its name."""
        comparisons = tuple(part.comparison for part in query.parts)
        if comparisons not in self.key_tables:
            self.key_tables[comparisons] = self.create_key_table(comparisons)
        keys = self.key_tables[comparisons]
        self.connection.execute(f"DELETE FROM {keys}")
        insert(self.connection, keys, query.keys, self.encoding)
        return keys

    def create_key_table(self, comparisons):
        keys = f'temp."fixture keys {len(self.key_tables)}"'
        names = [f'"key {number}"' for number in range(len(comparisons))]
        columns = [
            f"{name} {KEY_TYPES[comparison.affinity]} COLLATE {comparison.collation}"
            for name, comparison in zip(names, comparisons)
        ]
        self.connection.execute(
            f"CREATE TABLE {keys} ({', '.join(columns)}, PRIMARY KEY ({', '.join(names)})) WITHOUT ROWID"
        )
        return keys


class Lookup:
    """A query for the rows whose `parts` match one of the keys in the table `keys`.

    The source's table is searched once for each distinct value of some of the parts, or just once if
    there are none. Each row that's found is then looked up among the keys. `searched` always has the
    numbers of those parts.
    """

    def __init__(self, connection, table, select, keys, parts):
        self.connection = connection
        self.table = table
        self.select = select
        self.keys = keys
        self.parts = parts
        self.key_columns = [full_name(table, table.columns[part.column]) for part in parts]

        # The key is on the left, so that its collation counts. A + makes its affinity count too, but
        # keeps SQLite from using an index on the column.
        self.is_linked = " AND ".join(
            f'{keys}."key {number}" = +{column}' for number, column in enumerate(self.key_columns)
        )

    def best_sql(self, condition):
        stored = [self.table.columns[part.column] for part in self.parts]

        # An index only helps with a part that isn't converted.
        searched = [
            number
            for number, part in enumerate(self.parts)
            if part.comparison.affinity == stored[number].comparison.affinity
        ]

        # A search by the whole key finds no other rows, and its index may need the condition. But if
        # that reads one of the key's columns, SQLite may search by the condition's values instead.
        if not any(condition.reads(self.table.name, column.name) for column in stored):
            sql = self.sql(searched, condition.for_indexes(self.is_linked))
            if len(self.really_searched(sql, searched)) == len(self.parts):
                return sql

        # Any other search does find some, on which the condition might be slow or fail. Leave out any part
        # that SQLite doesn't search by, or it would read the same rows again for each of that part's values.
        while True:
            sql = self.sql(searched, condition.for_linked_rows(self.is_linked))
            used = self.really_searched(sql, searched)
            if used == searched:
                return sql
            searched = used

    def sql(self, searched, where):
        values = ['1 AS "key search"', *(f'"key {number}"' for number in searched)]

        # The hint has SQLite plan as if for one search. For many, it may first read the whole table into an
        # automatic index in memory, or into a Bloom filter, which also loses RTRIM matches.
        is_found = [f'likelihood({SEARCHES}."key search", 0.0)']
        is_found += [f'{SEARCHES}."key {number}" = {self.key_columns[number]}' for number in searched]

        # Unlike a subquery, a WITH has no rowid, so a condition's `rowid` is the table's.
        return (
            f"WITH {SEARCHES} AS (SELECT DISTINCT {', '.join(values)} FROM {self.keys}) {self.select} {SEARCHES}"
            f" CROSS JOIN main.{quoted(self.table.name)} ON {' AND '.join(is_found)}"
            f" CROSS JOIN {self.keys} ON {self.is_linked} WHERE {where}"
        )

    def really_searched(self, sql, searched):
        """Returns those of the parts that SQLite's plan searches by."""
        plan = outer_plan(self.connection, sql)
        return [number for number in searched if is_searched_by(plan, self.table, self.parts[number].column)]


def full_name(table, column):
    return f"{quoted(table.name)}.{quoted(column.name)}"


def outer_plan(connection, sql):
    """Returns the steps of a query's plan, without those of its subqueries."""
    return [step.decode() for _, parent, _, step in connection.execute(f"EXPLAIN QUERY PLAN {sql}") if parent == 0]


def is_searched_by(plan, table, column):
    """Looks for a step such as `SEARCH main.items USING INDEX i (tenant=? AND id=?)`. Only speed depends on it."""
    name = re.escape(table.columns[column].name) + ("|rowid" if table.identity == [column] else "")
    search = rf"SEARCH (main\.)?{re.escape(table.name)} .*(\(| AND )({name})=\?"
    return any(re.match(search, step) for step in plan)
