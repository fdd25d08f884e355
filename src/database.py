"""The Python side of database.stet."""
import os
import re
import sqlite3
from contextlib import closing

from reader.files import DatabaseFile, begin_snapshot
from sqlite_values import RawText, exact_column, insert, quoted, read_encoding, to_value
from stet import Affinity, Collation, Column, Comparison, Definition, ForeignKey, KeyPart, Refused, Table, Trial
from stet import SchemaEntry, VirtualTable

BATCH_ROWS = 500
BATCH_BYTES = 1 << 20
IS_NOT_INTERNAL = r"name NOT LIKE 'sqlite\_%' ESCAPE '\'"
IS_VIRTUAL = "type = 'table' AND rootpage = 0"
VIRTUAL_TABLES = f"SELECT name, sql FROM sqlite_master WHERE {IS_VIRTUAL}"
EXTERNAL_CONTENT = re.compile(r"(?is)\busing\s+fts[45]\b.*[(,]\s*content\s*=\s*\w")
WITHOUT_SIZES = re.compile(r"(?i)[(,]\s*matchinfo\s*=")
QUOTES_AND_COMMENTS = re.compile(r"""(?:"[^"]*")+|'[^']*'|`[^`]*`|\[[^]]*]|--.*|/\*(?s:.*?)\*/""")
AND_OR = re.compile(rf"{QUOTES_AND_COMMENTS.pattern}|(?i:\b(and)\b|(or)\b)")  # SQLite allows 0x1OR 2.
LAST_PARENTHESES = re.compile(r"[^()]*\((.*)\)\s*(--.*)?")
ZONE_MODIFIER = re.compile(r"(?i)'(localtime|utc)'")
RANDOM_FUNCTIONS = {(None, "random"), (None, "randomblob")}
SEARCHES = "sqlite_searches"  # No table can have a name like this.
KEY_TYPES = {Affinity.numeric: "NUMERIC", Affinity.text: "TEXT", Affinity.blob: "BLOB"}


def pragma(connection, name, argument=None):
    """Returns a pragma's rows. A table in the source could hide a function such as pragma_table_list."""
    cursor = connection.execute(f"PRAGMA main.{name}" + ("" if argument is None else f"({quoted(argument)})"))
    cursor.row_factory = sqlite3.Row
    return cursor.fetchall()


def affinity_of(declared_type, is_strict):
    """Follows section 3.1 of SQLite's "Datatypes"."""
    words = declared_type.upper()
    if "INT" in words:
        return Affinity.numeric
    if any(word in words for word in ("CHAR", "CLOB", "TEXT")):
        return Affinity.text
    if "BLOB" in words or not words or (is_strict and words == "ANY"):
        return Affinity.blob
    return Affinity.numeric


def collation_of(connection, table, column):
    """No pragma gives a column's collation, so this sees which texts it takes as duplicates."""
    (distinct,) = connection.execute(
        f"SELECT count(*) FROM (SELECT {quoted(column)} FROM {quoted(table)} WHERE 0"
        " UNION VALUES ('a'), ('A'), ('b'), ('b '), ('b  '))"
    ).fetchone()
    return {5: Collation.binary, 4: Collation.nocase, 3: Collation.rtrim}[distinct]


def read_foreign_keys(connection, table):
    keys = {}
    for part in sorted(pragma(connection, "foreign_key_list", table), key=lambda part: (-part["id"], part["seq"])):
        key = keys.setdefault(part["id"], ForeignKey([], part["table"], []))
        key.columns.append(part["from"])
        if part["to"] is not None:
            key.parent_columns.append(part["to"])
    return list(keys.values())


def read_table(connection, name, is_without_rowid, is_strict):
    columns, rowid = [], None
    for column in pragma(connection, "table_xinfo", name):
        comparison = Comparison(affinity_of(column["type"], is_strict), collation_of(connection, name, column["name"]))
        columns.append(Column(column["name"], comparison, column["hidden"] != 0))
        if column["pk"]:
            rowid = column["cid"]

    # A primary key has an index, which may have its own collations, unless it stands for the rowid.
    primary_key = [
        KeyPart(part["cid"], Comparison(columns[part["cid"]].comparison.affinity, Collation(part["coll"].lower())))
        for index in pragma(connection, "index_list", name)
        if index["origin"] == "pk"
        for part in pragma(connection, "index_xinfo", index["name"])
        if part["key"]
    ]
    is_declared = rowid is not None
    if is_without_rowid:
        identity, rowid = [part.column for part in primary_key], None
    else:
        if primary_key or rowid is None:
            rowid = len(columns)
            columns.append(Column(rowid_name(name, columns), Comparison(Affinity.numeric, Collation.binary), False))
        identity = [rowid]
        primary_key = primary_key or [KeyPart(rowid, columns[rowid].comparison)]
    return Table(name, columns, primary_key, is_declared, identity, rowid, read_foreign_keys(connection, name))


def rowid_name(table, columns):
    taken = {column.name.lower() for column in columns}
    for name in ("rowid", "_rowid_", "oid"):
        if name not in taken:
            return name
    raise sqlite3.NotSupportedError(f"the columns of {table} hide its rowid")


def read_shadow_tables(connection):
    """Returns the names of the tables in which virtual tables keep their data.

    SQLite's own list only goes by names. Beside a full-text index called docs, it has any ordinary
    table called docs_content too. So this sees which tables each virtual table really makes.
    """
    listed = {table["name"] for table in pragma(connection, "table_list") if table["type"] == "shadow"}
    made = set()
    for table, sql in connection.execute(VIRTUAL_TABLES).fetchall():
        with closing(sqlite3.connect(":memory:")) as scratch:
            try:
                scratch.execute(sql)
                made.update(name for (name,) in scratch.execute("SELECT name FROM sqlite_master"))
            except sqlite3.Error:
                # An FTS4 index may take its columns from the table that has its content.
                unused = ("_content", "_docsize") if WITHOUT_SIZES.search(with_plain_words(sql)) else "_content"
                made.update(
                    name for name in listed if name.rpartition("_")[0] == table and not name.lower().endswith(unused)
                )
    return listed & made


def read_virtual_tables(connection):
    return [
        VirtualTable(name, EXTERNAL_CONTENT.search(with_plain_words(sql)) is not None)
        for name, sql in connection.execute(VIRTUAL_TABLES)
    ]


def read_definition(connection, shadows, virtual_tables):
    setup = [
        f"PRAGMA {name} = {connection.execute(f'PRAGMA {name}').fetchone()[0]!r}"
        for name in ("encoding", "user_version", "application_id")
    ]
    finish = []

    # Only AUTOINCREMENT makes the table of counters, which stays when no table has that any more.
    has_counters = connection.execute("SELECT 1 FROM sqlite_master WHERE name = 'sqlite_sequence'").fetchall()
    if has_counters:
        setup += ["CREATE TABLE counted (id INTEGER PRIMARY KEY AUTOINCREMENT)", "DROP TABLE counted"]

    # A virtual table makes its own shadow tables. It comes last, since it may take its columns from a
    # table or a view.
    for kind, name, table, sql in connection.execute(
        f"SELECT type, name, tbl_name, sql FROM sqlite_master WHERE {IS_NOT_INTERNAL} ORDER BY {IS_VIRTUAL}, rowid"
    ).fetchall():
        if kind == "trigger":
            finish += restore_trigger(name, table, sql)
        elif kind == "index":
            finish.append(sql)
        elif name not in shadows:
            setup.append(sql)

    # A full-text index of another table has to agree with that table's rows.
    for name in [quoted(table.name) for table in virtual_tables if table.is_rebuilt]:
        finish.append(f"INSERT INTO {name} ({name}) VALUES ('rebuild')")

    # With the source's counters, a row that a test adds gets the id that it would get there.
    if has_counters:
        finish.append("DELETE FROM sqlite_sequence")
        for name, counter in connection.execute("SELECT quote(name), quote(seq) FROM sqlite_sequence"):
            finish.append(f"INSERT INTO sqlite_sequence VALUES ({name}, {counter})")
    return Definition(setup, finish)


def restore_trigger(name, table, sql):
    """Returns statements that copy a trigger's entry in the schema, which is all that there is to one.

    Its own SQL may not run. If it was made in an attached database, it can still say `ON shop.t`, which
    SQLite only overlooks as it loads a schema.
    """
    name, table, sql = ("'" + text.replace("'", "''") + "'" for text in (name, table, sql))
    return [
        "PRAGMA writable_schema = ON",
        f"INSERT INTO sqlite_master VALUES ('trigger', {name}, {table}, 0, {sql})",
        "PRAGMA writable_schema = OFF",
    ]


def with_plain_words(sql):
    """Drops the comments, and turns what's in each pair of quotes into one word, so that neither reads as SQL."""

    def plain(match):
        inside = "" if match[0].startswith(("--", "/*")) else match[0][1:-1]
        return " " + re.sub(r"\W", "_", inside) + " "

    return QUOTES_AND_COMMENTS.sub(plain, sql)


def with_strict_names(sql):
    """Puts each "name" in backticks. In double quotes, SQLite takes one that it doesn't know as text."""

    def requote(match):
        if not match[0].startswith('"'):
            return match[0]
        name = match[0][1:-1].replace('""', '"')
        return f" `{name.replace('`', '``')}` "

    return QUOTES_AND_COMMENTS.sub(requote, sql)


def names_used(connection, sql):
    """Compiles a query without running it. Returns each (table, column) and (None, function) that it uses."""
    used = set()

    def note(action, table, name, *_):
        if action in (sqlite3.SQLITE_READ, sqlite3.SQLITE_FUNCTION):
            used.add((table, name))
        return sqlite3.SQLITE_OK

    connection.set_authorizer(note)
    try:
        connection.execute(f"EXPLAIN {sql}").close()
    finally:
        connection.set_authorizer(None)
    return used


def compiles(connection, sql):
    try:
        names_used(connection, sql)
    except sqlite3.Error:
        return False
    return True


def and_terms(connection, start, condition):
    """Splits a condition at its outermost ANDs. What comes before any other doesn't compile after `start`."""
    terms, at = [], 0
    for match in AND_OR.finditer(condition):
        is_and, is_or = match.groups()
        if (is_and or is_or) and compiles(connection, f"{start} {condition[at:match.start()]}"):
            if is_or:
                return [condition]
            terms.append(condition[at : match.start()])
            at = match.end()
    return [*terms, condition[at:]]


def draws_for_each_row(connection, start, term):
    """In `id IN (SELECT … ORDER BY random())`, a query that can stand alone only draws once."""
    if not names_used(connection, f"{start} {term}") & RANDOM_FUNCTIONS:
        return False
    last = LAST_PARENTHESES.fullmatch(term)
    return not (last and compiles(connection, last[1]))


def with_fair_samples(connection, start, condition, is_linked):
    """Puts each term that samples rows in a CASE, and leaves the rest for an index to answer.

    Otherwise SQLite may draw once for all the rows that a search finds, or twice for one row.
    """
    return " AND ".join(
        f"CASE WHEN {is_linked} THEN ({term}\n) END" if draws_for_each_row(connection, start, term) else f"({term}\n)"
        for term in and_terms(connection, start, condition)
    )


def check_zone():
    """If the sandbox hides the file that TZ names, SQLite goes by UTC and says nothing."""
    path = os.environ.get("TZ", "").removeprefix(":")
    if os.path.isabs(path) and os.path.isfile(path):
        try:
            open(path, "rb").close()
        except OSError:
            raise sqlite3.OperationalError(f"TZ names {path}, which can't be read here. Set it to a zone's name")


def has_key(columns, keys, parts):
    """Returns the SQL that compares a row with a key.

    The key is on the left, so that its collation counts. A + makes its affinity count too, but keeps
    SQLite from using an index on the column.
    """
    return " AND ".join(f'{keys}."key {number}" = +{columns[part.column]}' for number, part in enumerate(parts))


def select_by_keys(select, table, columns, keys, parts, searched):
    """Returns a query for the rows that have one of the keys, which a WHERE may follow.

    The table is searched once for each distinct value of the parts whose numbers are in `searched`,
    or just once if there are none. Each row that's found is then looked up among the keys.
    """
    values = ['1 AS "key search"', *(f'"key {number}"' for number in searched)]

    # The hint has SQLite plan as if for one search. For many, it may first read the whole table into an
    # automatic index in memory, or into a Bloom filter, which also loses RTRIM matches.
    is_found = [f'likelihood({SEARCHES}."key search", 0.0)']
    is_found += [f'{SEARCHES}."key {number}" = {columns[parts[number].column]}' for number in searched]

    # Unlike a subquery, a WITH has no rowid, so a condition's `rowid` is the table's.
    return (
        f"WITH {SEARCHES} AS (SELECT DISTINCT {', '.join(values)} FROM {keys}) {select} {SEARCHES}"
        f" CROSS JOIN main.{table} ON {' AND '.join(is_found)} CROSS JOIN {keys} ON {has_key(columns, keys, parts)}"
    )


def outer_plan(connection, sql):
    """Returns the steps of a query's plan, without those of its subqueries."""
    return [step.decode() for _, parent, _, step in connection.execute(f"EXPLAIN QUERY PLAN {sql}") if parent == 0]


def is_searched_by(plan, table, column):
    """Looks for a step such as `SEARCH main.items USING INDEX i (tenant=? AND id=?)`. Only speed depends on it."""
    name = re.escape(table.columns[column].name) + ("|rowid" if table.identity == [column] else "")
    search = rf"SEARCH (main\.)?{re.escape(table.name)} .*(\(| AND )({name})=\?"
    return any(re.match(search, step) for step in plan)


def connect_scratch(encoding, statements):
    connection = sqlite3.connect(":memory:", isolation_level=None)
    settings = [f"PRAGMA encoding = '{encoding}'", "PRAGMA temp_store = MEMORY", "PRAGMA foreign_keys = OFF"]
    for statement in [*settings, "BEGIN", *statements]:
        connection.execute(statement)
    connection.text_factory = RawText
    return connection


def insert_despite_checks(connection, target, row, encoding):
    """Returns SQLite's message if the row fails a CHECK, or one can't be worked out for it."""
    try:
        insert(connection, target, [row], encoding)
    except sqlite3.Error as error:
        connection.execute("PRAGMA ignore_check_constraints = ON")
        insert(connection, target, [row], encoding)
        connection.execute("PRAGMA ignore_check_constraints = OFF")
        return str(error)
    return None


class Database:
    def __init__(self, connection, file=None):
        """The connection has begun its snapshot. There's no file for a database that's in memory."""
        self.connection = connection
        self.file = file
        self.key_tables = {}
        names = connection.execute(
            f"SELECT name FROM sqlite_master WHERE type = 'table' AND rootpage != 0 AND {IS_NOT_INTERNAL} ORDER BY name"
        ).fetchall()
        listed = {table["name"]: table for table in pragma(connection, "table_list")}
        shadows = read_shadow_tables(connection)
        self.table_list = [
            read_table(connection, name, listed[name]["wr"], listed[name]["strict"])
            for (name,) in names
            if name not in shadows
        ]
        self.virtual_table_list = read_virtual_tables(connection)
        self.statements = read_definition(connection, shadows, self.virtual_table_list)
        self.encoding = read_encoding(connection)
        connection.text_factory = RawText

    @staticmethod
    def open(folder, name):
        file = DatabaseFile(folder, name)
        return Database(file.open_snapshot(), file)

    @staticmethod
    def of_script(script):
        connection = sqlite3.connect(":memory:", isolation_level=None, check_same_thread=False)
        connection.executescript(script)
        begin_snapshot(connection)
        return Database(connection)

    def close(self):
        self.connection.close()

    def tables(self):
        return self.table_list

    def virtual_tables(self):
        return sorted(self.virtual_table_list, key=lambda table: table.name)

    def entries(self):
        found = self.connection.execute("SELECT type, name FROM sqlite_master WHERE type != 'trigger'")
        return [SchemaEntry(kind.decode(), name.decode()) for kind, name in found]

    def definition(self):
        return self.statements

    def fetch(self, query, visit):
        batch, size = [], 0
        cursor = self.connection.execute(self.prepare(query))
        try:
            for row in cursor:
                batch.append([to_value(cell, self.encoding) for cell in row])
                size += sum(len(cell) for cell in row if isinstance(cell, bytes))
                if len(batch) == BATCH_ROWS or size >= BATCH_BYTES:
                    visit(batch)
                    batch, size = [], 0
        finally:
            cursor.close()
        if self.file is not None:
            self.file.check_unchanged()
        if batch:
            visit(batch)

    def try_rows(self, number, rows):
        table = self.table_list[number]
        name = quoted(table.name)
        stored = [at for at, column in enumerate(table.columns) if not column.is_generated]
        target = f"{name} ({', '.join(quoted(table.columns[at].name) for at in stored)})"
        columns = ", ".join(exact_column(quoted(column.name), self.encoding) for column in table.columns)
        create, *indexes = self.table_statements(table.name)

        # A row is read back from a table that has no other, since its key may have been converted.
        with (
            closing(connect_scratch(self.encoding, [create, *indexes])) as together,
            closing(connect_scratch(self.encoding, [create])) as alone,
        ):
            together.execute("PRAGMA ignore_check_constraints = ON")
            trials = []
            for position, row in enumerate(rows):
                values = [row[at] for at in stored]
                try:
                    insert(together, target, [values], self.encoding)
                except sqlite3.Error as error:
                    raise Refused(number, position, str(error))
                failed_check = insert_despite_checks(alone, target, values, self.encoding)
                (cells,) = alone.execute(f"SELECT {columns} FROM {name}").fetchall()
                alone.execute(f"DELETE FROM {name}")
                trials.append(Trial([to_value(cell, self.encoding) for cell in cells], failed_check))
            return trials

    def table_statements(self, name):
        """Returns the SQL that makes a table, and then its indexes."""
        found = self.connection.execute(
            "SELECT sql FROM sqlite_master WHERE tbl_name = ? COLLATE NOCASE AND type IN ('table', 'index')"
            " AND sql NOT NULL ORDER BY type = 'index', rowid",
            [name],
        )
        return [sql.decode() for (sql,) in found]

    def prepare(self, query):
        """Stores the query's keys, and returns its SQL."""
        table = self.table_list[query.table]
        name = quoted(table.name)
        columns = [f"{name}.{quoted(column.name)}" for column in table.columns]
        select = f"SELECT {', '.join(exact_column(column, self.encoding) for column in columns)} FROM"
        keys = self.store_keys(query) if query.parts else None
        is_linked = has_key(columns, keys, query.parts) or "1"
        condition, searchable, read = "1", "1", set()
        if query.condition is not None:
            start, written = f"SELECT 1 FROM main.{name} WHERE", with_strict_names(query.condition)
            # This rejects a condition such as `0) OR (1`, which would break out of its parentheses.
            read = names_used(self.connection, f"{start} {written}\n")
            condition = searchable = f"({written}\n)"
            if ZONE_MODIFIER.search(written):
                check_zone()
            if read & RANDOM_FUNCTIONS:
                searchable = with_fair_samples(self.connection, start, written, is_linked)
        if not query.parts:
            return f"{select} main.{name} WHERE {searchable}"

        def attempt(searched, where):
            """Returns the SQL, and which of the parts in `searched` SQLite would really search by."""
            sql = f"{select_by_keys(select, name, columns, keys, query.parts, searched)} WHERE {where}"
            plan = outer_plan(self.connection, sql)
            return sql, [number for number in searched if is_searched_by(plan, table, query.parts[number].column)]

        # An index only helps with a part that isn't converted.
        searched = [
            number
            for number, part in enumerate(query.parts)
            if part.comparison.affinity == table.columns[part.column].comparison.affinity
        ]

        # A search by the whole key finds no other rows, and its index may need the condition. But if
        # that reads one of the key's columns, SQLite may search by the condition's values instead.
        if not any((table.name, table.columns[part.column].name) in read for part in query.parts):
            sql, used = attempt(searched, searchable)
            if len(used) == len(query.parts):
                return sql

        # Any other search does find some, on which the condition might be slow or fail.
        if_linked = f"CASE WHEN {is_linked} THEN {condition} END"

        # Leave out any part that SQLite doesn't search by, or it would read the same rows again for
        # each of that part's values.
        while True:
            sql, used = attempt(searched, if_linked)
            if used == searched:
                return sql
            searched = used

    def store_keys(self, query):
        """Puts the keys in a temporary table whose columns compare as the query's parts do."""
        comparisons = tuple(part.comparison for part in query.parts)
        if comparisons not in self.key_tables:
            keys = f'temp."fixture keys {len(self.key_tables)}"'
            names = [f'"key {number}"' for number in range(len(comparisons))]
            columns = [
                f"{name} {KEY_TYPES[comparison.affinity]} COLLATE {comparison.collation}"
                for name, comparison in zip(names, comparisons)
            ]
            self.connection.execute(
                f"CREATE TABLE {keys} ({', '.join(columns)}, PRIMARY KEY ({', '.join(names)})) WITHOUT ROWID"
            )
            self.key_tables[comparisons] = keys
        keys = self.key_tables[comparisons]
        self.connection.execute(f"DELETE FROM {keys}")
        insert(self.connection, keys, query.keys, self.encoding)
        return keys
