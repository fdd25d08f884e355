"""Reads which tables a database has, with their columns and keys."""
import re
import sqlite3
from contextlib import closing

from reader.sql_text import with_plain_words
from sqlite_values import quoted
from stet import Affinity, Collation, Column, Comparison, ForeignKey, KeyPart, Table, VirtualTable

IS_NOT_INTERNAL = r"name NOT LIKE 'sqlite\_%' ESCAPE '\'"
IS_VIRTUAL = "type = 'table' AND rootpage = 0"
VIRTUAL_TABLES = f"SELECT name, sql FROM sqlite_master WHERE {IS_VIRTUAL}"
EXTERNAL_CONTENT = re.compile(r"(?is)\busing\s+fts[45]\b.*[(,]\s*content\s*=\s*\w")
WITHOUT_SIZES = re.compile(r"(?i)[(,]\s*matchinfo\s*=")


def pragma(connection, name, argument=None):
    """Returns a pragma's rows. A table in the source could hide a function such as pragma_table_list."""
    cursor = connection.execute(f"PRAGMA main.{name}" + ("" if argument is None else f"({quoted(argument)})"))
    cursor.row_factory = sqlite3.Row
    return cursor.fetchall()


def read_tables(connection, shadows):
    """Returns the ordinary tables, in order of name."""
    names = connection.execute(
        f"SELECT name FROM sqlite_master WHERE type = 'table' AND rootpage != 0 AND {IS_NOT_INTERNAL} ORDER BY name"
    ).fetchall()
    listed = {table["name"]: table for table in pragma(connection, "table_list")}
    return [
        read_table(connection, name, listed[name]["wr"], listed[name]["strict"])
        for (name,) in names
        if name not in shadows
    ]


def read_table(connection, name, is_without_rowid, is_strict):
    listed = pragma(connection, "table_xinfo", name)
    columns = [read_column(connection, name, column, is_strict) for column in listed]
    declared_key = [column["cid"] for column in listed if column["pk"]]
    indexed_key = read_indexed_key(connection, name, columns)

    if is_without_rowid:
        rowid = None
    elif declared_key and not indexed_key:
        (rowid,) = declared_key  # The only primary key with no index is a column that stands for the rowid.
    else:
        rowid = len(columns)
        columns.append(Column(rowid_name(name, columns), Comparison(Affinity.numeric, Collation.binary), False))

    primary_key = indexed_key or [KeyPart(rowid, columns[rowid].comparison)]
    identity = [part.column for part in primary_key] if is_without_rowid else [rowid]
    return Table(name, columns, primary_key, bool(declared_key), identity, rowid, read_foreign_keys(connection, name))


def read_column(connection, table, column, is_strict):
    comparison = Comparison(affinity_of(column["type"], is_strict), collation_of(connection, table, column["name"]))
    return Column(column["name"], comparison, column["hidden"] != 0)


def read_indexed_key(connection, table, columns):
    """Returns the parts of the primary key's index, if it has one. That may have its own collations."""
    return [
        KeyPart(part["cid"], Comparison(columns[part["cid"]].comparison.affinity, Collation(part["coll"].lower())))
        for index in pragma(connection, "index_list", table)
        if index["origin"] == "pk"
        for part in pragma(connection, "index_xinfo", index["name"])
        if part["key"]
    ]


def affinity_of(declared_type, is_strict):
    """Follows section 3.1 of SQLite's "Datatypes"."""
    words = declared_type.upper()
    if "INT" in words:
        return Affinity.numeric
    if any(word in words for word in ("CHAR", "CLOB", "TEXT")):
        return Affinity.text
    if "BLOB" in words or not words or (is_strict and words == "ANY"):
        return Affinity.blob
    return Affinity.numeric


def collation_of(connection, table, column):
    """No pragma gives a column's collation, so this sees which texts it takes as duplicates."""
    (distinct,) = connection.execute(
        f"SELECT count(*) FROM (SELECT {quoted(column)} FROM {quoted(table)} WHERE 0"
        " UNION VALUES ('a'), ('A'), ('b'), ('b '), ('b  '))"
    ).fetchone()
    return {5: Collation.binary, 4: Collation.nocase, 3: Collation.rtrim}[distinct]


def rowid_name(table, columns):
    taken = {column.name.lower() for column in columns}
    for name in ("rowid", "_rowid_", "oid"):
        if name not in taken:
            return name
    raise sqlite3.NotSupportedError(f"the columns of {table} hide its rowid")


def read_foreign_keys(connection, table):
    keys = {}
    for part in sorted(pragma(connection, "foreign_key_list", table), key=lambda part: (-part["id"], part["seq"])):
        key = keys.setdefault(part["id"], ForeignKey([], part["table"], []))
        key.columns.append(part["from"])
        if part["to"] is not None:
            key.parent_columns.append(part["to"])
    return list(keys.values())


def read_virtual_tables(connection):
    return [
        VirtualTable(name, EXTERNAL_CONTENT.search(with_plain_words(sql)) is not None)
        for name, sql in connection.execute(VIRTUAL_TABLES)
    ]


def read_shadow_tables(connection):
    """Returns the names of the tables in which virtual tables keep their data.

    SQLite's own list only goes by names. Beside a full-text index called docs, it has any ordinary
    table called docs_content too. So this sees which tables each virtual table really makes.
    """
    listed = {table["name"] for table in pragma(connection, "table_list") if table["type"] == "shadow"}
    made = set()
    for table, sql in connection.execute(VIRTUAL_TABLES).fetchall():
        with closing(sqlite3.connect(":memory:")) as scratch:
            try:
                scratch.execute(sql)
                made.update(name for (name,) in scratch.execute("SELECT name FROM sqlite_master"))
            except sqlite3.Error:
                # An FTS4 index that takes its columns from the table that has its content can't be made alone.
                made.update(guess_fts4_shadows(table, sql, listed))
    return listed & made


def guess_fts4_shadows(index, sql, listed):
    """Returns those of the listed tables that an FTS4 index of another table's content would make."""
    never_made = ("_content",)  # The other table has the content.
    if WITHOUT_SIZES.search(with_plain_words(sql)):
        never_made += ("_docsize",)  # With `matchinfo=fts3`, it doesn't keep the size of each document.
    named_like_its_own = [name for name in listed if name.rpartition("_")[0] == index]
    return [name for name in named_like_its_own if not name.lower().endswith(never_made)]
