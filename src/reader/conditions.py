"""Checks the `where` of a recipe's line, and puts it in the forms that a query can use."""
import os
import re
import sqlite3

from reader.sql_text import QUOTES_AND_COMMENTS, with_strict_names
from sqlite_values import quoted

AND_OR = re.compile(rf"{QUOTES_AND_COMMENTS.pattern}|(?i:\b(and)\b|(or)\b)")  # SQLite allows 0x1OR 2.
ENDS_IN_PARENTHESES = re.compile(r"[^()]*\((?P<inside>.*)\)\s*(--.*)?")
ZONE_MODIFIER = re.compile(r"(?i)'(localtime|utc)'")
RANDOM_FUNCTIONS = {(None, "random"), (None, "randomblob")}


class Condition:
    """A `where` that compiles. A query takes it in the form `for_indexes` or `for_linked_rows`.

    For those, `is_linked` is the SQL that says whether a row has one of the query's keys.
    """

    def __init__(self, sql, terms, names):
        self.sql = sql
        self.terms = terms  # The pieces that AND joins, each with whether it draws a sample for each row.
        self.names = names  # What `names_used` finds in it.

    def reads(self, table, column):
        return (table, column) in self.names

    def for_indexes(self, is_linked):
        """SQLite may search an index by this form, and may try it on rows that aren't linked.

        A sample is kept from both, or it might be drawn once for all the rows that a search finds, or
        twice for one row.
        """
        return " AND ".join(only_if(is_linked, sql) if is_sample else sql for sql, is_sample in self.terms)

    def for_linked_rows(self, is_linked):
        """SQLite only tries this form on the rows that are linked, and can't search by it."""
        return only_if(is_linked, self.sql)


EVERY_ROW = Condition("1", [("1", False)], set())


def only_if(guard, sql):
    return f"CASE WHEN {guard} THEN {sql} END"


def enclosed(sql):
    return f"({sql}\n)"  # The SQL may end in a comment.


def read_condition(connection, table, text):
    """`text` is what follows `where`, or None if the line has none."""
    if text is None:
        return EVERY_ROW
    start, sql = f"SELECT 1 FROM main.{quoted(table)} WHERE", with_strict_names(text)

    # This also rejects a condition such as `0) OR (1`, which would break out of its parentheses.
    names = names_used(connection, f"{start} {sql}\n")
    if ZONE_MODIFIER.search(sql):
        check_zone()

    if names & RANDOM_FUNCTIONS:
        pieces = and_terms(connection, start, sql)
        terms = [(enclosed(piece), draws_for_each_row(connection, start, piece)) for piece in pieces]
    else:
        terms = [(enclosed(sql), False)]
    return Condition(enclosed(sql), terms, names)


def check_zone():
    """If the sandbox hides the file that TZ names, SQLite goes by UTC and says nothing."""
    path = os.environ.get("TZ", "").removeprefix(":")
    if os.path.isabs(path) and os.path.isfile(path):
        try:
            open(path, "rb").close()
        except OSError:
            raise sqlite3.OperationalError(f"TZ names {path}, which can't be read here. Set it to a zone's name")


def and_terms(connection, start, condition):
    """Splits a condition at its outermost ANDs. What comes before any other doesn't compile after `start`."""
    terms, at = [], 0
    for match in AND_OR.finditer(condition):
        is_and, is_or = match.groups()
        if (is_and or is_or) and compiles(connection, f"{start} {condition[at:match.start()]}"):
            if is_or:
                return [condition]
            terms.append(condition[at : match.start()])
            at = match.end()
    return [*terms, condition[at:]]


def draws_for_each_row(connection, start, term):
    """A term that calls random() does, unless it's like `id IN (SELECT … ORDER BY random())`.

    A call needs parentheses. So if a term has none but a final pair and those within it, every call is
    in that pair. If what's there compiles alone, it's a query that doesn't mention the row, and SQLite
    only runs it once. Any other term is taken to draw for each row, which at worst costs it an index.
    """
    if not names_used(connection, f"{start} {term}") & RANDOM_FUNCTIONS:
        return False
    ending = ENDS_IN_PARENTHESES.fullmatch(term)
    return not (ending and compiles(connection, ending["inside"]))


def names_used(connection, sql):
    """Compiles a query without running it. Returns each (table, column) and (None, function) that it uses."""
    used = set()

    def note(action, table, name, *_):
        if action in (sqlite3.SQLITE_READ, sqlite3.SQLITE_FUNCTION):
            used.add((table, name))
        return sqlite3.SQLITE_OK

    connection.set_authorizer(note)
    try:
        connection.execute(f"EXPLAIN {sql}").close()
    finally:
        connection.set_authorizer(None)
    return used


def compiles(connection, sql):
    try:
        names_used(connection, sql)
    except sqlite3.Error:
        return False
    return True
