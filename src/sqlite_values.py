"""Converts between Stet's values and sqlite3's, for the reader and the writer."""
import struct

from stet import Value


class RawText(bytes):
    """Text that may not be UTF-8. Its type tells it from a blob."""


def quoted(name):
    return '"' + name.replace('"', '""') + '"'


def exact_column(column, encoding):
    """Returns the SQL that reads a column for `to_value`.

    SQLite alters broken UTF-16 as it converts it, such as half of an emoji, so that's read as hex.
    """
    if encoding == "UTF-8":
        return column
    return f"iif(typeof({column}) = 'text', hex(CAST({column} AS BLOB)), {column})"


def to_value(cell, encoding):
    if cell is None:
        return Value.null
    if type(cell) is int:
        return Value.integer(cell)
    if type(cell) is float:
        return Value.real(int.from_bytes(struct.pack(">d", cell), "big"))
    if type(cell) is not RawText:
        return Value.blob(cell)
    if encoding == "UTF-8":
        return Value.text(bytes(cell))
    return Value.text(recoded(bytes.fromhex(cell.decode()), encoding, "UTF-8"))


def recoded(text, before, after):
    return text.decode(before, "surrogatepass").encode(after, "surrogatepass")


def to_parameter(value, encoding):
    """Returns the SQL that stands for a value, and what to bind to it."""
    match value:
        case Value.integer(content) | Value.blob(content):
            return "?", content
        case Value.real(bits):
            return "?", struct.unpack(">d", bits.to_bytes(8, "big"))[0]
        case Value.text(content) if encoding != "UTF-8":
            # Without the ||, SQLite would take the bytes for UTF-8.
            return "CAST(? || x'' AS TEXT)", recoded(content, "UTF-8", encoding)
        case Value.text(content):
            try:
                return "?", content.decode()
            except UnicodeDecodeError:
                return "CAST(? AS TEXT)", content
    return "?", None


def read_encoding(connection):
    return connection.execute("PRAGMA encoding").fetchone()[0]


def insert(connection, target, rows, encoding):
    for row in rows:
        marks, parameters = zip(*(to_parameter(value, encoding) for value in row))
        # With its own ON CONFLICT clause, a table could skip or alter a row and say nothing.
        connection.execute(f"INSERT OR ABORT INTO {target} VALUES ({', '.join(marks)})", parameters)
