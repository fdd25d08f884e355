"""Converts between Stet's values and sqlite3's, for database.py and writer.py."""
import struct

from stet import Value


class RawText(bytes):
    """Text that may not be UTF-8. Its type tells it from a blob."""


def quoted(name):
    return '"' + name.replace('"', '""') + '"'


def to_value(cell):
    if cell is None:
        return Value.null
    if type(cell) is int:
        return Value.integer(cell)
    if type(cell) is float:
        return Value.real(int.from_bytes(struct.pack(">d", cell), "big"))
    return Value.text(bytes(cell)) if type(cell) is RawText else Value.blob(cell)


def to_parameter(value):
    """Returns the SQL that stands for a value, and what to bind to it."""
    match value:
        case Value.integer(content) | Value.blob(content):
            return "?", content
        case Value.real(bits):
            return "?", struct.unpack(">d", bits.to_bytes(8, "big"))[0]
        case Value.text(content):
            try:
                return "?", content.decode()
            except UnicodeDecodeError:
                return "CAST(? AS TEXT)", content
    return "?", None


def insert(connection, target, rows):
    for row in rows:
        marks, parameters = zip(*map(to_parameter, row))
        connection.execute(f"INSERT INTO {target} VALUES ({', '.join(marks)})", parameters)
