"""Tells database.py whether a file is cut short. SQLite may just read the missing bytes as zeros.

The offsets are those of SQLite's "Database File Format" and "WAL-mode File Format".
"""
import os
import sqlite3
import struct

MAGIC = b"SQLite format 3\0"
HEADER_BYTES = 100
LOCK_OFFSET = 1 << 30  # The page that starts here is never written.
BLOCK_BYTES = 4096  # While a larger page is being written, the file may grow by this much at a time.
LOG_HEADER = struct.Struct("16x 8s 8x")  # salt
FRAME_HEADER = struct.Struct(">I I 8s 8x")  # page number, page count if it ends a commit, salt
INDEX_HEADER = struct.Struct("=16x I 12x 8s 56x I")  # frames in the log, salt, frames checkpointed


def read_start(path, size):
    try:
        with open(path, "rb") as file:
            return file.read(size)
    except FileNotFoundError:
        return b""


class DatabaseFile:
    """Make this before connecting, since closing the database or its index would drop SQLite's locks."""

    def __init__(self, path):
        self.path = path
        self.header = read_start(path, HEADER_BYTES)
        self.index_header = read_start(f"{path}-shm", INDEX_HEADER.size).ljust(INDEX_HEADER.size, b"\0")

    def is_cut_short(self, connection):
        """The connection has to be in a transaction, so that no writer can take away its pages."""
        try:
            (page_count,) = connection.execute("PRAGMA page_count").fetchone()
            (page_size,) = connection.execute("PRAGMA page_size").fetchone()
        except sqlite3.DatabaseError as error:
            if error.sqlite_errorcode not in (sqlite3.SQLITE_CORRUPT, sqlite3.SQLITE_NOTADB):
                raise
            page_count = int.from_bytes(self.header[28:32], "big")
            page_size = 65536 if self.header[16:18] == b"\0\1" else int.from_bytes(self.header[16:18], "big")

        if not self.header or not MAGIC.startswith(self.header[: len(MAGIC)]):
            return False
        size = os.path.getsize(self.path)
        if size < HEADER_BYTES:
            return True
        if size >= page_count * page_size:
            return False
        if size % min(page_size, BLOCK_BYTES) != 0:
            return True

        # In WAL mode, a new page is only in the log until a checkpoint has copied it.
        elsewhere = self.logged_pages(page_size) | {LOCK_OFFSET // page_size + 1}
        return any(page not in elsewhere for page in range(size // page_size + 1, page_count + 1))

    def logged_pages(self, page_size):
        """Returns the pages that are committed to the log, and that no checkpoint has finished copying."""
        try:
            log = open(f"{self.path}-wal", "rb", buffering=0)
        except FileNotFoundError:
            return set()

        with log:
            (salt,) = LOG_HEADER.unpack(log.read(LOG_HEADER.size).ljust(LOG_HEADER.size, b"\0"))
            indexed, index_salt, copied = INDEX_HEADER.unpack(self.index_header)
            first = min(copied, indexed) if index_salt == salt else 0
            frame_bytes = FRAME_HEADER.size + page_size
            committed, pending = set(), []
            for frame in range(first, (os.fstat(log.fileno()).st_size - LOG_HEADER.size) // frame_bytes):
                log.seek(LOG_HEADER.size + frame * frame_bytes)
                header = log.read(FRAME_HEADER.size).ljust(FRAME_HEADER.size, b"\0")
                page, ends_commit, frame_salt = FRAME_HEADER.unpack(header)
                if frame_salt != salt:
                    break  # The rest is from before the log started again.
                pending.append(page)
                if ends_commit:
                    committed.update(pending)
                    pending = []
            return committed
