"""Opens a database's file without changing it, whatever state its journal or its log is in.

The offsets are those of SQLite's "Database File Format" and "WAL-mode File Format".
"""
import os
import sqlite3
import struct
from pathlib import Path

from stet import CutShort, Unfinished

MAGIC = b"SQLite format 3\0"
HEADER_BYTES = 100
LOCK_OFFSET = 1 << 30  # The page that starts here is never written.
BLOCK_BYTES = 4096  # While a larger page is being written, the file may grow by this much at a time.
LOG_HEADER = struct.Struct("16x 8s 8x")  # salt
FRAME_HEADER = struct.Struct(">I I 8s 8x")  # page number, page count if it ends a commit, salt
INDEX_HEADER = struct.Struct("=16x I 12x 8s 56x I")  # frames in the log, salt, frames checkpointed


def read_start(path, size):
    try:
        with open(path, "rb") as file:
            return file.read(size)
    except FileNotFoundError:
        return b""


def stamp(path):
    """Returns something that changes when the file is written to, or None if it's missing or empty."""
    try:
        status = os.stat(path)
    except FileNotFoundError:
        return None
    return (status.st_size, status.st_mtime_ns) if status.st_size else None


def connect_read_only(path, options=""):
    uri = f"{Path(path).as_uri()}?mode=ro{options}"
    return sqlite3.connect(uri, uri=True, isolation_level=None, check_same_thread=False)


def begin_snapshot(connection):
    """From its next read, the connection sees one state of the database. It needs no temporary file."""
    connection.execute("PRAGMA temp_store = MEMORY")
    connection.execute("BEGIN")


class DatabaseFile:
    def __init__(self, folder, name):
        self.folder = os.path.realpath(folder)
        self.path = os.path.realpath(os.path.join(folder, name))
        self.journal_path = f"{self.path}-journal"
        self.log_path = f"{self.path}-wal"
        self.index_path = f"{self.path}-shm"
        self.stamps = {}  # This only has files that are read without locks.

        # These are read before connecting, since closing the database or its index would drop SQLite's locks.
        self.header = read_start(self.path, HEADER_BYTES)
        self.index_header = read_start(self.index_path, INDEX_HEADER.size).ljust(INDEX_HEADER.size, b"\0")

    def open_snapshot(self):
        """Returns a connection to the whole database, or raises Unfinished or CutShort."""
        try:
            connection = self.connect_without_locks() if self.is_wal_without_index() else connect_read_only(self.path)
            begin_snapshot(connection)
            is_cut_short = self.is_cut_short(connection)
        except sqlite3.OperationalError as error:
            if getattr(error, "sqlite_errorcode", None) != sqlite3.SQLITE_READONLY_ROLLBACK:
                raise
            journal = os.path.relpath(self.journal_path, self.folder)
            raise Unfinished(os.fsencode(journal).decode(errors="replace"))

        if is_cut_short:
            self.check_unchanged()
            raise CutShort()
        return connection

    def is_wal_without_index(self):
        is_wal = self.header[18:20] == b"\2\2"
        return is_wal and not (os.path.exists(self.log_path) and os.path.exists(self.index_path))

    def connect_without_locks(self):
        """For its locks SQLite would have to create the log's index, which this process isn't allowed to.

        With no index, nobody has the database open. `check_unchanged` fails if it's written to later.
        """
        self.stamps = {path: stamp(path) for path in (self.path, self.log_path)}
        is_alone = self.stamps[self.log_path] is None and not self.has_live_journal()  # `immutable` would ignore both.
        connection = connect_read_only(self.path, "&immutable=1" if is_alone else "&vfs=unix-none")
        connection.execute("PRAGMA locking_mode = EXCLUSIVE")  # This keeps the index in memory.
        return connection

    def has_live_journal(self):
        """SQLite ignores a rollback journal that's empty, or whose header has been zeroed."""
        return stamp(self.journal_path) is not None and any(read_start(self.journal_path, 1))

    def check_unchanged(self):
        if any(stamp(path) != before for path, before in self.stamps.items()):
            raise sqlite3.OperationalError("the database changed while it was being read, so try again")

    def is_cut_short(self, connection):
        """SQLite may just read the missing bytes as zeros.

        The connection has to be in a transaction, so that no writer can take away its pages.
        """
        try:
            (page_count,) = connection.execute("PRAGMA page_count").fetchone()
            (page_size,) = connection.execute("PRAGMA page_size").fetchone()
        except sqlite3.DatabaseError as error:
            if error.sqlite_errorcode not in (sqlite3.SQLITE_CORRUPT, sqlite3.SQLITE_NOTADB):
                raise
            page_count = int.from_bytes(self.header[28:32], "big")
            page_size = 65536 if self.header[16:18] == b"\0\1" else int.from_bytes(self.header[16:18], "big")

        if not self.header or not MAGIC.startswith(self.header[: len(MAGIC)]):
            return False
        size = os.path.getsize(self.path)
        if size < HEADER_BYTES:
            return True
        if size >= page_count * page_size:
            return False
        if size % min(page_size, BLOCK_BYTES) != 0:
            return True

        # In WAL mode, a new page is only in the log until a checkpoint has copied it.
        elsewhere = self.logged_pages(page_size) | {LOCK_OFFSET // page_size + 1}
        return any(page not in elsewhere for page in range(size // page_size + 1, page_count + 1))

    def logged_pages(self, page_size):
        """Returns the pages that are committed to the log, and that no checkpoint has finished copying."""
        try:
            log = open(self.log_path, "rb", buffering=0)
        except FileNotFoundError:
            return set()

        with log:
            (salt,) = LOG_HEADER.unpack(log.read(LOG_HEADER.size).ljust(LOG_HEADER.size, b"\0"))
            indexed, index_salt, copied = INDEX_HEADER.unpack(self.index_header)
            first = min(copied, indexed) if index_salt == salt else 0
            frame_bytes = FRAME_HEADER.size + page_size
            committed, pending = set(), []
            for frame in range(first, (os.fstat(log.fileno()).st_size - LOG_HEADER.size) // frame_bytes):
                log.seek(LOG_HEADER.size + frame * frame_bytes)
                header = log.read(FRAME_HEADER.size).ljust(FRAME_HEADER.size, b"\0")
                page, ends_commit, frame_salt = FRAME_HEADER.unpack(header)
                if frame_salt != salt:
                    break  # The rest is from before the log started again.
                pending.append(page)
                if ends_commit:
                    committed.update(pending)
                    pending = []
            return committed
