// Reads a database with Python's sqlite3. database.py answers the port. Its sandbox can only read,
// so nothing here can change the source.
import glue
import grants
import io
import ./problems { Problem }
import ./values { Comparison, Row }

pub data Column { name: Text, comparison: Comparison, is_generated: Bool }

// One column of a key, by its position, and how it's compared there.
pub data KeyPart { column: Size, comparison: Comparison }

// `parent_columns` is empty if it refers to the parent's primary key.
pub data ForeignKey { columns: List<Text>, parent: Text, parent_columns: List<Text> }

pub data Table {
  name: Text,
  columns: List<Column>,  // This ends with the rowid, if there's one that no column stands for.
  primary_key: List<KeyPart>,  // This is the rowid, if the table declares none.
  declares_primary_key: Bool,
  // The columns that tell rows apart. A primary key may not, if it has NULLs.
  identity: List<Size>,
  rowid: Size?,  // The column that has the rowid, unless the table is WITHOUT ROWID.
  foreign_keys: List<ForeignKey>,
}

// Its rows are never read or copied. But if it's a full-text index of another table's content, it's
// rebuilt from the fixture's rows.
pub data VirtualTable { name: Text, is_rebuilt: Bool }

// A table of any sort, a view or an index, which `kind` says. No two of these can share a name.
pub data SchemaEntry { kind: Text, name: Text }

// Asks for the rows whose `parts` match one of the `keys`, or all rows if there are no parts, and
// that meet the SQL `condition`. The keys have to be distinct.
pub data Query {
  table: Size,
  parts: List<KeyPart> = [],
  keys: List<Row> = [],
  condition: Text? = none,
}

// The SQL that makes a database like this one. `setup` runs before the rows go in, and `finish`
// afterward, so that no trigger fires on them.
pub data Definition { setup: List<Text>, finish: List<Text> = [] }

// A row as its table would store it. If it fails a CHECK, `failed_check` has SQLite's message.
pub data Trial { row: Row, failed_check: Text? }

// SQLite won't store a row, whatever is done about CHECKs. Its message usually has the column.
pub data Refused { table: Size, row: Size, message: Text }

// An open database, which shows one snapshot for as long as it's open.
pub foreign type Database

// A crash left a rollback journal, which only a writer can apply. Its path starts at the folder.
pub data Unfinished { journal: Text }

// The file ends before the database does.
pub data CutShort {}

pub port Reader {
  Database.open(folder: grants.Readable, name: Str) -> Database
    fails Unfinished | CutShort | glue.LibraryError

  // Makes a database in memory from SQL, for tests.
  Database.of_script(script: Str) -> Database fails glue.LibraryError

  // Each of these lists is in order of name, and no table is in both.
  Database.tables(self) readonly -> List<Table>
  Database.virtual_tables(self) readonly -> List<VirtualTable>

  Database.entries(self) readonly -> List<SchemaEntry>
  Database.definition(self) readonly -> Definition

  // Passes the rows on a few at a time, so that the caller can stop before there are too many.
  Database.fetch(edit self, query: Query, visit: fn(List<Row>) fails glue.Stopped)
    fails glue.LibraryError

  // Stores the rows in an empty copy of one table and its indexes, which is only in memory. It
  // ignores what they have in generated columns, and works those out again.
  Database.try_rows(self, table: Size, rows: List<Row>) readonly -> List<Trial>
    fails Refused | glue.LibraryError
}

pub fn open(folder: Path, name: Str) -> Database {
  claim before Database.open(_, opened) { opened == name }

  // SQLite's own message doesn't say why it can't open a file.
  _ = io.open("{folder}/{name}")
  Database.open(grants.readable(folder), name) catch e {
    reason = match e {
      glue.LibraryError(error) => error.message
      Unfinished(write) => "a write was left unfinished, and {write.journal} is needed to undo it."
        + " Opening the database once with write access recovers it, as soon as any query reads it"
      CutShort(_) => "the file is cut short, as an interrupted copy would be"
    }

    fail Problem { message: "can't read {name}: {reason}" }
  }
}

pub fn Database.all_rows(edit self, table: Size) -> List<Row> {
  var rows = List<Row>()
  @fetch(Query { table }, batch => rows.extend(batch))
  rows
}
