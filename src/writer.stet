// Writes a new database with Python's sqlite3. writer.py answers the port.
import glue
import grants
import ./database { Definition }
import ./values { Row }

pub data Insertion { table: Text, columns: List<Text>, rows: List<Row> }
pub data Contents { definition: Definition, insertions: List<Insertion> = [] }

// A row breaks a constraint. It's `insertions[table].rows[row]`, and SQLite's message has the
// column.
pub data Refused { table: Size, row: Size, message: Text }

pub port Writer {
  // Fails if the name is taken, so it can't change a database that's already there. The file
  // has `mode` from the start, less what the umask takes from group and others. With no mode, it's
  // like any new file.
  create(folder: grants.Writable, name: Str, contents: Contents, mode: Int?) fails glue.LibraryError

  // Makes the database in memory, and returns the size that its file would have.
  measure(contents: Contents) readonly -> Size fails Refused | glue.LibraryError
}
