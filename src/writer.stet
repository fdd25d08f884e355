// Writes a new database with Python's sqlite3. writer.py answers the port.
import glue
import grants
import ./database { Definition, Refused }
import ./values { Row }

pub data Insertion { table: Text, columns: List<Text>, rows: List<Row> }

// `reasons` is for one more table, of two text columns, which is made after everything else.
pub data Contents {
  definition: Definition,
  insertions: List<Insertion> = [],
  reasons: Insertion? = none,
}

pub port Writer {
  // Fails if the name is taken, so it can't change a database that's already there. The file
  // has `mode` from the start, less what the umask takes from group and others. With no mode, it's
  // like any new file.
  create(folder: grants.Writable, name: Str, contents: Contents, mode: Int?) fails glue.LibraryError

  // Makes the database in memory, and returns the size that its file would have. A row that's
  // refused is `insertions[table].rows[row]`.
  measure(contents: Contents) readonly -> Size fails Refused | glue.LibraryError
}
