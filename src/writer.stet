// Writes a new database with Python's sqlite3. writer.py answers the port.
import glue
import grants

// The SQL statements that make a database.
pub data Contents { setup: List<Text> }

pub port Writer {
  // Fails if the name is taken, so it can't change a database that's already there.
  create(folder: grants.Writable, name: Str, contents: Contents) fails glue.LibraryError
}
