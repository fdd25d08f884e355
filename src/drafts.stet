// A database is written under a temporary name, and only gets its real one when it's finished.
import codec
import grants
import io
import ./problems { Problem }
import ./writer { Contents, Writer }

// Writes a draft and passes its name to `finish`, which renames it. If either fails, it's removed.
pub fn with_draft<E>(folder: Path, contents: Contents, finish: fn(Str) fails E) {
  name = "draft-{codec.hex(Random.bytes(8))}.tmp"
  {
    write(folder, name, contents)
    finish(name)
  } catch failure {
    discard(folder, name)
    fail failure
  }
}

fn write(folder: Path, name: Str, contents: Contents) {
  Writer.create(grants.writable(folder), name, contents) catch e {
    fail Problem { message: "couldn't write the database: {e.message}" }
  }
}

fn discard(folder: Path, name: Str) {
  io.remove("{folder}/{name}") catch e { Log.line("couldn't remove a draft: {e}") }
}
