// A database is written under a temporary name, and only gets its real one when it's finished.
import codec
import grants
import io
import ./folders { path_in }
import ./problems { Problem }
import ./writer { Contents, Writer }

// This run found the name free, so it isn't the source's, and then tried to write a draft there.
pub spec fn is_own(folder: Path, path: Path) -> Bool {
  io.exists(path) returned false
    and ((any Writer.create(_, name, _, _) returned _ { path == path_in(folder, name) })
      or any Writer.create(_, name, _, _) failed { path == path_in(folder, name) })
}

// Writes a draft and passes its name to `finish`, which renames it. If either fails, it's removed.
pub fn with_draft<E>(folder: Path, contents: Contents, mode: Int?, finish: fn(Str) fails E) {
  name = "draft-{codec.hex(Random.bytes(8))}.tmp"

  // A failure removes the file that has this name, so it mustn't be somebody else's.
  if io.exists(path_in(folder, name)) { fail io.error(path_in(folder, name), :exists) }
  {
    write(folder, name, contents, mode)
    finish(name)
  } catch failure {
    discard(folder, name)
    fail failure
  }
}

fn write(folder: Path, name: Str, contents: Contents, mode: Int?) {
  Writer.create(grants.writable(folder), name, contents, mode) catch e {
    fail Problem { message: "couldn't write the database: {e.message}" }
  }
}

fn discard(folder: Path, name: Str) {
  io.remove(path_in(folder, name)) catch e { Log.line("couldn't remove a draft: {e}") }
}
