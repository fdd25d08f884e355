import clock { FakeRandom }
import glue
import system { FakeDisk }
import ./database { Definition }

type FakeWriter { has_room: Bool = true }

FakeWriter is Writer {
  fn create(self, _folder: grants.Writable, name: Str, _contents: Contents) {
    if Fs.files.has("data/{name}") { fail glue.LibraryError { message: "the name is taken" } }
    Fs.files["data/{name}"] = copy "draft".bytes
    if not @has_room { fail glue.LibraryError { message: "the disk is full" } }
  }

  forward measure
}

fn disk_with_source() -> FakeDisk {
  var disk = FakeDisk.new()
  disk.files["data/shop.db"] = copy "source".bytes
  disk
}

with Fs, Disk, FileInfo, FileControl = disk_with_source(), Writer = FakeWriter {}

const empty = Contents { definition: Definition { setup: [] } }

test "a draft is removed if it can't be finished" {
  expect with_draft("data", empty, _ => fail Problem { message: "no" }) fails Problem {
    message: "no",
    ..,
  }

  expect io.list_names("data") == ["shop.db"]
}

test "a draft is removed if it's only partly written" with Writer = FakeWriter { has_room: false } {
  expect with_draft("data", empty, _ => panic("it wasn't written")) fails Problem { .. }
  expect io.list_names("data") == ["shop.db"]
}

test "a file that already has the draft's name is left alone" {
  // The same seed gives the same name.
  var taken = ""
  with Random = FakeRandom.new() { with_draft("data", empty, name => taken.add(name)) }
  io.rename("data/shop.db", "data/{taken}")
  with Random = FakeRandom.new() {
    expect with_draft("data", empty, _ => {}) fails io.Error { reason: :exists, .. }
  }

  expect io.read_text("data/{taken}") == "source"
}
