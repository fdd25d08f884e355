import clock { FakeRandom }
import ./database { Definition }
import ./fakes { FakeWriter, disk_with_source }

with Fs, Disk, FileInfo, FileControl = disk_with_source(), Writer = FakeWriter {}

const empty = Contents { definition: Definition { setup: [] } }

test "a draft is removed if it can't be finished" {
  expect with_draft("data", empty, none, _ => fail Problem { message: "no" }) fails Problem {
    message: "no",
    ..,
  }

  expect io.list_names("data") == ["shop.db"]
}

test "a draft is removed if it's only partly written" with Writer = FakeWriter { has_room: false } {
  expect with_draft("data", empty, none, _ => panic("it wasn't written")) fails Problem { .. }
  expect io.list_names("data") == ["shop.db"]
}

test "a file that already has the draft's name is left alone" {
  // The same seed gives the same name.
  var taken = ""
  with Random = FakeRandom.new() { with_draft("data", empty, none, name => taken.add(name)) }
  io.rename("data/shop.db", "data/{taken}")
  with Random = FakeRandom.new() {
    expect with_draft("data", empty, none, _ => {}) fails io.Error { reason: :exists, .. }
  }

  expect io.read_text("data/{taken}") == "source"
}
