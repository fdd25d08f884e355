// Stand-ins for tests on a simulated disk, which Python can't write to.
import glue
import grants
import io
import system { FakeDisk }
import ./writer { Contents, Writer }

// Writes `size` bytes in the folder data/, and doesn't sync them, just as the real one doesn't.
pub data FakeWriter { size: Size = 5, has_room: Bool = true }

pub FakeWriter is Writer {
  fn create(self, _folder: grants.Writable, name: Str, _contents: Contents, _mode: Int?) {
    {
      io.create_new("data/{name}", replacing: none).add("x".repeat(@size))
    } catch e {
      fail glue.LibraryError { message: "{e}" }
    }

    if not @has_room { fail glue.LibraryError { message: "the disk is full" } }
  }

  forward measure
}

pub fn disk_with_source() -> FakeDisk {
  var disk = FakeDisk.new()
  disk.files["data/shop.db"] = copy "source".bytes
  disk
}
