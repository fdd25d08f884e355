// Writes a fixture as a draft, reads it back, and only then gives it its name.
import io
import ./approval
import ./budget { Usage }
import ./drafts
import ./explain
import ./job { Job }
import ./problems { Problem }
import ./recheck { Fixture }
import ./references
import ./writer { Writer }

// SQLite keeps a database's recent changes in files whose names end like this.
const journal_endings = ["-journal", "-wal", "-shm"]

pub fn run(folder: Path, edit job: Job, may_replace: Bool) -> Text {
  // A draft only becomes the fixture once it has been read back and found to be whole, a true copy
  // of the plan, and within the budget.
  claim before publish(_, draft, _, _) {
    any recheck.read_back(_, checked, _) returned fixture {
      checked == draft
        and fixture.schema.has_links_for(old job.recipe.links)
        and references.is_whole(fixture.schema.links, fixture.rows)
        and (any approval.approve(_) returned approved {
          approved.selection.is_for(old job.schema, old job.rules)
            and fixture.matches(approved.selection)
        })
        and any file_size(_, measured) returned bytes {
          measured == draft
            and (old job.recipe.budget).allows(Usage { rows: fixture.row_count(), bytes })
        }
    }
  }

  // It never takes the place of the source.
  claim before publish(_, _, name, _) {
    is_same_file(_, old job.recipe.source, name) returned false
  }

  // Nothing else changes a file. The Writer only creates new ones.
  claim never uses files except [files.read, Writer, publish, drafts.discard]

  check_destination(folder, job.recipe.source, job.recipe.fixture, may_replace)
  selection = approval.approve(edit job).selection
  var report = explain.summary(job.schema, selection)
  drafts.with_draft(folder, job.contents(selection), draft => {
    fixture = recheck.read_back(folder, draft, job.recipe)
    if not fixture.is_copy_of(selection) {
      fail Problem { message: "SQLite didn't store the rows as they are in the source" }
    }

    // The plan was measured in memory, so this checks the real file.
    usage = Usage { rows: fixture.row_count(), bytes: file_size(folder, draft) }
    if not job.recipe.budget.allows(usage) {
      fail Problem { kind: :over_budget, message: "the file came out as {usage.describe()}" }
    }

    publish(folder, draft, job.recipe.fixture, may_replace)
    report.add("Wrote {job.recipe.fixture}, with {usage.describe()}.\n{fixture.verdict()}")
  })

  report
}

fn check_destination(folder: Path, source: Str, fixture: Str, may_replace: Bool) {
  if is_same_file(folder, source, fixture) {
    fail Problem { message: "the fixture can't be written over the source" }
  }

  for ending in journal_endings {
    if fixture.lower_ascii().ends_with(ending) {
      fail Problem { message: "SQLite would take {fixture} for another database's journal" }
    }

    // SQLite would apply an old journal to the new file.
    if io.exists("{folder}/{fixture}{ending}") {
      fail Problem { message: "{fixture}{ending} exists, so {fixture} may be in use" }
    }
  }

  if not may_replace and io.exists("{folder}/{fixture}") {
    fail Problem { message: "{fixture} already exists. To replace it, add --replace" }
  }
}

pub fn is_same_file(folder: Path, first: Str, second: Str) -> Bool {
  io.is_same_file("{folder}/{first}", "{folder}/{second}")
}

fn file_size(folder: Path, name: Str) -> Int { io.open("{folder}/{name}").size() }

fn publish(folder: Path, draft: Str, name: Str, may_replace: Bool) {
  if may_replace {
    io.rename("{folder}/{draft}", "{folder}/{name}")
  } else {
    io.rename_new("{folder}/{draft}", "{folder}/{name}")
  }
}
