// Writes a fixture as a draft, reads it back, and only then gives it its name.
import io
import ./approval
import ./budget { Usage }
import ./drafts
import ./explain
import ./job { Job }
import ./problems { Problem }
import ./recheck

// SQLite keeps a database's recent changes in files whose names end like this.
const journal_endings = ["-journal", "-wal", "-shm"]

pub fn run(folder: Path, edit job: Job, may_replace: Bool) -> Text {
  check_destination(folder, job.recipe.source, job.recipe.fixture, may_replace)
  selection = approval.approve(edit job).selection
  var report = explain.summary(job.schema, selection)
  drafts.with_draft(folder, job.contents(selection), draft => {
    fixture = recheck.read_back(folder, draft, job.recipe)
    if not fixture.is_copy_of(job.schema, selection) {
      fail Problem { message: "SQLite didn't store the rows as they are in the source" }
    }

    // The plan was measured in memory, so this checks the real file.
    usage = Usage { rows: fixture.row_count(), bytes: io.open("{folder}/{draft}").size() }
    if not job.recipe.budget.allows(usage) {
      fail Problem { kind: :over_budget, message: "the file came out as {usage.describe()}" }
    }

    publish(folder, draft, job.recipe.fixture, may_replace)
    report.add("Wrote {job.recipe.fixture}, with {usage.describe()}.\n{fixture.verdict()}")
  })

  report
}

fn check_destination(folder: Path, source: Str, fixture: Str, may_replace: Bool) {
  if io.is_same_file("{folder}/{source}", "{folder}/{fixture}") {
    fail Problem { message: "the fixture can't be written over the source" }
  }

  for ending in journal_endings {
    if fixture.lower_ascii().ends_with(ending) {
      fail Problem { message: "SQLite would take {fixture} for another database's journal" }
    }

    // SQLite would apply an old journal to the new file.
    if io.exists("{folder}/{fixture}{ending}") {
      fail Problem { message: "{fixture}{ending} exists, so {fixture} may be in use" }
    }
  }

  if not may_replace and io.exists("{folder}/{fixture}") {
    fail Problem { message: "{fixture} already exists. To replace it, add --replace" }
  }
}

fn publish(folder: Path, draft: Str, name: Str, may_replace: Bool) {
  if may_replace {
    io.rename("{folder}/{draft}", "{folder}/{name}")
  } else {
    io.rename_new("{folder}/{draft}", "{folder}/{name}")
  }
}
