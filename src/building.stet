// Writes a fixture as a draft, reads it back, and only then gives it its name.
import file_details
import io
import ./approval { Approved }
import ./budget { Budget, Usage }
import ./drafts
import ./explain
import ./folders { path_in }
import ./job { Job, are_masked, has_reasons }
import ./masked_rows { Masked }
import ./mismatch
import ./problems { Problem }
import ./reasons
import ./recheck { Fixture }
import ./references
import ./writer { Contents, Writer }

// SQLite keeps a database's recent changes in files whose names end like this.
const journal_endings = ["-journal", "-wal", "-shm"]

pub fn run(folder: Path, edit job: Job, may_replace: Bool) -> Text {
  // It only renames a draft of its own that has passed every check. It only gives it the recipe's
  // name for the fixture, which isn't the source's, and only replaces a file if it's asked to.
  claim before io.rename_new(from, to, _) { may_rename(folder, old job, from, to) }
  claim before io.rename(from, to, _) { may_rename(folder, old job, from, to) and may_replace }
  claim before io.remove(path, _) { drafts.is_own(folder, path) }

  // It asks for a draft that gives group and others nothing that the source's file doesn't.
  claim before Writer.create(_, _, _, asked) {
    asked is some(mode) and is_as_private(mode, path_in(folder, (old job).recipe.source))
  }

  // No masked column's real value is passed to the code that writes the draft.
  claim before Writer.create(_, _, contents, _) {
    any approval.approve(_) returned approved {
      approved.masked.masks == (old job).masks
        and are_masked(contents, approved.masked)
        and has_reasons(contents, (old job).recipe, approved.selection, approved.masked)
    }
  }

  // It only succeeds if the fixture has been given its name.
  claim if succeeds { io.rename returned _ or io.rename_new returned _ }

  // Nothing else changes a file. The Writer only creates new ones.
  claim never uses files except [files.read, Writer, io.rename, io.rename_new, io.remove]

  check_destination(folder, job.recipe.source, job.recipe.fixture, may_replace)
  mode = fixture_mode(path_in(folder, job.recipe.source))
  Approved { selection, masked, .. } = approval.approve(edit job)
  var report = explain.report(selection, masked)
  contents = job.contents(selection, masked)
  drafts.with_draft(folder, contents, mode, draft => {
    fixture = recheck.read_back(folder, draft, job.recipe)
    check_copy(fixture, masked, contents)
    usage = check_size(path_in(folder, draft), fixture, job.recipe.budget)
    publish(folder, draft, job.recipe.fixture, may_replace)
    report.add("Wrote {job.recipe.fixture}, with {usage.describe()}.\n{fixture.verdict()}")
  })

  report
}

spec fn may_rename(folder: Path, job: Job, from: Path, to: Path) -> Bool {
  drafts.is_own(folder, from)
    and has_passed(job, from)
    and to == path_in(folder, job.recipe.fixture)
    and io.is_same_file(path_in(folder, job.recipe.source), to) returned false
}

// The file has been read back and found to be whole, a true copy of the masked plan with any
// reasons that were asked for, and within the budget.
spec fn has_passed(job: Job, path: Path) -> Bool {
  any recheck.read_back(read_in, name, _) returned fixture {
    path == path_in(read_in, name)
      and fixture.schema.has_links_for(job.recipe.links)
      and references.is_whole(fixture.schema.links, fixture.rows)
      and (any approval.approve(_) returned approved {
        approved.selection.is_for(job.schema, job.rules)
          and approved.masked.is_for(approved.selection, job.masks)
          and approved.masked.keeps_references()
          and fixture.matches(approved.masked)
          and (fixture.reasons is none) == (job.recipe.reasons is none)
          and if fixture.reasons is some(rows) {
            reasons.are_for(rows, approved.selection, approved.masked)
          }
      })
      and any file_size(measured) returned bytes {
        measured == path and job.recipe.budget.allows(Usage { rows: fixture.row_count(), bytes })
      }
  }
}

spec fn is_as_private(mode: Int, source: Path) -> Bool {
  any file_details.metadata(path, follows) returned found {
    path == source and follows and found is some(file) and (mode & 0o077 & ~file.mode) == 0
  }
}

// The owner may read and write. Group and others may do whichever of those they can to the source.
fn fixture_mode(source: Path) -> Int {
  file = file_details.metadata(source, follow: true) else fail io.error(source, :missing)
  0o600 | (file.mode & 0o066)
}

fn check_destination(folder: Path, source: Str, fixture: Str, may_replace: Bool) {
  if is_same_file(folder, source, fixture) {
    fail Problem { message: "the fixture can't be written over the source" }
  }

  for ending in journal_endings {
    if fixture.lower_ascii().ends_with(ending) {
      fail Problem { message: "SQLite would take {fixture} for another database's journal" }
    }

    // SQLite would apply an old journal to the new file.
    if io.exists("{folder}/{fixture}{ending}") {
      fail Problem { message: "{fixture}{ending} exists, so {fixture} may be in use" }
    }
  }

  if not may_replace and io.exists(path_in(folder, fixture)) {
    fail Problem { message: "{fixture} already exists. To replace it, add --replace" }
  }
}

pub fn is_same_file(folder: Path, first: Str, second: Str) -> Bool {
  io.is_same_file(path_in(folder, first), path_in(folder, second))
}

// Fails unless the draft has just the rows and the reasons that it was meant to.
fn check_copy(draft: Fixture, masked: Masked, contents: Contents) {
  if not draft.is_copy_of(masked) {
    detail = mismatch.changed_value(draft, masked).map(value => ": {value}") else ""
    fail Problem { message: "SQLite didn't store the rows as they are in the source{detail}" }
  }

  if draft.reasons != contents.reasons?.rows {
    fail Problem { message: "SQLite didn't store the reasons as they were given" }
  }
}

// The plan was measured in memory, so this checks the real file. Returns its size.
fn check_size(path: Path, draft: Fixture, budget: Budget) -> Usage {
  usage = Usage { rows: draft.row_count(), bytes: file_size(path) }
  if not budget.allows(usage) {
    fail Problem { kind: :over_budget, message: "the file came out as {usage.describe()}" }
  }

  usage
}

fn file_size(path: Path) -> Int {
  claim before io.open(opened) { opened == path }
  claim if succeeds { io.File.size returned result }

  io.open(path).size()
}

fn publish(folder: Path, draft: Str, name: Str, may_replace: Bool) {
  if may_replace {
    io.rename(path_in(folder, draft), path_in(folder, name))
  } else {
    io.rename_new(path_in(folder, draft), path_in(folder, name))
  }
}
