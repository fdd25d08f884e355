// How large a fixture may be.
import ./database { Table }
import ./values { Row }

pub type Limit = Int where it >= 1
pub data Budget { rows: Limit? = none, bytes: Limit? = none }
pub data Usage { rows: Int = 0, bytes: Int = 0 }

pub fn Budget.allows(self, usage: Usage) -> Bool {
  claim result
    == (usage.rows <= (@rows else usage.rows) and usage.bytes <= (@bytes else usage.bytes))

  if @rows is some(limit) and usage.rows > limit { return false }
  if @bytes is some(limit) and usage.bytes > limit { return false }
  true
}

// Planning goes on past the budget, so that the advice can say what the recipe really needs. It
// stops at this size, so that one careless line doesn't read a huge source into memory.
pub const default_survey = Usage { rows: 100_000, bytes: 50_000_000 }

pub data Ceiling { budget: Budget, survey: Usage = default_survey }

// `least` is a lower bound on the fixture's size. `bytes_read` counts the masked values too, since
// a plan holds them.
pub fn Ceiling.is_passed(self, least: Usage, bytes_read: Int) -> Bool {
  // Planning never gives up on a fixture that would fit.
  claim every real: Usage {
    if result and real.rows >= least.rows and real.bytes >= least.bytes { not @budget.allows(real) }
  }

  not @budget.allows(least) and (least.rows > @survey.rows or bytes_read > @survey.bytes)
}

// Lower bounds on what a row takes up. A masked value counts for nothing in the fixture, since its
// stand-in may be NULL, but it still has to be read from the source.
pub data LeastBytes { in_fixture: Int, in_source: Int }

// SQLite spends at least four bytes on a row and one on a column. Text counts for half, since a
// database in UTF-16 may store it in less.
pub fn least_bytes(table: Table, row: Row, is_masked: fn(Size) -> Bool) -> LeastBytes {
  var total = 4, masked = 0
  for at, column in table.columns {
    if column.is_generated { continue }
    size = match row[at] {
      :text(bytes) => bytes.size / 2
      :blob(bytes) => bytes.size
      :null | :integer(_) | :real(_) => 0
    }

    total += 1 + size
    if is_masked(at) { masked += size }
  }

  LeastBytes { in_fixture: total - masked, in_source: total }
}

pub fn Usage.describe(self) -> Text { "{@rows.with_noun("row")} and {@bytes.with_commas()} bytes" }

pub fn Budget.describe(self) -> Text {
  limits = [
    @rows.map(rows => rows.with_noun("row")),
    @bytes.map(bytes => "{bytes.with_commas()} bytes"),
  ]
  limits.filter_map(limit => limit).join(" and ")
}
