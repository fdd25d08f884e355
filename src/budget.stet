// How large a fixture may be.
import ./database { Table }
import ./values { Row }

pub type Limit = Int where it >= 1
pub data Budget { rows: Limit? = none, bytes: Limit? = none }
pub data Usage { rows: Int = 0, bytes: Int = 0 }

pub fn Budget.allows(self, usage: Usage) -> Bool {
  claim result
    == (usage.rows <= (@rows else usage.rows) and usage.bytes <= (@bytes else usage.bytes))

  if @rows is some(limit) and usage.rows > limit { return false }
  if @bytes is some(limit) and usage.bytes > limit { return false }
  true
}

// Planning goes on past the budget, so that the advice can say what the recipe really needs. It
// stops at this size, so that one careless line doesn't read a huge source into memory.
pub const default_survey = Usage { rows: 100_000, bytes: 50_000_000 }

pub data Ceiling { budget: Budget, survey: Usage = default_survey }

// `least` is a lower bound on the fixture's size. `bytes_read` counts the masked values too, since
// a plan holds them.
pub fn Ceiling.is_passed(self, least: Usage, bytes_read: Int) -> Bool {
  // Planning never gives up on a fixture that would fit.
  claim every real: Usage {
    if result and real.rows >= least.rows and real.bytes >= least.bytes { not @budget.allows(real) }
  }

  not @budget.allows(least) and (least.rows > @survey.rows or bytes_read > @survey.bytes)
}

// Returns a lower bound on what a row adds to a file. SQLite spends at least four bytes on a row
// and one on a column. Text counts for half, since a database in UTF-16 may store it in less.
// A masked value counts for nothing, since its stand-in may be NULL.
pub fn least_bytes(table: Table, row: Row, is_masked: fn(Size) -> Bool) -> Int {
  var total = 4
  for at, column in table.columns {
    if column.is_generated { continue }
    total += 1
    if is_masked(at) { continue }
    total += match row[at] {
      :text(bytes) => bytes.size / 2
      :blob(bytes) => bytes.size
      :null | :integer(_) | :real(_) => 0
    }
  }

  total
}

pub fn Usage.describe(self) -> Text { "{row_text(@rows)} and {@bytes.with_commas()} bytes" }

pub fn Budget.describe(self) -> Text {
  limits = [@rows.map(rows => row_text(rows)), @bytes.map(bytes => "{bytes.with_commas()} bytes")]
  limits.filter_map(limit => limit).join(" and ")
}

fn row_text(rows: Int) -> Text {
  "{rows.with_commas()} {if rows == 1 { "row" } else { "rows" }}"
}
