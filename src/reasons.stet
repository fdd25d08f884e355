// The table in which a fixture says why each row came along, if its recipe has a `reasons` line.
import ./database { SchemaEntry }
import ./recipe { Mistake, ReasonsLine }
import ./schema { shown }

// Fails unless a database that has these entries can get a new table of the line's name.
pub fn check_name(line: ReasonsLine, entries: [SchemaEntry]) {
  problem = objection(line.table, entries) else return
  fail Mistake {
    line: line.line,
    message: "can't keep the reasons in {shown(line.table)}: {problem}",
  }
}

fn objection(name: Str, entries: [SchemaEntry]) -> Text? {
  if name.lower_ascii().starts_with("sqlite_") {
    return "names that begin with sqlite_ are SQLite's own"
  }

  if name.has(0) { return "a name can't have a zero byte" }
  entry = try entries.first_where(each => each.name.equals_no_case_ascii(name))
  "the source already has the {entry.kind} {shown(entry.name)}"
}
