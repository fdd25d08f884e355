// The table in which a fixture says why each row came along, if its recipe has a `reasons` line.
import ./database { SchemaEntry, Table }
import ./explain
import ./masking { Masked }
import ./recipe { Mistake, ReasonsLine }
import ./schema { shown }
import ./selection { Selection }
import ./values { Row }
import ./writer { Insertion }

const columns: List<Text> = ["row_name", "reason", "rowid"]

// Fails unless a database that has these entries can get a new table of the line's name.
pub fn check_name(line: ReasonsLine, entries: [SchemaEntry]) {
  problem = objection(line.table, entries) else return
  fail Mistake {
    line: line.line,
    message: "can't keep the reasons in {shown(line.table)}: {problem}",
  }
}

fn objection(name: Str, entries: [SchemaEntry]) -> Text? {
  if name.lower_ascii().starts_with("sqlite_") {
    return "names that begin with sqlite_ are SQLite's own"
  }

  if name.has(0) { return "a name can't have a zero byte" }
  entry = try entries.first_where(each => each.name.equals_no_case_ascii(name))
  "the source already has the {entry.kind} {shown(entry.name)}"
}

// Tells a fixture's table of reasons from the source's tables. The name isn't enough, since `check`
// doesn't know whether the source has it.
pub fn is_table(table: Table, line: ReasonsLine?) -> Bool {
  line is some(asked)
    and table.name.equals_no_case_ascii(asked.table)
    and table.columns.map(column => column.name) == columns
    and table.foreign_keys.is_empty()
}

pub fn insertion(line: ReasonsLine, selection: Selection, masked: Masked) -> Insertion {
  Insertion { table: line.table, columns, rows: rows(selection, masked) }
}

// Returns the table's rows, each with a row's name, its reason and a rowid. They say what `why`
// does, except that they never have a masked key's real value.
fn rows(selection: Selection, masked: Masked) -> List<Row> {
  names = masked_names(selection, masked)
  firsts = selection.rows.values()
  List.filled_by(firsts.size, at => {
    step = selection.steps[firsts[at]]
    origin = step.origin().map(from => names[from])
    reason = explain.wording(selection.schema, selection.rules, step.reason, origin)
    [:text(copy names[firsts[at]].bytes), :text(reason.into_bytes()), :integer(at + 1)]
  })
}

// Names each step's row by the key that it has in the fixture.
fn masked_names(selection: Selection, masked: Masked) -> List<Text> {
  schema = selection.schema
  positions = List.filled_by(masked.real.size, table => schema.positions(table, masked.real[table]))
  selection.steps.map(step => {
    at = positions[step.table][schema.identity(step.table, step.row)]
    schema.row_name(step.table, masked.expected[step.table][at])
  })
}
