// The table in which a fixture says why each row came along, if its recipe has a `reasons` line.
import ./database { SchemaEntry, Table }
import ./explain
import ./masked_rows { Masked }
import ./recipe { Mistake, ReasonsLine }
import ./schema { shown }
import ./selection { Selection, Step, identity_tells_rows_apart }
import ./values { Row }
import ./writer { Insertion }

const columns: List<Text> = ["row_name", "reason", "rowid"]

// Fails unless a database that has these entries can get a new table of the line's name.
pub fn check_name(line: ReasonsLine, entries: [SchemaEntry]) {
  problem = objection(line.table, entries) else return
  fail Mistake {
    line: line.line,
    message: "can't keep the reasons in {shown(line.table)}: {problem}",
  }
}

fn objection(name: Str, entries: [SchemaEntry]) -> Text? {
  if name.lower_ascii().starts_with("sqlite_") {
    return "names that begin with sqlite_ are SQLite's own"
  }

  if name.has(0) { return "a name can't have a zero byte" }
  entry = try entries.first_where(each => each.name.equals_no_case_ascii(name))
  "the source already has the {entry.kind} {shown(entry.name)}"
}

// A fixture's tables, by their positions.
pub data Split { reasons: Size? = none, others: List<Size> = [] }

pub fn set_apart(tables: [Table], line: ReasonsLine?) -> Split {
  claim every at in result.others { at < tables.size }
  claim result.others.map(at => tables[at]) == other_tables(tables, line)
  claim if result.reasons is some(at) { at < tables.size and is_table(tables[at], line) }

  var split = Split {}
  for at, table in tables {
    if is_table(table, line) { split.reasons = at } else { split.others.push(at) }
  }

  split
}

pub spec fn other_tables(tables: [Table], line: ReasonsLine?) -> List<Table> {
  tables.filter(table => not is_table(table, line))
}

// Tells a fixture's table of reasons from the source's tables. The name isn't enough, since `check`
// doesn't know whether the source has it.
pub fn is_table(table: Table, line: ReasonsLine?) -> Bool {
  // Setting it aside never hides a foreign key from the recheck, or a table that the line doesn't
  // name.
  claim if result {
    table.foreign_keys.is_empty()
      and line is some(named)
      and table.name.equals_no_case_ascii(named.table)
  }

  line is some(asked)
    and table.name.equals_no_case_ascii(asked.table)
    and table.columns.map(column => column.name) == columns
    and table.foreign_keys.is_empty()
}

// There's one for each of the selection's rows, in the order of `why`, with rowids from 1.
pub spec fn are_for(rows: [Row], selection: Selection, masked: Masked) -> Bool {
  opaque
  rows.size == selection.rows.size and every at, first in selection.rows.values() {
    rows[at] is [:text(name), :text(reason), :integer(rowid)]
      and rowid == at + 1
      and is_name(name, selection.steps[first], masked)
      and is_reason(reason, selection.steps[first], selection, masked)
  }
}

// A name is only ever made from a row as the fixture has it, and not from the real one.
spec fn is_name(name: [u8], step: Step, masked: Masked) -> Bool {
  masked.real.get(step.table) is some(real) and any at, row in real {
    step.is_of(step.table, row)
      and name == masked.schema.row_name(step.table, masked.expected[step.table][at]).bytes
  }
}

// The wording is given no row, but only such a name.
spec fn is_reason(reason: [u8], step: Step, selection: Selection, masked: Masked) -> Bool {
  any origin: Text? {
    reason == explain.wording(selection.schema, selection.rules, step.reason, origin).bytes
      and match step.origin() {
        some(from) => origin is some(name) and is_name(name.bytes, selection.steps[from], masked)
        none => origin is none
      }
  }
}

pub fn insertion(line: ReasonsLine, selection: Selection, masked: Masked) -> Insertion {
  claim result.table == line.table
  claim if masked.is_for(selection, masked.masks) { are_for(result.rows, selection, masked) }

  Insertion { table: line.table, columns, rows: rows(selection, masked) }
}

// Returns the table's rows, each with a row's name, its reason and a rowid. They say what `why`
// does, except that they never have a masked key's real value.
fn rows(selection: Selection, masked: Masked) -> List<Row> {
  claim if masked.is_for(selection, masked.masks) { are_for(result, selection, masked) }

  names = masked_names(selection, masked)
  firsts = selection.rows.values()
  List.filled_by(firsts.size, at => {
    step = selection.steps[firsts[at]]
    origin = step.origin().map(from => names[from])
    reason = explain.wording(selection.schema, selection.rules, step.reason, origin)
    [:text(copy names[firsts[at]].bytes), :text(reason.into_bytes()), :integer(at + 1)]
  })
}

// Names each step's row by the key that it has in the fixture.
fn masked_names(selection: Selection, masked: Masked) -> List<Text> {
  claim result.size == selection.steps.size
  claim if masked.is_for(selection, masked.masks) {
    every at, name in result { is_name(name.bytes, selection.steps[at], masked) }
  }

  schema = masked.schema
  positions = List.filled_by(masked.real.size, table => schema.positions(table, masked.real[table]))
  selection.steps.map(step => {
    identity = schema.identity(step.table, step.row)
    at = positions[step.table][identity]
    prove if masked.is_for(selection, masked.masks) {
      step.is_of(step.table, masked.real[step.table][at])
    } by {
      identity_tells_rows_apart(
        selection,
        step.table,
        step.row,
        masked.real[step.table][at],
        identity,
      )
    }

    schema.row_name(step.table, masked.expected[step.table][at])
  })
}
