// Works out the rows that a fixture gets, from a selection and the recipe's masks.
import ./database { Database, Refused, Trial }
import ./masked_columns { Masks, Place }
import ./recipe { Mistake }
import ./references
import ./schema { Link, Schema, shown }
import ./selection { Selection }
import ./stand_ins
import ./values { Row }

// Each list has each table's rows, in the same order. They share the rows of a table with no mask.
pub type Masked {
  pub readonly schema: Schema,
  pub readonly masks: Masks,
  pub readonly real: List<List<Frozen<Row>>>,
  pub readonly written: List<List<Frozen<Row>>>,   // These have the stand-ins, and go to SQLite.
  pub readonly expected: List<List<Frozen<Row>>>,  // These are what it has to make of them.
}
  claim @written.size == @real.size and @expected.size == @real.size
  claim every table, rows in @real { are_replaced(@schema, @masks, table, rows, @written[table]) }
  claim every table, rows in @real { are_exact(@schema, @masks, table, rows, @expected[table]) }

// Every reference leads to the same rows as it does in the source.
pub spec fn Masked.keeps_references(self) -> Bool {
  every link in @schema.links { is_unmoved(link, @real, @expected) }
}

pub spec fn Masked.is_for(self, selection: Selection, masks: Masks) -> Bool {
  @schema == selection.schema and @masks == masks and selection.has_just(@real)
}

spec fn are_replaced(
  schema: Schema,
  masks: Masks,
  table: Int,
  real: [Frozen<Row>],
  written: [Frozen<Row>],
) -> Bool {
  written.size == real.size and every at, row in real {
    stand_ins.is_replaced(schema, masks, table, row, written[at])
  }
}

// Only a masked value can differ from the source's, or a generated one in a table that has a mask.
spec fn are_exact(
  schema: Schema,
  masks: Masks,
  table: Int,
  real: [Frozen<Row>],
  expected: [Frozen<Row>],
) -> Bool {
  expected.size == real.size and every at, row in real {
    expected[at].size == row.size and every column, value in row[..] {
      expected[at][column] == value
        or masks.has(Place { table, column })
        or (has_mask(masks, table) and is_generated(schema, table, column))
    }
  }
}

spec fn is_generated(schema: Schema, table: Int, column: Int) -> Bool {
  schema.tables.get(table) is some(found) and found.columns.get(column)?.is_generated == true
}

spec fn is_unmoved(link: Link, real: [List<Frozen<Row>>], expected: [List<Frozen<Row>>]) -> Bool {
  references.are_kept(link, real, expected) and references.are_kept(link, expected, real)
}

// What the stand-ins do wrong in some tables. `effect` follows "masking customers(name)".
data Fault { tables: List<Size>, effect: Text }

pub fn apply(source: Database, selection: Selection, masks: Masks) -> Masked {
  claim if succeeds {
    result.is_for(selection, masks) and result.keeps_references()
  }

  attempt(source, selection, masks) catch Fault(fault) {
    fail blame(source, selection, masks, fault)
  }
}

fn attempt(source: Database, selection: Selection, masks: Masks) -> Masked {
  claim if succeeds {
    result.is_for(selection, masks) and result.keeps_references()
  }

  schema = selection.schema
  real = selection.rows_by_table()
  numbers = stand_ins.number(selection, real, masks)
  var written = copy real, expected = copy real
  for table, rows in real {
    invariant every done in 0..table {
      are_replaced(schema, masks, done, real[done], written[done])
    }

    invariant every each, listed in real { are_exact(schema, masks, each, listed, expected[each]) }
    invariant every each, listed in real {
      if each >= table or not has_mask(masks, each) {
        written[each] == listed and expected[each] == listed
      }
    }

    if rows.is_empty() or not has_mask(masks, table) { continue }
    written[table] =
      rows.map(row => Frozen.of(stand_ins.replace(schema, masks, numbers, table, row)))
    expected[table] = as_stored(source, schema, masks, table, rows, written[table])
  }

  for link in schema.links { check_link(schema, masks, link, real, expected) }
  Masked { schema, masks, real, written, expected }
}

fn has_mask(masks: Masks, table: Size) -> Bool { masks.any((place, _) => place.table == table) }

// Two numbers may be converted to one value, and one number to two. A generated key may change too.
fn check_link(
  schema: Schema,
  masks: Masks,
  link: Link,
  real: [List<Frozen<Row>>],
  expected: [List<Frozen<Row>>],
) {
  proved require expected.size == real.size
    and every table, rows in real { has_mask(masks, table) or expected[table] == rows }
  claim if succeeds { is_unmoved(link, real, expected) }

  child = link.from.table
  parent = if link.to is :end(to) { to.table } else { child }
  if not has_mask(masks, child) and not has_mask(masks, parent) { return }
  at = references.find_moved(link, real, expected) else return
  fail Fault {
    tables: [child, parent],
    effect: "would change which rows {schema.row_name(child, real[child][at])} refers to"
      + " by {schema.column_names(link.from)}",
  }
}

// Has SQLite convert one table's stand-ins, and work out the columns that are generated from them.
fn as_stored(
  source: Database,
  schema: Schema,
  masks: Masks,
  table: Size,
  real: [Frozen<Row>],
  written: [Frozen<Row>],
) -> List<Frozen<Row>> {
  proved require has_mask(masks, table)
  claim if succeeds { are_exact(schema, masks, table, real, result) }

  columns = schema.tables[table].columns
  after = try_rows(source, table, written) catch Refused(e) {
    _ = try_real_rows(source, schema, table, real)  // This fails if the source is at fault.
    fail broken_row(schema, table, real[e.row], e.message)
  }

  needs_real =
    columns.any(column => column.is_generated) or after.any(trial => trial.failed_check is not none)
  before: List<Trial> = if needs_real { try_real_rows(source, schema, table, real) } else { [] }
  for at, trial in after {
    if trial.failed_check is some(message) and before[at].failed_check is none {
      fail broken_row(schema, table, real[at], message)
    }
  }

  // A generated value that the stand-ins don't change has to be the source's, even if it's stale.
  List.filled_by(real.size, at => {
    Frozen.of(List.filled_by(real[at].size, column => {
      stored = after[at].row[column]
      follows = masks.has(Place { table, column })
        or (columns[column].is_generated and stored != before[at].row[column])
      if follows { stored } else { real[at][column] }
    }))
  })
}

fn try_rows(source: Database, table: Size, rows: [Frozen<Row>]) -> List<Trial> {
  source.try_rows(table, rows.map(row => copy row[..]))
}

fn try_real_rows(
  source: Database,
  schema: Schema,
  table: Size,
  rows: [Frozen<Row>],
) -> List<Trial> {
  try_rows(source, table, rows) catch Refused(e) {
    fail schema.unstorable_row(table, rows[e.row], e.message)
  }
}

fn broken_row(schema: Schema, table: Size, row: Row, reason: Str) -> Fault {
  Fault { tables: [table], effect: "breaks {schema.row_name(table, row)}: {shown(reason)}" }
}

fn blame(source: Database, selection: Selection, masks: Masks, fault: Fault) -> Mistake {
  suspects = masks.keys().filter(place => fault.tables.has(place.table))
  lines = Set.of(suspects.map(place => masks[place].line)).keys()
  line = line_at_fault(lines, (first, last) => {
    var chosen = copy masks
    chosen.retain((_, mask) => first <= mask.line <= last)
    _ = attempt(source, selection, chosen) catch Fault(found) { return found == fault }
    false
  })

  places = suspects.filter(place => masks[place].line == line)
  names = places.map(place => place.name(selection.schema))
  Mistake { line, message: "masking {names.join(", ")} {fault.effect}" }
}

// Finds the line that has the fault by itself, or else the first that has it along with those
// above. SQLite's message can't tell, since it may only name a constraint, an index or a generated
// column.
fn line_at_fault<E>(lines: [Int], range_has_fault: fn(Int, Int) -> Bool fails E) -> Int {
  if lines is [only] { return only }
  lines.first_where(line => range_has_fault(line, line))
    else lines.first_where(line => range_has_fault(1, line))
    else lines[lines.size - 1]
}

pub fn Masked.row_count(self) -> Int { @real.sum(rows => rows.size) }
