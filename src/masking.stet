// Works out the rows that a fixture gets, from a selection and the recipe's masks.
import ./database { Database, Refused, Table, Trial }
import ./masks { Masks, Place }
import ./problems { Problem }
import ./schema { Schema }
import ./selection { Selection }
import ./stand_ins
import ./values { Row }

// Each list has each table's rows, in the same order. They share the rows of a table with no mask.
pub type Masked {
  pub readonly schema: Schema,
  pub readonly masks: Masks,
  pub readonly real: List<List<Frozen<Row>>>,
  pub readonly written: List<List<Frozen<Row>>>,   // These have the stand-ins, and go to SQLite.
  pub readonly expected: List<List<Frozen<Row>>>,  // These are what it has to make of them.
}

pub fn apply(source: Database, selection: Selection, masks: Masks) -> Masked {
  schema = selection.schema
  real = selection.rows_by_table()
  numbers = stand_ins.number(selection, real, masks)
  var written = copy real, expected = copy real
  for table, rows in real {
    if rows.is_empty() or not masks.any((place, _) => place.table == table) { continue }
    written[table] =
      rows.map(row => Frozen.of(stand_ins.replace(schema, masks, numbers, table, row)))
    expected[table] = as_stored(source, schema, masks, table, rows, written[table])
  }

  Masked { schema, masks, real, written, expected }
}

// Has SQLite convert one table's stand-ins, and work out the columns that are generated from them.
fn as_stored(
  source: Database,
  schema: Schema,
  masks: Masks,
  table: Size,
  real: [Frozen<Row>],
  written: [Frozen<Row>],
) -> List<Frozen<Row>> {
  columns = schema.tables[table].columns
  after = try_rows(source, table, written) catch Refused(e) {
    fail refusal(schema, table, real[e.row], e.message)
  }

  // A generated value that the stand-ins don't change has to be the source's, even if it's stale.
  var before = List<Trial>()
  if columns.any(column => column.is_generated) {
    before = try_rows(source, table, real) catch Refused(e) {
      fail refusal(schema, table, real[e.row], e.message)
    }
  }

  List.filled_by(real.size, at => {
    Frozen.of(List.filled_by(real[at].size, column => {
      stored = after[at].row[column]
      follows = masks.has(Place { table, column })
        or (columns[column].is_generated and stored != before[at].row[column])
      if follows { stored } else { real[at][column] }
    }))
  })
}

fn try_rows(source: Database, table: Size, rows: [Frozen<Row>]) -> List<Trial> {
  source.try_rows(table, rows.map(row => copy row[..]))
}

// A row that its own table won't store, through no fault of a mask.
pub fn refusal(schema: Schema, table: Size, row: Row, reason: Str) -> Problem {
  Problem {
    message: "SQLite won't store {schema.row_name(table, row)} as it is in the source: {reason}",
  }
}

pub fn Masked.row_count(self) -> Int { @real.sum(rows => rows.size) }
