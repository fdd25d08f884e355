// Reads a fixture back, and checks every link in it.
import ./database { Database, Table }
import ./masked_rows { Masked }
import ./problems { Problem }
import ./reasons
import ./recipe { ReasonsLine, Recipe }
import ./references
import ./schema { Schema }
import ./values { Row }

// A whole database in memory. `rows` has each table's rows. The table of reasons is kept apart from
// those, so that no link can lead to it and its rows aren't counted.
pub data Fixture { schema: Schema, rows: List<List<Row>>, reasons: List<Row>? = none }

// Fails unless the database has a table, and every reference in it leads to a row in it.
pub fn read_back(folder: Path, name: Str, recipe: Recipe) -> Fixture {
  claim if succeeds {
    result.schema.has_links_for(recipe.links)
      and references.is_whole(result.schema.links, result.rows)
  }

  // An empty file doesn't pass for want of links.
  claim if succeeds {
    result.schema.tables.size + result.schema.virtual_tables.size > 0
  }

  // What it checked is all that Python read from that file, but for the table of reasons.
  claim before database.open(opened_folder, opened) { opened_folder == folder and opened == name }
  claim if succeeds {
    any Database.tables(_) returned listed { result.is_all_of(listed, recipe.reasons) }
  }

  var fixture = database.open(folder, name)
  (listed, virtual_tables) = (fixture.tables(), fixture.virtual_tables())
  split = reasons.set_apart(listed, recipe.reasons)
  if split.others.is_empty() and virtual_tables.is_empty() {
    fail Problem { message: "{recipe.fixture} has no tables" }
  }

  schema = Schema.new(split.others.map(at => listed[at]), virtual_tables, recipe.links)
  var rows = List<List<Row>>()
  for count, at in split.others {
    invariant rows.size == count
    invariant every table, done in rows { was_read(listed, schema.tables[table], done) }

    rows.push(fixture.all_rows(at))
  }

  reason_rows = split.reasons.map(at => fixture.all_rows(at))

  broken = references.find_broken(schema.links, rows)
  if not broken.is_empty() {
    fail Problem { kind: :broken, message: references.describe(recipe.fixture, schema, broken) }
  }

  Fixture { schema, rows, reasons: reason_rows }
}

// It has each of the listed tables, with the rows that were read from it.
spec fn Fixture.is_all_of(self, listed: [Table], line: ReasonsLine?) -> Bool {
  @schema.tables == reasons.other_tables(listed, line)
    and @rows.size == @schema.tables.size
    and (every table, rows in @rows { was_read(listed, @schema.tables[table], rows) })
    and if @reasons is some(kept) {
      any table in listed {
        reasons.is_table(table, line) and was_read(listed, table, kept)
      }
    }
}

spec fn was_read(listed: [Table], table: Table, rows: [Row]) -> Bool {
  any Database.all_rows(_, asked) returned found { listed.get(asked) == table and found == rows }
}

// It has the source's tables, each expected row and no other, value for value, and none of them
// twice.
pub spec fn Fixture.matches(self, masked: Masked) -> Bool {
  @schema == masked.schema
    and @rows.size == masked.expected.size
    and every table, rows in @rows { are_same(rows, masked.expected[table]) }
}

spec fn are_same(found: [Row], expected: [Frozen<Row>]) -> Bool {
  found.size == expected.size
    and (every row in expected {
      any other in found { other[..] == row[..] }
    })
    and every row in found {
      any other in expected { other[..] == row[..] }
    }
}

pub fn Fixture.is_copy_of(self, masked: Masked) -> Bool {
  claim if result { @matches(masked) }

  if @schema != masked.schema or @rows.size != masked.expected.size { return false }
  for table, rows in @rows {
    if not has_just(@schema, table, rows, masked.expected[table]) { return false }
  }

  true
}

fn has_just(schema: Schema, table: Size, found: [Row], expected: [Frozen<Row>]) -> Bool {
  claim if result { are_same(found, expected) }

  if found.size != expected.size { return false }
  positions = schema.positions(table, expected)
  var is_seen = List.filled(expected.size, false)
  for index, row in found {
    invariant is_seen.size == expected.size and every at, wanted in expected {
      if is_seen[at] {
        any other in found { other[..] == wanted[..] }
      }
    }

    invariant every done in found[..index] {
      any other in expected { other[..] == done[..] }
    }

    at = positions.get(schema.identity(table, row)) else return false
    if expected[at][..] != row[..] { return false }
    is_seen[at] = true
  }

  is_seen.all(each => each)
}

pub fn Fixture.row_count(self) -> Int { @rows.sum(table => table.size) }

pub fn Fixture.verdict(self) -> Text {
  count = @schema.links.sum(link => {
    @rows[link.from.table].count(row => link.from.key(row) is not none)
  })

  "Rechecked {count.with_noun("reference", "references")}, and none is broken.\n"
}
