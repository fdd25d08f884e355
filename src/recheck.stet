// Reads a fixture back, and checks every link in it.
import ./database { Database }
import ./problems { Problem }
import ./recipe { Recipe }
import ./references
import ./schema { Schema }
import ./selection { Selection }
import ./values { Row }

// A whole database in memory. `rows` has each table's rows.
pub data Fixture { schema: Schema, rows: List<List<Row>> }

// Fails unless the database has a table, and every reference in it leads to a row in it.
pub fn read_back(folder: Path, name: Str, recipe: Recipe) -> Fixture {
  claim if succeeds {
    result.schema.has_links_for(recipe.links)
      and references.is_whole(result.schema.links, result.rows)
  }

  // An empty file doesn't pass for want of links.
  claim if succeeds {
    result.schema.tables.size + result.schema.virtual_tables.size > 0
  }

  // What it checked is all that Python read from that file.
  claim before database.open(opened_folder, opened) { opened_folder == folder and opened == name }
  claim if succeeds {
    (any Database.tables(_) returned listed { listed == result.schema.tables })
      and result.rows.size == result.schema.tables.size
      and every table, rows in result.rows {
        any Database.all_rows(_, asked) returned found { asked == table and found == rows }
      }
  }

  var fixture = database.open(folder, name), rows = List<List<Row>>()
  (tables, virtual_tables) = (fixture.tables(), fixture.virtual_tables())
  if tables.is_empty() and virtual_tables.is_empty() {
    fail Problem { message: "{recipe.fixture} has no tables" }
  }

  schema = Schema.new(tables, virtual_tables, recipe.links)
  for table in 0..schema.tables.size { rows.push(fixture.all_rows(table)) }

  broken = references.find_broken(schema.links, rows)
  if not broken.is_empty() {
    fail Problem { kind: :broken, message: references.describe(recipe.fixture, schema, broken) }
  }

  Fixture { schema, rows }
}

// It has the source's tables, each step's row and no other, value for value, and none of them
// twice.
pub spec fn Fixture.matches(self, selection: Selection) -> Bool {
  @schema == selection.schema
    and (every step in selection.steps {
      step.table < @rows.size and @rows[step.table].has(step.row)
    })
    and (every table, rows in @rows {
      every row in rows { selection.holds(table, row) }
    })
    and @rows.sum(rows => rows.size) == selection.rows.size
}

pub fn Fixture.is_copy_of(self, selection: Selection) -> Bool {
  claim if result { @matches(selection) }

  if @schema != selection.schema or @row_count() != selection.rows.size { return false }
  var is_seen = List.filled(selection.steps.size, false)
  for table, rows in @rows {
    invariant are_seen(is_seen, selection, @rows)
    invariant every done in 0..table {
      every row in @rows[done] { selection.holds(done, row) }
    }

    for index, row in rows {
      invariant every done in 0..index { selection.holds(table, rows[done]) }

      at = selection.rows.get((table, @schema.identity(table, row))) else return false
      if selection.steps[at].row[..] != row[..] { return false }
      is_seen[at] = true
    }
  }

  selection.rows.all((_, at) => is_seen[at])
}

spec fn are_seen(is_seen: [Bool], selection: Selection, rows: [List<Row>]) -> Bool {
  is_seen.size == selection.steps.size and every at, step in selection.steps {
    if is_seen[at] { step.table < rows.size and rows[step.table].has(step.row) }
  }
}

pub fn Fixture.row_count(self) -> Int { @rows.sum(table => table.size) }

pub fn Fixture.verdict(self) -> Text {
  count = @schema.links.sum(link => {
    @rows[link.from.table].count(row => link.from.key(row) is not none)
  })

  "Rechecked {count.with_noun("reference", "references")}, and none is broken.\n"
}
