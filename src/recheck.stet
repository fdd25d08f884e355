// Reads a fixture back, and checks every link in it.
import ./database { Database }
import ./problems { Problem }
import ./recipe { Recipe }
import ./references
import ./schema { Schema }
import ./selection { Selection }
import ./values { Row }

// A whole database in memory. `rows` has each table's rows.
pub data Fixture { schema: Schema, rows: List<List<Row>> }

// Fails unless every reference in the database leads to a row in it.
pub fn read_back(folder: Path, name: Str, recipe: Recipe) -> Fixture {
  claim if succeeds {
    result.schema.has_links_for(recipe.links)
      and references.is_whole(result.schema.links, result.rows)
  }

  // What it checked is all that Python read from that file.
  claim before database.open(opened_folder, opened) { opened_folder == folder and opened == name }
  claim if succeeds {
    (any Database.tables(_) returned tables { tables == result.schema.tables })
      and result.rows.size == result.schema.tables.size
      and every table, rows in result.rows {
        any Database.all_rows(_, asked) returned found { asked == table and found == rows }
      }
  }

  var fixture = database.open(folder, name), rows = List<List<Row>>()
  schema = Schema.new(fixture.tables(), recipe.links)
  for table in 0..schema.tables.size { rows.push(fixture.all_rows(table)) }

  broken = references.find_broken(schema.links, rows)
  if not broken.is_empty() {
    fail Problem { kind: :broken, message: references.describe(recipe.fixture, schema, broken) }
  }

  Fixture { schema, rows }
}

// Returns whether it has the source's tables, and exactly the selected rows, value for value.
pub fn Fixture.is_copy_of(self, source: Schema, selection: Selection) -> Bool {
  if @schema != source or @row_count() != selection.rows.size { return false }
  for table, rows in @rows {
    for row in rows {
      at = selection.rows.get((table, source.identity(table, row))) else return false
      if selection.steps[at].row[..] != row[..] { return false }
    }
  }

  true
}

pub fn Fixture.row_count(self) -> Int { @rows.sum(table => table.size) }

pub fn Fixture.verdict(self) -> Text {
  count = @schema.links.sum(link => {
    @rows[link.from.table].count(row => link.from.key(row) is not none)
  })

  "Rechecked {count.with_noun("reference", "references")}, and none is broken.\n"
}
