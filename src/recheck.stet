// Reads a fixture back, and checks every link in it.
import grants
import io
import ./database { Database }
import ./problems { Problem }
import ./recipe { Recipe }
import ./references
import ./schema { Schema }
import ./values { Row }

// A whole database in memory. `rows` has each table's rows.
pub data Fixture { schema: Schema, rows: List<List<Row>> }

pub fn open(folder: Path, name: Str) -> Database {
  // SQLite's own message doesn't say why it can't open a file.
  _ = io.open("{folder}/{name}")
  Database.open(grants.readable(folder), name) catch e {
    fail Problem { message: "can't read {name}: {e.message}" }
  }
}

// Fails unless every reference in the database leads to a row in it.
pub fn read_back(folder: Path, name: Str, recipe: Recipe) -> Fixture {
  claim if succeeds { references.is_whole(result.schema.links, result.rows) }

  var database = open(folder, name), rows = List<List<Row>>()
  schema = Schema.new(database.tables(), recipe.links)
  for table in 0..schema.tables.size { rows.push(database.all_rows(table)) }

  broken = references.find_broken(schema.links, rows)
  if not broken.is_empty() {
    fail Problem { kind: :broken, message: references.describe(recipe.fixture, schema, broken) }
  }

  Fixture { schema, rows }
}

pub fn Fixture.row_count(self) -> Int { @rows.sum(table => table.size) }

pub fn Fixture.verdict(self) -> Text {
  count = @schema.links.sum(link => {
    @rows[link.from.table].count(row => link.from.key(row) is not none)
  })

  "Rechecked {count.with_noun("reference", "references")}, and none is broken.\n"
}
