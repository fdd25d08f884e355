// A recipe, together with the source that it names.
import ./budget { Ceiling, Usage }
import ./database { Database, Refused, Table }
import ./masks { Masks }
import ./planner { Plan }
import ./problems { Problem }
import ./recipe { Recipe }
import ./rules { Rule }
import ./schema { Schema }
import ./selection { Selection }
import ./values { Row }
import ./writer { Contents, Insertion, Writer }

pub type Job {
  pub readonly recipe: Recipe,
  source: Database,
  pub readonly schema: Schema,
  pub readonly rules: List<Rule>,
  pub readonly masks: Masks,
  pub ceiling: Ceiling,
}
  claim @schema.has_links_for(@recipe.links)
  claim rules.are_for(@rules, @schema, @recipe.requests)

pub fn Job.new(take recipe: Recipe, take source: Database) -> Job {
  claim if succeeds {
    result.recipe == old recipe
      and any Database.tables(_) returned tables { tables == result.schema.tables }
  }

  schema = Schema.new(source.tables(), source.virtual_tables(), recipe.links)
  rules = rules.resolve(schema, recipe.requests)
  masks = masks.resolve(schema, recipe.masks)
  ceiling = Ceiling { budget: recipe.budget }
  Job { recipe, source, schema, rules, masks, ceiling }
}

pub fn Job.plan(edit self, left_out: [Size] = []) -> Plan {
  planner.plan(edit @source, @schema, @rules, @ceiling, left_out)
}

// Returns the exact size of a plan's fixture, or none if planning stopped before it was known.
pub fn Job.usage(self, plan: Plan) -> Usage? {
  if not plan.is_complete { return none }
  bytes = Writer.measure(@contents(plan.selection)) catch Refused(e) {
    row = @schema.row_name(e.table, @rows_in_order(plan.selection)[e.table][e.row])
    fail Problem { message: "SQLite won't store {row} as it is in the source: {e.message}" }
  }

  Usage { rows: plan.selection.rows.size, bytes }
}

pub fn Job.contents(self, selection: Selection) -> Contents {
  rows = @rows_in_order(selection)
  insertions = List.filled_by(rows.size, table => insertion(@schema.tables[table], rows[table]))
  Contents { definition: @source.definition(), insertions }
}

// Returns each table's rows. Those that go in by their rowids fill the file's pages best.
fn Job.rows_in_order(self, selection: Selection) -> List<List<Row>> {
  var rows = List.filled(@schema.tables.size, List<Row>())
  for (table, _), at in selection.rows { rows[table].push(selection.steps[at].row) }
  for number, table in @schema.tables {
    rows[number].sort_by(row => if row[table.identity[0]] is :integer(id) { id } else { 0 })
  }

  rows
}

fn insertion(table: Table, rows: [Row]) -> Insertion {
  // SQLite works out generated columns itself.
  var stored = List<Size>()
  for at, column in table.columns {
    if not column.is_generated { stored.push(at) }
  }

  Insertion {
    table: table.name,
    columns: stored.map(at => table.columns[at].name),
    rows: rows.map(row => stored.map(at => row[at])),
  }
}
