// A recipe, together with the source that it names.
import ./budget { Ceiling, Usage }
import ./database { Database, Refused, Table }
import ./masked_columns { Masks }
import ./masked_rows { Masked }
import ./planner { Plan }
import ./reasons
import ./recipe { Recipe }
import ./rules { Rule }
import ./schema { Schema }
import ./selection { Selection }
import ./values { Row }
import ./writer { Contents, Insertion, Writer }

pub type Job {
  pub readonly recipe: Recipe,
  source: Database,
  pub readonly schema: Schema,
  pub readonly rules: List<Rule>,
  pub readonly masks: Masks,
  pub ceiling: Ceiling,
}
  claim @schema.has_links_for(@recipe.links)
  claim rules.are_for(@rules, @schema, @recipe.requests)
  claim masked_columns.are_for(@masks, @schema, @recipe.masks)

pub fn Job.new(take recipe: Recipe, take source: Database) -> Job {
  claim if succeeds {
    result.recipe == old recipe
      and any Database.tables(_) returned tables { tables == result.schema.tables }
  }

  schema = Schema.new(source.tables(), source.virtual_tables(), recipe.links)
  rules = rules.resolve(schema, recipe.requests)
  masks = masked_columns.resolve(schema, recipe.masks)
  if recipe.reasons is some(line) { reasons.check_name(line, source.entries()) }
  ceiling = Ceiling { budget: recipe.budget }
  Job { recipe, source, schema, rules, masks, ceiling }
}

pub fn Job.plan(edit self, left_out: [Size] = []) -> Plan {
  planner.plan(edit @source, @schema, @rules, @masks, @ceiling, left_out)
}

pub fn Job.mask(self, selection: Selection) -> Masked {
  masked_rows.apply(@source, selection, @masks)
}

// A plan's rows as its fixture would have them, and that fixture's exact size.
pub data Measured { masked: Masked, usage: Usage }

// This is none if planning stopped before the size was known.
pub fn Job.measure(self, plan: Plan) -> Measured? {
  if not plan.is_complete { return none }
  masked = @mask(plan.selection)
  bytes = Writer.measure(@contents(plan.selection, masked)) catch Refused(e) {
    row = masked.real[e.table][insertion_order(masked, e.table)[e.row]]
    fail @schema.unstorable_row(e.table, row, e.message)
  }

  usage = Usage { rows: masked.row_count(), bytes }
  Measured { masked, usage }
}

// Every row is taken from one that has its stand-ins.
pub spec fn are_masked(contents: Contents, masked: Masked) -> Bool {
  opaque
  every number, insertion in contents.insertions {
    masked.schema.tables.get(number) is some(table)
      and masked.written.get(number) is some(written)
      and insertion.table == table.name
      and every row in insertion.rows {
        any whole in written { is_taken_from(insertion.columns, row, table, whole) }
      }
  }
}

spec fn is_taken_from(names: [Text], row: Row, table: Table, whole: Row) -> Bool {
  opaque
  row.size == names.size and every at, value in row {
    any position, column in table.columns {
      column.name == names[at] and whole.get(position) == value
    }
  }
}

// There's a table of reasons just if the recipe asks for one.
pub spec fn has_reasons(
  contents: Contents,
  recipe: Recipe,
  selection: Selection,
  masked: Masked,
) -> Bool {
  contents.reasons?.table == recipe.reasons?.table
    and if contents.reasons is some(kept) { reasons.are_for(kept.rows, selection, masked) }
}

pub fn Job.contents(self, selection: Selection, masked: Masked) -> Contents {
  claim are_masked(result, masked)
  claim if masked.is_for(selection, masked.masks) {
    has_reasons(result, @recipe, selection, masked)
  }

  insertions = List.filled_by(masked.written.size, table => {
    rows = insertion_order(masked, table).map(at => masked.written[table][at])
    insertion(masked.schema.tables[table], rows)
  })

  Contents {
    definition: @source.definition(),
    insertions,
    reasons: @recipe.reasons.map(line => reasons.insertion(line, selection, masked)),
  }
}

// Returns the positions of a table's rows. Those that go in by their rowids fill the file's pages
// best.
fn insertion_order(masked: Masked, table: Size) -> List<Int> {
  rows = masked.expected[table]
  first = masked.schema.tables[table].identity[0]
  List
    .filled_by(rows.size, at => at)
    .sorted_by(at => if rows[at][first] is :integer(id) { id } else { 0 })
}

fn insertion(table: Table, rows: [Frozen<Row>]) -> Insertion {
  claim result.table == table.name and result.rows.size == rows.size
  claim every at, row in result.rows { is_taken_from(result.columns, row, table, rows[at]) }

  // SQLite works out generated columns itself.
  var stored = List<Size>()
  for at, column in table.columns {
    if not column.is_generated { stored.push(at) }
  }

  Insertion {
    table: table.name,
    columns: stored.map(at => table.columns[at].name),
    rows: rows.map(row => stored.map(at => row[at])),
  }
}
