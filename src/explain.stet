// Says what's in a selection, and why.
import unicode
import ./masked_columns { Place }
import ./masked_rows { Masked }
import ./recipe { Literal }
import ./rules { Rule }
import ./schema { Schema, shown }
import ./selection { Reason, Selection }
import ./values { Value }

// What `plan` and `build` both say of a fixture, before its size.
pub fn report(selection: Selection, masked: Masked) -> Text {
  summary(selection.schema, selection) + uncopied_tables(selection.schema) + masked_values(masked)
}

pub fn table_counts(schema: Schema, selection: Selection) -> Text {
  var asked = List.filled(schema.tables.size, 0), needed = copy asked
  for _, at in selection.rows {
    step = selection.steps[at]
    if step.rule() is none { needed[step.table] += 1 } else { asked[step.table] += 1 }
  }

  var cells: List<List<Text>> = [["table", "asked for", "referred to"]]
  for table in 0..schema.tables.size {
    if asked[table] + needed[table] == 0 { continue }
    cells.push([schema.table_name(table), asked[table].with_commas(), needed[table].with_commas()])
  }

  unicode.format_table(cells, [:left, :right, :right])
}

// Counts each table's rows, and points out the lines that found none.
pub fn summary(schema: Schema, selection: Selection) -> Text {
  var text = table_counts(schema, selection)
  used = Set.of(selection.steps.filter_map(step => step.rule()))
  for number, rule in selection.rules {
    if not used.has(number) { text.add("Line {rule.line} finds no rows.\n") }
  }

  text
}

// Points out the tables whose rows a fixture can't have.
fn uncopied_tables(schema: Schema) -> Text {
  uncopied = schema.virtual_tables.filter(table => not table.is_rebuilt)
  uncopied
    .map(table => "The rows of the virtual table {shown(table.name)} aren't copied.\n")
    .join("")
}

// Counts each masked column's values, and points out the other columns that have copies of them.
fn masked_values(masked: Masked) -> Text {
  var text = "", real_texts = Set<Value>()
  for place in by_name(masked.schema, masked.masks.keys()) {
    cells = masked.real[place.table].map(row => row[place.column])
    count = cells.count(value => value is not :null)
    text.add("Masked {count.with_noun("value", "values")} in {place.name(masked.schema)}.\n")
    real_texts.extend(cells.filter(value => value is :text(bytes) and not bytes.is_empty()))
  }

  if real_texts.is_empty() { return text }
  for place in by_name(masked.schema, unmasked_places(masked)) {
    count = masked.expected[place.table].count(row => real_texts.has(row[place.column]))
    if count == 0 { continue }
    text.add(
      "Left {count.with_commas()} of those values unmasked in {place.name(masked.schema)}.\n"
    )
  }

  text
}

fn unmasked_places(masked: Masked) -> List<Place> {
  var places = List<Place>()
  for table, definition in masked.schema.tables {
    for column in 0..definition.columns.size { places.push(Place { table, column }) }
  }

  places.filter(place => not masked.masks.has(place))
}

fn by_name(schema: Schema, places: [Place]) -> List<Place> {
  places.sorted_by(place => {
    table = schema.tables[place.table]
    (table.name[..], table.columns[place.column].name[..])
  })
}

// Gives one line for each row, or for each of one table's, with the last step to it.
pub fn list(schema: Schema, selection: Selection, only_table: Size?) -> Text {
  steps = selection.rows.values().filter(at => {
    only_table is none or selection.steps[at].table == only_table
  })

  describe(schema, selection, steps)
}

// Returns the first step to the row that has this primary key.
pub fn find(schema: Schema, selection: Selection, table: Size, literals: [Literal]) -> Size? {
  key = rules.resolve_key(schema, table, literals)
  end = schema.primary_key(table)
  selection.steps.find_where(step => step.table == table and end.key(step.row) == key)
}

// Gives every step from a pick to this one.
pub fn trail(schema: Schema, selection: Selection, last: Size) -> Text {
  var steps: List<Size> = [last], at = last
  while selection.steps[at].origin() is some(from) {
    steps.push(from)
    at = from
  }

  describe(schema, selection, steps.reversed())
}

fn describe(schema: Schema, selection: Selection, steps: [Size]) -> Text {
  cells: List<List<Text>> = steps.map(at => {
    step = selection.steps[at]
    origin = step.origin()
      .map(from => schema.row_name(selection.steps[from].table, selection.steps[from].row))
    [schema.row_name(step.table, step.row), wording(schema, selection.rules, step.reason, origin)]
  })

  unicode.format_table(cells, [])
}

// `origin` is the name of the row that the step comes from.
pub fn wording(schema: Schema, rules: [Rule], reason: Reason, origin: Text?) -> Text {
  match (reason, origin) {
    (:picked(number), _) => "is picked on line {rules[number].line}"
    (:needed(number, _), some(child)) => {
      "is referred to by {schema.column_names(schema.links[number].from)} of {child}"
    }
    (:asked(number, _), some(other)) => {
      rule = rules[number]
      :follow(follow) = rule.action else panic("only a rule that follows a link asks for a row")
      relation = match follow.direction {
        :to_dependents => "refers to {other} by {schema.column_names(follow.far)}"
        :to_referents => "is referred to by {schema.column_names(follow.near)} of {other}"
      }

      "{relation}, and line {rule.line} asks for it"
    }
    (_, none) => panic("only a pick has no origin")
  }
}
