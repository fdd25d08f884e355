// Numbers the masked values, and puts stand-ins in their places.
import graph { UnionFind }
import ./database { Column }
import ./masked_columns { Mask, Masks, Place, number_mark, pairs }
import ./schema { Link, Schema }
import ./selection { Selection }
import ./values { Row, Value }

// Each masked value's number, by its mask's line and the value.
pub type Numbers = Map<(Int, Value), Size>

// `rows` has each table's rows in the selection.
pub fn number(selection: Selection, rows: [List<Frozen<Row>>], masks: Masks) -> Numbers {
  positions = distinct_values(selection, masks)
  var groups = UnionFind.new()
  for link in selection.schema.links { join_matches(link, rows, masks, positions, edit groups) }

  var numbers = Map<(Int, Value), Size>(), groups_by_line = Map<Int, Map<Size, Size>>()
  for (line, value), position in positions {
    edit numbered = groups_by_line.get_or_insert(line, Map())
    next = numbered.size + 1
    numbers[(line, value)] = numbered.get_or_insert(groups.find(position), next)
  }

  numbers
}

// Returns each line's values with their positions, in the order in which `why` lists the rows.
fn distinct_values(selection: Selection, masks: Masks) -> Map<(Int, Value), Size> {
  var positions = Map<(Int, Value), Size>()
  for (table, _), at in selection.rows {
    for column, value in selection.steps[at].row {
      if masks.get(Place { table, column }) is some(mask) and value is not :null {
        next = positions.size
        _ = positions.get_or_insert((mask.line, value), next)
      }
    }
  }

  positions
}

// Puts values in one group if they're in paired columns, and their rows have the same key.
fn join_matches(
  link: Link,
  rows: [List<Frozen<Row>>],
  masks: Masks,
  positions: Map<(Int, Value), Size>,
  edit groups: UnionFind,
) {
  :end(to) = link.to else return
  for (child, parent) in pairs(link) {
    line = (masks.get(child) else continue).line
    var by_key = Map<Row, Size>()
    for row in rows[child.table] {
      key = link.from.key(row) else continue
      position = positions[(line, row[child.column])]
      _ = groups.union(by_key.get_or_insert(key, position), position)
    }

    // Parents that nothing refers to stay apart, even if they have the same key.
    for row in rows[parent.table] {
      if to.key(row) is some(key) and by_key.get(key) is some(first) {
        _ = groups.union(first, positions[(line, row[parent.column])])
      }
    }
  }
}

// Each masked value that isn't NULL has given way to a stand-in, and the rest are as they were.
pub spec fn is_replaced(schema: Schema, masks: Masks, table: Size, real: Row, row: Row) -> Bool {
  row.size == real.size and every column, value in real {
    if masks.get(Place { table, column }) is some(mask) and value is not :null {
      is_stand_in(schema, mask, Place { table, column }, row[column])
    } else {
      row[column] == value
    }
  }
}

// The value comes from the recipe and a number, and from nothing in the source's rows.
pub spec fn is_stand_in(schema: Schema, mask: Mask, place: Place, value: Value) -> Bool {
  schema.tables.get(place.table) is some(table)
    and table.columns.get(place.column) is some(column)
    and any number: Size { stand_in(mask, column, number) == value }
}

// Returns the row with a stand-in for each masked value. Its column hasn't converted that yet.
pub fn replace(schema: Schema, masks: Masks, numbers: Numbers, table: Size, row: Row) -> Row {
  claim is_replaced(schema, masks, table, row, result)

  List.filled_by(row.size, column => {
    if masks.get(Place { table, column }) is some(mask) and row[column] is not :null {
      stand_in(mask, schema.tables[table].columns[column], numbers[(mask.line, row[column])])
    } else {
      copy row[column]
    }
  })
}

fn stand_in(mask: Mask, column: Column, number: Int) -> Value {
  match mask.stand_in {
    none => :null
    some(:quoted(:text(text))) => :text(text.replace(number_mark, "{number}"))
    some(literal) => literal.value(column.comparison.affinity)
  }
}
