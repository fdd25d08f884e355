// A recipe's `mask` lines, with their names looked up in the source's schema, and spread along its
// links.
import ./recipe { Literal, MaskLine, Mistake }
import ./schema { BadName, Link, Schema, shown }

// A column of a table, by their positions.
pub data Place { table: Size, column: Size }

// `stand_in` is none for `as null`.
pub data Mask { line: Int, stand_in: Literal? }

// The masked columns, in the order of their lines.
pub type Masks = Map<Place, Mask>

pub const number_mark = "\{n}"

pub fn resolve(schema: Schema, lines: [MaskLine]) -> Masks {
  var masks = Map<Place, Mask>()
  for line in lines {
    add_line(schema, line, edit masks) catch e {
      fail Mistake { line: line.line, message: e.message }
    }
  }

  masks
}

fn add_line(schema: Schema, line: MaskLine, edit masks: Masks) {
  named = named_places(schema, line)
  for place in spread(schema.links, named) {
    if objection(schema, masks, place, line.stand_in) is some(reason) {
      route = if named.has(place) { "" } else { ", which a link leads to" }
      fail BadName { message: "can't mask {place.name(schema)}{route}: {reason}" }
    }

    masks[place] = Mask { line: line.line, stand_in: line.stand_in }
  }
}

fn named_places(schema: Schema, line: MaskLine) -> Set<Place> {
  var places = Set<Place>()
  for target in line.targets {
    end = schema.end(schema.find_table(target.table), target.columns)
    for part in end.parts { places.add(Place { table: end.table, column: part.column }) }
  }

  places
}

// Adds each column that a link pairs with one of these, in either direction and onward.
fn spread(links: [Link], take places: Set<Place>) -> Set<Place> {
  all_pairs = links.flat_map(link => pairs(link))
  while all_pairs.first_where(((a, b)) => places.has(a) != places.has(b)) is some((a, b)) {
    places.add(a)
    places.add(b)
  }

  places
}

// Returns each of a link's referring columns, with the parent's column that it has to match.
pub fn pairs(link: Link) -> List<(Place, Place)> {
  to = link.to else return []
  List.filled_by(to.parts.size, at => {
    child = Place { table: link.from.table, column: link.from.parts[at].column }
    (child, Place { table: to.table, column: to.parts[at].column })
  })
}

// Says why a column can't get this stand-in, if it can't.
fn objection(schema: Schema, earlier: Masks, place: Place, stand_in: Literal?) -> Text? {
  table = schema.tables[place.table]
  if table.columns[place.column].is_generated { return "it's a generated column" }
  if table.rowid == place.column { return "it's the table's rowid" }
  if earlier.get(place) is some(other) { return "line {other.line} masks it too" }
  if stand_in is some(:quoted(:text(text))) and text.contains(number_mark) { return none }

  ends = schema.links.flat_map(link => [some(link.from), link.to].filter_map(end => end))
  is_key = (ends + [schema.primary_key(place.table)]).any(end => {
    end.table == place.table and end.parts.any(part => part.column == place.column)
  })

  if not is_key { return none }
  "it's in a link or a primary key, so it needs a stand-in with {number_mark} in quotes"
}

// Writes `customers(name)`.
pub fn Place.name(self, schema: Schema) -> Text {
  "{schema.table_name(@table)}({shown(schema.tables[@table].columns[@column].name)})"
}
