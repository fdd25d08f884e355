// Which columns are masked: a recipe's `mask` lines, with their names looked up in the source's
// schema, and spread along its links.
import ./recipe { Literal, MaskLine, Mistake }
import ./schema { Link, Schema, Unsuitable, column_named, shown, table_named }

// A column of a table, by their positions.
pub data Place { table: Size, column: Size }

// `stand_in` is none for `as null`.
pub data Mask { line: Int, stand_in: Literal? }

// The masked columns, in the order of their lines.
pub type Masks = Map<Place, Mask>

pub const number_mark = "\{n}"

// Each column that a line names has that line's mask, and so has each that a link pairs with one.
pub spec fn are_for(masks: Masks, schema: Schema, lines: [MaskLine]) -> Bool {
  opaque
  (every line in lines { covers(masks, schema, line) })
    and is_spread(masks, schema.links)
    and (lines.size > 0 or masks.is_empty())
}

spec fn is_spread(masks: Masks, links: [Link]) -> Bool {
  every link in links {
    every pair in pairs(link) { masks.get(pair.0) == masks.get(pair.1) }
  }
}

spec fn covers(masks: Masks, schema: Schema, line: MaskLine) -> Bool {
  every target in line.targets {
    every name in target.columns {
      place_named(schema, target.table, name) is some(place)
        and masks.get(place) is some(mask)
        and mask.line == line.line
        and mask.stand_in == line.stand_in
    }
  }
}

spec fn place_named(schema: Schema, table_name: Str, name: Str) -> Place? {
  table = try table_named(schema.tables, table_name)
  Place { table, column: try column_named(schema.tables[table], name) }
}

pub fn resolve(schema: Schema, lines: [MaskLine]) -> Masks {
  claim if succeeds { are_for(result, schema, lines) }

  var masks = Map<Place, Mask>()
  for line in lines {
    add_line(schema, line, edit masks) catch e {
      fail Mistake { line: line.line, message: e.message }
    }
  }

  masks
}

fn add_line(schema: Schema, line: MaskLine, edit masks: Masks) {
  claim if succeeds { covers(masks, schema, line) }
  claim if succeeds and is_spread(old masks, schema.links) { is_spread(masks, schema.links) }
  claim if succeeds {
    every place, earlier in old masks { masks.get(place) == earlier }
  }

  named = named_places(schema, line)
  reached = spread(schema.links, named)
  mask = Mask { line: line.line, stand_in: line.stand_in }
  for place in reached {
    invariant every each: Place {
      if reached.has(each) and not _rest.has(each) {
        masks.get(each) == mask and not (old masks).has(each)
      } else {
        masks.get(each) == (old masks).get(each)
      }
    }

    if objection(schema, masks, place, line.stand_in) is some(reason) {
      route = if named.has(place) { "" } else { ", which a link leads to" }
      fail Unsuitable { message: "can't mask {place.name(schema)}{route}: {reason}" }
    }

    masks[place] = mask
  }
}

fn named_places(schema: Schema, line: MaskLine) -> Set<Place> {
  claim if succeeds {
    every target in line.targets {
      every name in target.columns {
        place_named(schema, target.table, name) is some(place) and result.has(place)
      }
    }
  }

  var places = Set<Place>()
  for target in line.targets {
    end = schema.end(schema.find_table(target.table), target.columns)
    for part in end.parts { places.add(Place { table: end.table, column: part.column }) }
  }

  places
}

// Adds each column that a link pairs with one of these, in either direction and onward.
fn spread(links: [Link], take places: Set<Place>) -> Set<Place> {
  claim every place in old places { result.has(place) }
  claim every link in links {
    every pair in pairs(link) { result.has(pair.0) == result.has(pair.1) }
  }

  all_pairs = links.flat_map(link => pairs(link))
  while all_pairs.first_where(((a, b)) => places.has(a) != places.has(b)) is some((a, b)) {
    places.add(a)
    places.add(b)
  }

  places
}

// Returns each of a link's referring columns, with the parent's column that it has to match.
pub fn pairs(link: Link) -> List<(Place, Place)> {
  claim result.size == if link.to is :end(to) { to.parts.size } else { 0 }
  claim if link.to is :end(to) {
    every at, pair in result {
      pair.0.table == link.from.table
        and link.from.parts.get(at)?.column == pair.0.column
        and pair.1.table == to.table
        and to.parts[at].column == pair.1.column
    }
  }

  :end(to) = link.to else return []
  List.filled_by(to.parts.size, at => {
    child = Place { table: link.from.table, column: link.from.parts[at].column }
    (child, Place { table: to.table, column: to.parts[at].column })
  })
}

// Says why a column can't get this stand-in, if it can't.
fn objection(schema: Schema, earlier: Masks, place: Place, stand_in: Literal?) -> Text? {
  claim if result is none { not earlier.has(place) }

  table = schema.tables[place.table]
  if table.columns[place.column].is_generated { return "it's a generated column" }
  if table.rowid == place.column { return "it's the table's rowid" }
  if earlier.get(place) is some(other) { return "line {other.line} masks it too" }
  if stand_in is some(:quoted(:text(text))) and text.contains(number_mark) { return none }

  ends = schema.links.flat_map(link => link.ends())
  is_key = (ends + [schema.primary_key(place.table)]).any(end => {
    end.table == place.table and end.parts.any(part => part.column == place.column)
  })

  if not is_key { return none }
  "it's in a link or a primary key, so it needs a stand-in with {number_mark} in quotes"
}

// Writes `customers(name)`.
pub fn Place.name(self, schema: Schema) -> Text {
  "{schema.table_name(@table)}({shown(schema.tables[@table].columns[@column].name)})"
}
