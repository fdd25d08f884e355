// Finds the references that lead to no row, or to other rows than they did. It asks SQLite nothing.
import ./schema { Link, Schema }
import ./values { Row }

// A row whose reference by this link leads nowhere.
pub data Broken { link: Link, row: Row }

// `rows` has each table's rows.
pub spec fn is_broken(link: Link, row: Row, rows: [List<Row>]) -> Bool {
  key = link.from.key(row) else return false
  :end(to) = link.to else return true
  to.table >= rows.size or every parent in rows[to.table] { to.key(parent) != key }
}

pub spec fn is_whole(links: [Link], rows: [List<Row>]) -> Bool {
  every link in links {
    link.from.table < rows.size
      and every row in rows[link.from.table] { not is_broken(link, row, rows) }
  }
}

spec fn are_listed(link: Link, children: [Row], rows: [List<Row>], found: [Broken]) -> Bool {
  every row in children {
    if is_broken(link, row, rows) { found.has(Broken { link, row }) }
  }
}

pub fn find_broken(links: [Link], rows: [List<Row>]) -> List<Broken> {
  // It finds nothing only if every reference leads to a row that's there.
  claim if result.is_empty() { is_whole(links, rows) }

  // It lists every broken reference, and not just some.
  claim every link in links { are_listed(link, rows[link.from.table], rows, result) }

  // It raises no false alarm.
  claim every broken in result { is_broken(broken.link, broken.row, rows) }

  var found = List<Broken>()
  for link in links {
    targets = target_keys(link, rows)
    for row in rows[link.from.table] {
      if link.from.key(row) is some(key) and not targets.has(key) {
        found.push(Broken { link, row })
      }
    }
  }

  found
}

fn target_keys(link: Link, rows: [List<Row>]) -> Set<Row> {
  claim every key: Row {
    result.has(key) == (link.to is :end(to) and any row in rows[to.table] { to.key(row) == key })
  }

  var keys = Set<Row>()
  :end(to) = link.to else return keys
  for row in rows[to.table] {
    if to.key(row) is some(key) { keys.add(key) }
  }

  keys
}

spec fn refers_to(link: Link, child: Row, parent: Row) -> Bool {
  link.to is :end(to) and link.from.key(child) is some(key) and to.key(parent) == key
}

spec fn row_at(rows: [List<Frozen<Row>>], table: Int, at: Int) -> Frozen<Row>? {
  (try rows.get(table)).get(at)
}

// Each reference by this link is still there, and leads to at least the rows that it did.
pub spec fn are_kept(link: Link, before: [List<Frozen<Row>>], after: [List<Frozen<Row>>]) -> Bool {
  opaque
  children = before.get(link.from.table) else return true
  every at, child in children {
    if link.from.key(child) is not none {
      row_at(after, link.from.table, at) is some(new_child)
        and link.from.key(new_child) is not none
        and keeps_parents(link, child, new_child, before, after)
    }
  }
}

spec fn keeps_parents(
  link: Link,
  child: Row,
  new_child: Row,
  before: [List<Frozen<Row>>],
  after: [List<Frozen<Row>>],
) -> Bool {
  :end(to) = link.to else return true
  parents = before.get(to.table) else return true
  every at, parent in parents {
    if refers_to(link, child, parent) {
      row_at(after, to.table, at) is some(new_parent) and refers_to(link, new_child, new_parent)
    }
  }
}

// `before` and `after` have the same rows of each table, in the same order, but some values differ.
// Returns the position of a row whose reference by this link leads to other rows than it did.
pub fn find_moved(link: Link, before: [List<Frozen<Row>>], after: [List<Frozen<Row>>]) -> Int? {
  claim if result is none {
    are_kept(link, before, after) and are_kept(link, after, before)
  }

  find_lost(link, before, after) else find_lost(link, after, before)
}

// Looks for a reference that's gone, or that no longer leads to one of its parents.
fn find_lost(link: Link, before: [List<Frozen<Row>>], after: [List<Frozen<Row>>]) -> Int? {
  claim if result is none { are_kept(link, before, after) }

  new_keys = new_parent_keys(link, before, after)
  for at, row in before[link.from.table] {
    key = link.from.key(row) else continue
    new_key = link.from.key(after[link.from.table][at]) else return at
    if new_keys.get(key) is some(parents_key) and parents_key != new_key { return at }
  }

  none
}

// Returns what each key of a parent becomes. That's none if the parents that had it now differ.
fn new_parent_keys(
  link: Link,
  before: [List<Frozen<Row>>],
  after: [List<Frozen<Row>>],
) -> Map<Row, Row?> {
  claim if link.to is :end(to) {
    every at, row in before[to.table] {
      if to.key(row) is some(key) {
        result.get(key) is some(new_key)
          and (new_key is none
            or (row_at(after, to.table, at) is some(new_row) and new_key == to.key(new_row)))
      }
    }
  }

  var new_keys = Map<Row, Row?>()
  :end(to) = link.to else return new_keys
  for at, row in before[to.table] {
    key = to.key(row) else continue
    new_key = to.key(after[to.table][at])
    differs = new_keys.get(key) is some(earlier) and earlier != new_key
    new_keys[key] = if differs { none } else { new_key }
  }

  new_keys
}

// Lists where each reference is, under a heading that says whose they are.
pub fn describe(database_name: Str, schema: Schema, all: [Broken]) -> Text {
  var text = "{database_name} has {all.size.with_noun("broken reference", "broken references")}:\n"
  for broken in all {
    from = broken.link.from
    missing = match broken.link.to {
      :end(to) => "there's no such row in {schema.end_name(to)}"
      :nowhere(dead_end) => dead_end.describe()
    }

    text.add("  {schema.row_name(from.table, broken.row)} has {schema.column_names(from)}")
    text.add(" = {values.literals(from.values(broken.row))}, but {missing}\n")
  }

  text
}
