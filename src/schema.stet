// A database's tables, and the links between them: its own foreign keys, and a recipe's.
import printf
import ./database { ForeignKey, KeyPart, Table, VirtualTable }
import ./recipe { DeclaredLink, Mistake }
import ./values { Row, Value }

// Some columns of a table, at one end of a link.
pub data End { table: Size, parts: List<KeyPart> }

// Both ends compare by the parent's rules, as in SQLite. SQLite lets a foreign key name a table or
// a column that doesn't exist, or a virtual table. Then `to` is none, and every reference by this
// link is broken. So it is if the key is vague, with no parent columns and no primary key to go by.
pub data Link { from: End, to: End?, parent_name: Text, is_vague: Bool = false }

pub data Schema { tables: List<Table>, virtual_tables: List<VirtualTable>, links: List<Link> }

// Two rows are linked if they have the same key at their ends of a link. This is none if any of
// the columns is NULL, since then the row refers to nothing.
pub fn End.key(self, row: Row) -> Row? {
  // No reference is overlooked, and every column of it counts.
  claim (result is none) == any part in @parts { row.get(part.column) is some(:null) }
  claim if result is some(key) {
    key.size == @parts.size
      and every at, part in @parts { key[at] == part.comparison.normalize(row[part.column]) }
  }

  if @parts.any(part => row[part.column] is :null) { return none }
  @parts.map(part => part.comparison.normalize(row[part.column]))
}

// Returns what the row has in these columns, as it's stored.
pub fn End.values(self, row: Row) -> List<Value> { @parts.map(part => row[part.column]) }

// There's a link for each foreign key and each declared link, and there's no other. But a vague
// key's leads nowhere, and it has none if a declared link takes its place.
pub spec fn Schema.has_links_for(self, declared: [DeclaredLink]) -> Bool {
  opaque
  has_foreign_keys(@tables, @links, declared)
    and (every line in declared {
      any link in @links { is_declared(@tables, link, line) }
    })
    and every link in @links { has_grounds(@tables, link, declared) }
}

spec fn has_foreign_keys(tables: [Table], links: [Link], declared: [DeclaredLink]) -> Bool {
  every child, table in tables {
    every key in table.foreign_keys {
      is_replaced(tables, table, key, declared)
        or any link in links { is_foreign_key(tables, link, child, key) }
    }
  }
}

spec fn has_grounds(tables: [Table], link: Link, declared: [DeclaredLink]) -> Bool {
  child = tables.get(link.from.table) else return false
  (any key in child.foreign_keys {
    is_foreign_key(tables, link, link.from.table, key)
      and not is_replaced(tables, child, key, declared)
  }) or any line in declared { is_declared(tables, link, line) }
}

spec fn is_foreign_key(tables: [Table], link: Link, child: Int, key: ForeignKey) -> Bool {
  if not lacks_parent_key(tables, key) { return stands_for(tables, link, child, key) }
  link.from.table == child and has_columns(tables, link.from, key.columns) and link.to is none
}

spec fn is_replaced(
  tables: [Table],
  child: Table,
  key: ForeignKey,
  declared: [DeclaredLink],
) -> Bool {
  lacks_parent_key(tables, key) and any line in declared { joins_the_same(line, child, key) }
}

spec fn lacks_parent_key(tables: [Table], key: ForeignKey) -> Bool {
  key.parent_columns.is_empty()
    and table_named(tables, key.parent) is some(parent)
    and not tables[parent].declares_primary_key
}

spec fn is_declared(tables: [Table], link: Link, line: DeclaredLink) -> Bool {
  table_named(tables, line.child) is some(child) and stands_for(tables, link, child, line.key)
}

// The link goes from the key's columns to its parent's, and compares as the parent does. It only
// leads nowhere if there's no such parent.
spec fn stands_for(tables: [Table], link: Link, child: Int, key: ForeignKey) -> Bool {
  opaque
  link.from.table == child and has_columns(tables, link.from, key.columns) and match link.to {
    some(to) => is_parent(tables, to, key)
      and to.parts.size == link.from.parts.size
      and every at, part in to.parts { link.from.parts[at].comparison == part.comparison }
    none => not has_parent(tables, key)
  }
}

spec fn is_parent(tables: [Table], to: End, key: ForeignKey) -> Bool {
  if table_named(tables, key.parent) != to.table { return false }
  if key.parent_columns.is_empty() { return to.parts == tables[to.table].primary_key }
  has_columns(tables, to, key.parent_columns) and compares_as_stored(tables, to)
}

spec fn has_parent(tables: [Table], key: ForeignKey) -> Bool {
  number = table_named(tables, key.parent) else return false
  parent = tables[number]
  if key.parent_columns.is_empty() { return parent.primary_key.size == key.columns.size }
  key.parent_columns.size == key.columns.size
    and every name in key.parent_columns { column_named(parent, name) is not none }
}

// Rows only come along by links. One that leads to a table with no primary key is there because a
// `link` line asks for it, or because a foreign key names that table's columns.
pub proof fn no_parent_is_guessed(schema: Schema, declared: [DeclaredLink], link: Link) {
  require schema.has_links_for(declared) and schema.links.has(link)
  require link.to is some(to)
    and schema.tables.get(to.table) is some(parent)
    and not parent.declares_primary_key
  claim (any line in declared { is_declared(schema.tables, link, line) })
    or any key in schema.tables[link.from.table].foreign_keys {
      key.parent_columns.size > 0 and stands_for(schema.tables, link, link.from.table, key)
    }
}

pub spec fn has_columns(tables: [Table], end: End, names: [Text]) -> Bool {
  tables.get(end.table) is some(table)
    and end.parts.size == names.size
    and every at, name in names { column_named(table, name) == end.parts[at].column }
}

spec fn compares_as_stored(tables: [Table], end: End) -> Bool {
  tables.get(end.table) is some(table) and every part in end.parts {
    table.columns.get(part.column) is some(column) and part.comparison == column.comparison
  }
}

pub spec fn table_named(tables: [Table], name: Str) -> Int? {
  tables.find_where(table => table.name.equals_no_case_ascii(name))
}

pub spec fn column_named(table: Table, name: Str) -> Int? {
  table.columns.find_where(column => column.name.equals_no_case_ascii(name))
}

pub fn Schema.new(
  take tables: List<Table>,
  take virtual_tables: List<VirtualTable>,
  declared: [DeclaredLink],
) -> Schema {
  claim if succeeds {
    result.tables == old tables and result.has_links_for(declared)
  }

  var schema = Schema { tables, virtual_tables, links: [] }, links = List<Link>()
  for child, table in schema.tables {
    for key in table.foreign_keys {
      from = schema.end(child, key.columns) catch _ { panic("SQLite checks a child's columns") }
      if not schema.is_vague(key) {
        link = schema.link(from, key) catch _ { Link { from, to: none, parent_name: key.parent } }
        add_if_new(edit links, link)
      } else if not declared.any(line => joins_the_same(line, table, key)) {
        add_if_new(edit links, Link { from, to: none, parent_name: key.parent, is_vague: true })
      }
    }
  }

  for link in declared {
    {
      from = schema.end(schema.find_table(link.child), link.key.columns)
      add_if_new(edit links, schema.link(from, link.key))
    } catch e {
      fail Mistake { line: link.line, message: e.message }
    }
  }

  schema.links = links
  schema
}

// To a `link` line, a parent with no primary key offers its rowid. To a foreign key, it doesn't.
fn Schema.is_vague(self, key: ForeignKey) -> Bool {
  parent = @find_table(key.parent) catch _ { return false }
  key.parent_columns.is_empty() and not @tables[parent].declares_primary_key
}

// The line goes from the key's columns, in any order, to the key's parent.
fn joins_the_same(line: DeclaredLink, child: Table, key: ForeignKey) -> Bool {
  line.child.equals_no_case_ascii(child.name)
    and line.key.parent.equals_no_case_ascii(key.parent)
    and in_order(line.key.columns) == in_order(key.columns)
}

fn in_order(names: [Text]) -> List<Text> { names.map(name => name.lower_ascii()).sorted() }

fn add_if_new(edit links: List<Link>, take link: Link) {
  if not links.has(link) { links.push(link) }
}

pub data BadName { message: Text }

// SQLite ignores the case of ASCII letters in names.
pub fn Schema.find_table(self, name: Str) -> Size {
  claim table_named(@tables, name) == if succeeds { result } else { none }

  @tables.find_where(table => table.name.equals_no_case_ascii(name))
    else fail BadName { message: @virtual_note(name) else "there's no table named {shown(name)}" }
}

// Says why a table can't be used, if that's because it's virtual.
pub fn Schema.virtual_note(self, name: Str) -> Text? {
  table = try @virtual_tables.first_where(each => each.name.equals_no_case_ascii(name))
  "{shown(table.name)} is a virtual table, whose rows aren't copied"
}

// Says why a vague key leads nowhere, and what to do about it.
pub fn vague_note(parent: Str) -> Text {
  "{shown(parent)} has no primary key, and the foreign key names none of its columns."
    + " A `link` line can say what's meant"
}

pub fn Schema.end(self, table: Size, names: [Text]) -> End {
  claim succeeds == every name in names { column_named(@tables[table], name) is not none }
  claim if succeeds {
    result.table == table
      and has_columns(@tables, result, names)
      and compares_as_stored(@tables, result)
  }

  columns = @tables[table].columns
  var parts = List<KeyPart>()
  for name in names {
    column = columns.find_where(each => each.name.equals_no_case_ascii(name))
      else fail BadName { message: "{@table_name(table)} has no column named {shown(name)}" }

    parts.push(KeyPart { column, comparison: columns[column].comparison })
  }

  End { table, parts }
}

pub fn Schema.primary_key(self, table: Size) -> End {
  End { table, parts: @tables[table].primary_key }
}

fn Schema.link(self, take from: End, key: ForeignKey) -> Link {
  proved require has_columns(@tables, from, key.columns)
  claim succeeds == has_parent(@tables, key)
  claim if succeeds {
    result.from.table == old from.table and stands_for(@tables, result, old from.table, key)
  }

  parent = @find_table(key.parent)
  is_implicit = key.parent_columns.is_empty()
  to = if is_implicit { @primary_key(parent) } else { @end(parent, key.parent_columns) }
  if to.parts.size != from.parts.size {
    fail BadName { message: "{@end_name(from)} and {@end_name(to)} differ in length" }
  }

  for at, part in to.parts { from.parts[at].comparison = part.comparison }
  Link { from, to, parent_name: @tables[parent].name }
}

// Makes a name from a database safe to print.
pub fn shown(name: Str) -> Text { printf.replace_control_chars(name) }

pub fn Schema.table_name(self, table: Size) -> Text { shown(@tables[table].name) }

// Writes `order_id, line`.
pub fn Schema.column_names(self, end: End) -> Text {
  end.parts.map(part => shown(@tables[end.table].columns[part.column].name)).join(", ")
}

// Writes `line_items(order_id, line)`.
pub fn Schema.end_name(self, end: End) -> Text { "{@table_name(end.table)}({@column_names(end)})" }

// Writes `line_items (13, 2)`, as a `pick` line would name the row.
pub fn Schema.row_name(self, table: Size, row: Row) -> Text {
  key = @primary_key(table).values(row)
  name = "{@table_name(table)} {values.literals(key)}"
  if not key.has(:null) { return name }

  // Several rows may have this key.
  "{name} (rowid {values.literals(@identity(table, row))})"
}

pub fn Schema.identity(self, table: Size, row: Row) -> Row {
  claim @identifies(table, row, result)

  @tables[table].identity.map(column => row[column])
}

// Returns where each of a table's rows is in the list, by its identity.
pub fn Schema.positions(self, table: Size, rows: [Frozen<Row>]) -> Map<Row, Size> {
  claim every identity, at in result { at < rows.size and @identifies(table, rows[at], identity) }

  var positions = Map<Row, Size>()
  for at, row in rows { positions[@identity(table, row)] = at }
  positions
}

pub spec fn Schema.identifies(self, table: Int, row: Row, identity: Row) -> Bool {
  @tables.get(table) is some(found)
    and identity.size == found.identity.size
    and every at, column in found.identity { row.get(column) == identity[at] }
}
