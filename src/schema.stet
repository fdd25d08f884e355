// A database's tables, and the links between them: its own foreign keys, and a recipe's.
import printf
import ./database { ForeignKey, KeyPart, Table, VirtualTable }
import ./problems { Problem }
import ./recipe { DeclaredLink, Mistake }
import ./values { Row, Value }

// Some columns of a table, at one end of a link.
pub data End { table: Size, parts: List<KeyPart> }

// Both ends compare by the parent's rules, as in SQLite.
pub data Link { from: End, to: Destination }

// SQLite accepts a foreign key that leads nowhere. Every reference by one is broken.
pub type Destination = end(End) | nowhere(DeadEnd)

// `parent` is spelled as the foreign key has it.
pub data DeadEnd { parent: Text, cause: Cause }

pub type Cause =
  | missing                // There's no such table, or it has no such key.
  | virtual(VirtualTable)  // The parent's rows aren't copied.
  | keyless(parent: Size)  // The key names no columns of the parent, which has no primary key.

pub data Schema { tables: List<Table>, virtual_tables: List<VirtualTable>, links: List<Link> }

// Two rows are linked if they have the same key at their ends of a link. This is none if any of
// the columns is NULL, since then the row refers to nothing.
pub fn End.key(self, row: Row) -> Row? {
  // No reference is overlooked, and every column of it counts.
  claim (result is none) == any part in @parts { row.get(part.column) is some(:null) }
  claim if result is some(key) {
    key.size == @parts.size
      and every at, part in @parts { key[at] == part.comparison.normalize(row[part.column]) }
  }

  if @parts.any(part => row[part.column] is :null) { return none }
  @parts.map(part => part.comparison.normalize(row[part.column]))
}

// Returns what the row has in these columns, as it's stored.
pub fn End.values(self, row: Row) -> List<Value> { @parts.map(part => row[part.column]) }

pub fn Link.ends(self) -> List<End> {
  if @to is :end(to) { [@from, to] } else { [@from] }
}

// There's a link for each foreign key and each declared link, and there's no other. But a keyless
// key's leads nowhere, and it has none if a declared link takes its place.
pub spec fn Schema.has_links_for(self, declared: [DeclaredLink]) -> Bool {
  opaque
  has_foreign_keys(@tables, @links, declared)
    and (every line in declared {
      any link in @links { is_declared(@tables, link, line) }
    })
    and every link in @links { has_grounds(@tables, link, declared) }
}

spec fn has_foreign_keys(tables: [Table], links: [Link], declared: [DeclaredLink]) -> Bool {
  every child, table in tables {
    every key in table.foreign_keys {
      is_replaced(tables, table, key, declared)
        or any link in links { is_foreign_key(tables, link, child, key) }
    }
  }
}

spec fn has_grounds(tables: [Table], link: Link, declared: [DeclaredLink]) -> Bool {
  child = tables.get(link.from.table) else return false
  (any key in child.foreign_keys {
    is_foreign_key(tables, link, link.from.table, key)
      and not is_replaced(tables, child, key, declared)
  }) or any line in declared { is_declared(tables, link, line) }
}

spec fn is_foreign_key(tables: [Table], link: Link, child: Int, key: ForeignKey) -> Bool {
  if not is_keyless(tables, key) { return stands_for(tables, link, child, key) }
  link.from.table == child
    and has_columns(tables, link.from, key.columns)
    and link.to is :nowhere(_)
}

spec fn is_replaced(
  tables: [Table],
  child: Table,
  key: ForeignKey,
  declared: [DeclaredLink],
) -> Bool {
  is_keyless(tables, key) and any line in declared { joins_the_same(line, child, key) }
}

spec fn is_keyless(tables: [Table], key: ForeignKey) -> Bool {
  key.parent_columns.is_empty()
    and table_named(tables, key.parent) is some(parent)
    and not tables[parent].declares_primary_key
}

spec fn is_declared(tables: [Table], link: Link, line: DeclaredLink) -> Bool {
  table_named(tables, line.child) is some(child) and stands_for(tables, link, child, line.key)
}

// The link goes from the key's columns to its parent's, and compares as the parent does. It only
// leads nowhere if there's no such parent.
spec fn stands_for(tables: [Table], link: Link, child: Int, key: ForeignKey) -> Bool {
  opaque
  link.from.table == child and has_columns(tables, link.from, key.columns) and match link.to {
    :end(to) => is_parent(tables, to, key)
      and to.parts.size == link.from.parts.size
      and every at, part in to.parts { link.from.parts[at].comparison == part.comparison }
    :nowhere(_) => not has_parent(tables, key)
  }
}

spec fn is_parent(tables: [Table], to: End, key: ForeignKey) -> Bool {
  if table_named(tables, key.parent) != to.table { return false }
  if key.parent_columns.is_empty() { return to.parts == tables[to.table].primary_key }
  has_columns(tables, to, key.parent_columns) and compares_as_stored(tables, to)
}

spec fn has_parent(tables: [Table], key: ForeignKey) -> Bool {
  number = table_named(tables, key.parent) else return false
  parent = tables[number]
  if key.parent_columns.is_empty() { return parent.primary_key.size == key.columns.size }
  key.parent_columns.size == key.columns.size
    and every name in key.parent_columns { column_named(parent, name) is not none }
}

// Rows only come along by links. One that leads to a table with no primary key is there because a
// `link` line asks for it, or because a foreign key names that table's columns.
pub proof fn no_parent_is_guessed(schema: Schema, declared: [DeclaredLink], link: Link) {
  require schema.has_links_for(declared) and schema.links.has(link)
  require link.to is :end(to)
    and schema.tables.get(to.table) is some(parent)
    and not parent.declares_primary_key
  claim (any line in declared { is_declared(schema.tables, link, line) })
    or any key in schema.tables[link.from.table].foreign_keys {
      key.parent_columns.size > 0 and stands_for(schema.tables, link, link.from.table, key)
    }
}

pub spec fn has_columns(tables: [Table], end: End, names: [Text]) -> Bool {
  tables.get(end.table) is some(table)
    and end.parts.size == names.size
    and every at, name in names { column_named(table, name) == end.parts[at].column }
}

spec fn compares_as_stored(tables: [Table], end: End) -> Bool {
  tables.get(end.table) is some(table) and every part in end.parts {
    table.columns.get(part.column) is some(column) and part.comparison == column.comparison
  }
}

pub spec fn table_named(tables: [Table], name: Str) -> Int? {
  tables.find_where(table => table.name.equals_no_case_ascii(name))
}

pub spec fn column_named(table: Table, name: Str) -> Int? {
  table.columns.find_where(column => column.name.equals_no_case_ascii(name))
}

pub fn Schema.new(
  take tables: List<Table>,
  take virtual_tables: List<VirtualTable>,
  declared: [DeclaredLink],
) -> Schema {
  claim if succeeds {
    result.tables == old tables and result.has_links_for(declared)
  }

  var schema = Schema { tables, virtual_tables, links: [] }, links = List<Link>()
  for child, table in schema.tables {
    for key in table.foreign_keys {
      from = schema.end(child, key.columns) catch _ { panic("SQLite checks a child's columns") }
      if schema.keyless_parent(key) is some(parent) {
        if declared.any(line => joins_the_same(line, table, key)) { continue }
        add_if_new(edit links, link_to_nowhere(from, key, :keyless(parent)))
      } else {
        link = schema.link(from, key) catch _ { link_to_nowhere(from, key, schema.absence(key)) }
        add_if_new(edit links, link)
      }
    }
  }

  for link in declared {
    {
      from = schema.end(schema.find_table(link.child), link.key.columns)
      add_if_new(edit links, schema.link(from, link.key))
    } catch e {
      fail Mistake { line: link.line, message: e.message }
    }
  }

  schema.links = links
  schema
}

// Returns the parent of a foreign key that's keyless. To a `link` line, that parent would offer its
// rowid.
fn Schema.keyless_parent(self, key: ForeignKey) -> Size? {
  parent = @find_table(key.parent) catch _ { return none }
  if not key.parent_columns.is_empty() or @tables[parent].declares_primary_key { return none }
  parent
}

// Says why the columns that a foreign key leads to weren't found.
fn Schema.absence(self, key: ForeignKey) -> Cause {
  if @virtual_table(key.parent) is some(table) { :virtual(table) } else { :missing }
}

fn link_to_nowhere(take from: End, key: ForeignKey, take cause: Cause) -> Link {
  Link { from, to: :nowhere(DeadEnd { parent: key.parent, cause }) }
}

// The line goes from the key's columns, in any order, to the key's parent.
fn joins_the_same(line: DeclaredLink, child: Table, key: ForeignKey) -> Bool {
  line.child.equals_no_case_ascii(child.name)
    and line.key.parent.equals_no_case_ascii(key.parent)
    and in_order(line.key.columns) == in_order(key.columns)
}

fn in_order(names: [Text]) -> List<Text> { names.map(name => name.lower_ascii()).sorted() }

fn add_if_new(edit links: List<Link>, take link: Link) {
  if not links.has(link) { links.push(link) }
}

// Something that she asked for doesn't suit the schema, such as a name, a key, a link or a
// stand-in. If it's in a recipe, a caller that knows the line makes a Mistake of it.
pub data Unsuitable { message: Text }

// SQLite ignores the case of ASCII letters in names.
pub fn Schema.find_table(self, name: Str) -> Size {
  claim table_named(@tables, name) == if succeeds { result } else { none }

  if @tables.find_where(table => table.name.equals_no_case_ascii(name)) is some(at) { return at }
  if @virtual_table(name) is some(table) { fail Unsuitable { message: virtual_note(table) } }
  fail Unsuitable { message: "there's no table named {shown(name)}" }
}

fn Schema.virtual_table(self, name: Str) -> VirtualTable? {
  @virtual_tables.first_where(table => table.name.equals_no_case_ascii(name))
}

pub fn DeadEnd.describe(self) -> Text {
  match @cause {
    :missing => "the table {shown(@parent)} doesn't exist, or lacks that key"
    :virtual(table) => virtual_note(table)
    :keyless(_) => keyless_note(@parent)
  }
}

fn virtual_note(table: VirtualTable) -> Text {
  "{shown(table.name)} is a virtual table, whose rows aren't copied"
}

// Says why a keyless foreign key leads nowhere, and what to do about it.
pub fn keyless_note(parent: Str) -> Text {
  "{shown(parent)} has no primary key, and the foreign key names none of its columns."
    + " A `link` line can say what's meant"
}

pub fn Schema.end(self, table: Size, names: [Text]) -> End {
  claim succeeds == every name in names { column_named(@tables[table], name) is not none }
  claim if succeeds {
    result.table == table
      and has_columns(@tables, result, names)
      and compares_as_stored(@tables, result)
  }

  columns = @tables[table].columns
  var parts = List<KeyPart>()
  for name in names {
    column = columns.find_where(each => each.name.equals_no_case_ascii(name))
      else fail Unsuitable { message: "{@table_name(table)} has no column named {shown(name)}" }

    parts.push(KeyPart { column, comparison: columns[column].comparison })
  }

  End { table, parts }
}

pub fn Schema.primary_key(self, table: Size) -> End {
  End { table, parts: @tables[table].primary_key }
}

fn Schema.link(self, take from: End, key: ForeignKey) -> Link {
  proved require has_columns(@tables, from, key.columns)
  claim succeeds == has_parent(@tables, key)
  claim if succeeds {
    result.from.table == old from.table and stands_for(@tables, result, old from.table, key)
  }

  parent = @find_table(key.parent)
  is_implicit = key.parent_columns.is_empty()
  to = if is_implicit { @primary_key(parent) } else { @end(parent, key.parent_columns) }
  if to.parts.size != from.parts.size {
    fail Unsuitable { message: "{@end_name(from)} and {@end_name(to)} differ in length" }
  }

  for at, part in to.parts { from.parts[at].comparison = part.comparison }
  Link { from, to: :end(to) }
}

// Makes a name from a database safe to print.
pub fn shown(name: Str) -> Text { printf.replace_control_chars(name) }

pub fn Schema.table_name(self, table: Size) -> Text { shown(@tables[table].name) }

// Writes `order_id, line`.
pub fn Schema.column_names(self, end: End) -> Text {
  end.parts.map(part => shown(@tables[end.table].columns[part.column].name)).join(", ")
}

// Writes `line_items(order_id, line)`.
pub fn Schema.end_name(self, end: End) -> Text { "{@table_name(end.table)}({@column_names(end)})" }

// Writes `line_items (13, 2)`, as a `pick` line would name the row.
pub fn Schema.row_name(self, table: Size, row: Row) -> Text {
  key = @primary_key(table).values(row)
  name = "{@table_name(table)} {values.literals(key)}"
  if not key.has(:null) { return name }

  // Several rows may have this key.
  "{name} (rowid {values.literals(@identity(table, row))})"
}

// A row of the source that its own table won't store. `reason` is SQLite's.
pub fn Schema.unstorable_row(self, table: Size, row: Row, reason: Str) -> Problem {
  Problem { message: "SQLite won't store {@row_name(table, row)} as it is in the source: {reason}" }
}

pub fn Schema.identity(self, table: Size, row: Row) -> Row {
  claim @identifies(table, row, result)

  @tables[table].identity.map(column => row[column])
}

// Returns where each of a table's rows is in the list, by its identity.
pub fn Schema.positions(self, table: Size, rows: [Frozen<Row>]) -> Map<Row, Size> {
  claim every identity, at in result { at < rows.size and @identifies(table, rows[at], identity) }

  var positions = Map<Row, Size>()
  for at, row in rows { positions[@identity(table, row)] = at }
  positions
}

pub spec fn Schema.identifies(self, table: Int, row: Row, identity: Row) -> Bool {
  @tables.get(table) is some(found)
    and identity.size == found.identity.size
    and every at, column in found.identity { row.get(column) == identity[at] }
}
