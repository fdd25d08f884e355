// A recipe's requests, with their names looked up in the source's schema.
import ./database { KeyPart }
import ./recipe { Direction, Literal, Mistake, Request, Route }
import ./schema { End, Link, Schema, Unsuitable, keyless_note, table_named }
import ./values { Row, Value }

// Asks for rows of one table.
pub data Rule { line: Int, table: Size, action: Action, condition: Text? }

// A pick has either normalized primary keys or a condition.
pub type Action = pick(keys: Set<Row>) | follow(Follow)

// Goes along one link, from the rows of the rule `above`, which are at its `near` end.
pub data Follow { above: Size, near: End, far: End, direction: Direction, is_recursive: Bool }

// There's a rule for each request, in order, which asks for what that request does.
pub spec fn are_for(rules: [Rule], schema: Schema, requests: [Request]) -> Bool {
  opaque
  rules.size == requests.size
    and every at, rule in rules { rule.is_for(schema, rules[..at], requests[at]) }
}

spec fn Rule.is_for(self, schema: Schema, earlier: [Rule], request: Request) -> Bool {
  opaque
  table_named(schema.tables, request.table) == @table
    and @condition == request.condition
    and match (@action, request.action) {
      (:pick(keys), :pick(written)) => are_spelled(keys, schema, @table, written)
      (:follow(follow), :follow(route)) =>
        earlier.get(route.above) is some(above) and follow.takes(route, schema, above.table, @table)
      else => false
    }
}

spec fn are_spelled(keys: Set<Row>, schema: Schema, table: Size, written: [List<Literal>]) -> Bool {
  (every literals in written {
    resolve_key(schema, table, literals) returns key and keys.has(key)
  })
    and every key in keys {
      any literals in written {
        resolve_key(schema, table, literals) returns found and found == key
      }
    }
}

// It goes along one of the schema's links, in the direction that was asked for.
spec fn Follow.takes(self, route: Route, schema: Schema, start: Size, table: Size) -> Bool {
  (from, to) = if route.direction == :to_dependents { (@far, @near) } else { (@near, @far) }
  @above == route.above
    and @is_recursive == route.is_recursive
    and @near.table == start
    and @far.table == table
    and any link in schema.links { link.from == from and link.to == :end(to) }
}

pub fn resolve(schema: Schema, requests: [Request]) -> List<Rule> {
  claim if succeeds { are_for(result, schema, requests) }

  var rules = List<Rule>()
  for request in requests {
    rule = resolve_one(schema, rules, request) catch e {
      fail Mistake { line: request.line, message: e.message }
    }

    rules.push(rule)
  }

  rules
}

fn resolve_one(schema: Schema, earlier: [Rule], request: Request) -> Rule {
  claim if succeeds { result.is_for(schema, earlier, request) }

  table = schema.find_table(request.table)
  action: Action = match request.action {
    :pick(keys) => :pick(Set.of(keys.map(key => resolve_key(schema, table, key))))
    :follow(route) => :follow(resolve_route(schema, earlier[route.above].table, table, route))
  }

  Rule { line: request.line, table, action, condition: request.condition }
}

// Returns the normalized primary key that the literals spell.
pub fn resolve_key(schema: Schema, table: Size, literals: [Literal]) -> Row {
  key = schema.primary_key(table)
  if literals.size != key.parts.size {
    count = key.parts.size.with_noun("value", "values")
    fail Unsuitable { message: "a key of {schema.end_name(key)} has {count}" }
  }

  List.filled_by(literals.size, at => resolve_literal(literals[at], key.parts[at]))
}

fn resolve_literal(literal: Literal, part: KeyPart) -> Value {
  part.comparison.normalize(literal.value(part.comparison.affinity))
}

fn resolve_route(schema: Schema, start: Size, table: Size, route: Route) -> Follow {
  if route.is_recursive and start != table {
    fail Unsuitable { message: "`recursively` is only for a link from a table to itself" }
  }

  is_down = route.direction == :to_dependents
  (child, parent) = if is_down { (table, start) } else { (start, table) }
  (from, to) = only_link(schema, child, parent, route.by)
  (near, far) = if is_down { (to, from) } else { (from, to) }
  Follow {
    above: route.above,
    near,
    far,
    direction: route.direction,
    is_recursive: route.is_recursive,
  }
}

// Returns the ends of the link from `child` to `parent`. It never guesses between two, since the
// wrong one would bring rows that nobody asked for.
fn only_link(schema: Schema, child: Size, parent: Size, by: [Text]) -> (End, End) {
  claim if succeeds { are_ends(schema, child, parent, result) }

  wanted = columns(schema.end(child, by))
  links = schema.links.filter(link => {
    link.from.table == child and (by.is_empty() or Set.of(columns(link.from)) == Set.of(wanted))
  })

  found = links.filter_map(link => ends_if_to(link, parent))
  if found.is_empty() { fail no_link(schema, child, parent, by, links) }
  if found is [only] { return only }

  // The order of the columns only matters if there's nothing else to choose by.
  found.first_where(((from, _)) => columns(from) == wanted and can_name(from, found))
    else fail several_links(schema, child, parent, found)
}

fn ends_if_to(link: Link, parent: Size) -> (End, End)? {
  if link.to is :end(to) and to.table == parent { (link.from, to) } else { none }
}

fn is_keyless_to(link: Link, parent: Size) -> Bool {
  link.to is :nowhere(dead_end) and dead_end.cause == :keyless(parent)
}

// `links` are the child's, from the columns in any `by`. None of them reaches the parent.
fn no_link(schema: Schema, child: Size, parent: Size, by: [Text], links: [Link]) -> Unsuitable {
  parent_name = schema.table_name(parent)
  keyless = links.last_where(link => is_keyless_to(link, parent))
  if keyless is some(link) {
    return Unsuitable {
      message: "can't follow {schema.end_name(link.from)}: {keyless_note(parent_name)}",
    }
  }

  subject = if by.is_empty() {
    schema.table_name(child)
  } else {
    schema.end_name(schema.end(child, by))
  }

  Unsuitable {
    message: "{subject} has no link to {parent_name}. `with` finds rows that refer to those above,"
      + " `through` finds rows that those refer to, and `link` declares a missing foreign key",
  }
}

fn several_links(schema: Schema, child: Size, parent: Size, found: [(End, End)]) -> Unsuitable {
  start = "{schema.table_name(child)} has several links to {schema.table_name(parent)}"
  nameable = found.filter(((from, _)) => can_name(from, found))
  if nameable.is_empty() {
    return Unsuitable {
      message: "{start} from the same columns, so ask for these rows with a `pick … where`",
    }
  }

  choices = nameable.map(((from, _)) => "`by {schema.column_names(from)}`").join(" or ")
  Unsuitable { message: "{start}, so add {choices}" }
}

spec fn are_ends(schema: Schema, child: Size, parent: Size, ends: (End, End)) -> Bool {
  ends.0.table == child
    and ends.1.table == parent
    and any link in schema.links { link.from == ends.0 and link.to == :end(ends.1) }
}

// A `by` can't tell a link from another that has the same columns in the same order.
fn can_name(from: End, links: [(End, End)]) -> Bool {
  links.count(((other, _)) => columns(other) == columns(from)) == 1
}

fn columns(end: End) -> List<Size> { end.parts.map(part => part.column) }
