// The rows that will be in a fixture, and the steps that led to each. A row can only be added with
// a good reason, whatever the planner or Python comes up with.
import ./problems { Problem }
import ./rules { Rule }
import ./schema { End, Schema }
import ./values { Row }

// `from` is the position of an earlier step.
pub type Reason =
  | picked(rule: Size)              // A `pick` line names it.
  | asked(rule: Size, from: Size)   // A `with` or `through` line leads to it.
  | needed(link: Size, from: Size)  // Another row refers to it.

// A row may be reached by several steps.
pub data Step { table: Size, row: Frozen<Row>, reason: Reason }

pub type Selection {
  pub readonly schema: Schema,
  pub readonly rules: List<Rule>,
  pub readonly steps: List<Step> = [],

  // The first step to each row, by the row's table and identity.
  pub readonly rows: Map<(Size, Row), Size> = Map(),
}
  claim every at, step in @steps { is_justified(@schema, @rules, @steps[..at], step) }

  // `rows`, which is what gets written, has each step's row, and no other.
  claim every place, at in @rows { at < @steps.size and is_at(@schema, @steps[at], place) }
  claim every step in @steps {
    any _, at in @rows { at < @steps.size and @steps[at].is_of(step.table, step.row) }
  }

spec fn is_at(schema: Schema, step: Step, place: (Size, Row)) -> Bool {
  place.0 == step.table and schema.identifies(step.table, step.row, place.1)
}

pub spec fn Step.is_of(self, table: Int, row: Row) -> Bool {
  @table == table and @row[..] == row[..]
}

pub spec fn Selection.holds(self, table: Int, row: Row) -> Bool {
  any step in @steps { step.is_of(table, row) }
}

pub spec fn Selection.is_for(self, schema: Schema, rules: [Rule]) -> Bool {
  @schema == schema and @rules == rules
}

pub fn Selection.new(take schema: Schema, take rules: List<Rule>) -> Selection {
  Selection { schema, rules }
}

// Returns the new step's position.
pub fn Selection.add(edit self, take step: Step) -> Size {
  require is_justified(@schema, @rules, @steps, step)
  claim @is_for(old @schema, old @rules)
  claim if succeeds {
    result == old @steps.size and @steps == old @steps + [old step]
  }

  at = @steps.size
  if not @has(step.table, step.row) {
    @rows[(step.table, @schema.identity(step.table, step.row))] = at
  }

  @steps.push(step)
  at
}

// Fails if the row came earlier with other values, as it can if the source is read without locks.
pub fn Selection.has(self, table: Size, row: Row) -> Bool {
  claim if succeeds { result == @holds(table, row) }

  at = @rows.get((table, @schema.identity(table, row))) else return false
  if @steps[at].row[..] != row[..] {
    fail Problem {
      message: "{@schema.row_name(table, row)} changed while it was being read, so try again",
    }
  }

  true
}

// `rows` has each step's row under its table, and no other, and none of them twice.
pub spec fn Selection.has_just(self, rows: [List<Frozen<Row>>]) -> Bool {
  rows.size == @schema.tables.size
    and (every step in @steps { is_listed(step, rows) })
    and (every table, listed in rows {
      every row in listed { @holds(table, row) }
    })
    and rows.sum(listed => listed.size) == @rows.size
}

spec fn is_listed(step: Step, rows: [List<Frozen<Row>>]) -> Bool {
  step.table < rows.size and any row in rows[step.table] { row[..] == step.row[..] }
}

// Returns each table's rows, in the order in which they were first reached.
pub fn Selection.rows_by_table(self) -> List<List<Frozen<Row>>> {
  claim @has_just(result)

  var rows = List.filled(@schema.tables.size, List<Frozen<Row>>())
  firsts = @rows.values()
  for count, at in firsts {
    invariant rows.size == @schema.tables.size and rows.sum(listed => listed.size) == count
    invariant every done in firsts[..count] { is_listed(@steps[done], rows) }

    rows[@steps[at].table].push(@steps[at].row)
  }

  rows
}

pub fn is_justified(schema: Schema, rules: [Rule], earlier: [Step], step: Step) -> Bool {
  match step.reason {
    :picked(number) => rules.get(number) is some(rule)
      and rule.action is :pick(keys)
      and rule.table == step.table
      and (rule.condition is not none or has_one_of(schema, step, keys))

    :asked(number, from) => rules.get(number) is some(rule)
      and rule.action is :follow(follow)
      and earlier.get(from) is some(origin)
      and origin.rule() is some(origin_rule)
      and (origin_rule == follow.above or (follow.is_recursive and origin_rule == number))
      and are_linked(origin, follow.near, step, follow.far)

    :needed(number, from) => schema.links.get(number) is some(link)
      and link.to is :end(to)
      and earlier.get(from) is some(origin)
      and are_linked(origin, link.from, step, to)
  }
}

// Returns the rule that asked for this step, or none if the row only came to complete another.
pub fn Step.rule(self) -> Size? {
  match @reason {
    :picked(rule) | :asked(rule, _) => rule
    :needed(_, _) => none
  }
}

pub fn Step.origin(self) -> Size? {
  match @reason {
    :picked(_) => none
    :asked(_, from) | :needed(_, from) => from
  }
}

fn has_one_of(schema: Schema, step: Step, keys: Set<Row>) -> Bool {
  step.table < schema.tables.size
    and schema.primary_key(step.table).key(step.row) is some(key)
    and keys.has(key)
}

fn are_linked(a: Step, a_end: End, b: Step, b_end: End) -> Bool {
  a.table == a_end.table
    and b.table == b_end.table
    and a_end.key(a.row) is some(key)
    and b_end.key(b.row) == key
}

// A customer who only came because an order refers to her brings nothing but the rows that she
// refers to herself. So she can't bring her other orders, which refer to her.
pub proof fn nothing_is_dragged_along(selection: Selection, at: Size, from: Size) {
  require at < selection.steps.size and selection.steps[at].origin() == from
  require from < selection.steps.size and selection.steps[from].reason is :needed(_, _)
  claim any link in selection.schema.links {
    link.from.table == selection.steps[from].table
      and link.to is :end(to)
      and to.table == selection.steps[at].table
      and to.key(selection.steps[at].row) == link.from.key(selection.steps[from].row)
  }
}

// If a recipe only asks for orders by their keys, then any other order in the plan is one that a
// row before it refers to. Sharing a customer with a picked order isn't enough.
pub proof fn no_other_order_comes(selection: Selection, order: Step) {
  require selection.steps.has(order)
  require every rule in selection.rules {
    match rule.action {
      :pick(keys) => rule.table != order.table
        or (rule.condition is none
          and order.table < selection.schema.tables.size
          and every key in keys {
            selection.schema.primary_key(order.table).key(order.row) != key
          })
      :follow(follow) => follow.far.table != order.table
    }
  }

  claim any child in selection.steps {
    any link in selection.schema.links {
      link.from.table == child.table
        and link.to is :end(to)
        and to.table == order.table
        and link.from.key(child.row) is some(key)
        and to.key(order.row) == key
    }
  }
}

// A row's identity is enough to find it among a selection's rows.
pub proof fn identity_tells_rows_apart(
  selection: Selection,
  table: Size,
  a: Row,
  b: Row,
  identity: Row,
) {
  require selection.holds(table, a) and selection.schema.identifies(table, a, identity)
  require selection.holds(table, b) and selection.schema.identifies(table, b, identity)
  claim a == b
}

// Going back from any step ends at a pick, since every other step comes from an earlier one.
pub proof fn every_row_leads_back_to_a_pick(selection: Selection, at: Size) {
  require at < selection.steps.size
  claim selection.steps[at].reason is :picked(_)
    or (selection.steps[at].origin() is some(from) and from < at)
}
