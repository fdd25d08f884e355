// Works out which rows a fixture needs. First it follows the recipe's rules, and then it adds all
// that those rows refer to. The second part only goes from a row to its parents.
import glue
import ./budget { Ceiling, Usage }
import ./completeness {
  has_parent, has_picks, has_row, is_closed, is_settled, keeps_picks, stays_settled,
}
import ./database { Database, Query }
import ./masked_columns { Masks }
import ./problems { Problem }
import ./recipe { Mistake }
import ./references { Broken }
import ./rules { Follow, Rule }
import ./schema { End, Link, Schema }
import ./selection { Reason, Selection, Step }
import ./values { Row }

// A plan that isn't complete has passed its ceiling, and only has the rows found until then.
pub data Plan { selection: Selection, broken: List<Broken>, is_complete: Bool }

type Planner {
  schema: read Schema,
  masks: read Masks,
  ceiling: Ceiling,
  selection: Selection,
  broken: List<Broken> = [],
  least_bytes: Int = 0,
  bytes_read: Int = 0,
}

type PassedCeiling {}

// The rules at the positions in `left_out` find no rows, and so neither do those under them. The
// masks only decide whether the plan has passed its ceiling.
pub fn plan(
  edit source: Database,
  schema: Schema,
  rules: [Rule],
  masks: Masks,
  ceiling: Ceiling,
  left_out: [Size],
) -> Plan {
  claim if succeeds { result.selection.is_for(schema, rules) }
  claim if succeeds and result.is_complete {
    is_closed(schema.links, result.selection.steps, result.broken)
  }

  claim if succeeds and result.is_complete and left_out.is_empty() {
    every rule in rules { has_picks(schema, rule, result.selection.steps) }
  }

  var planner = Planner { schema, masks, ceiling, selection: Selection.new(schema, copy rules) }
  var is_complete = true
  {
    planner.follow_rules(edit source, rules, left_out)
    planner.add_referents(edit source)
  } catch PassedCeiling(_) {
    is_complete = false
  }

  Plan { selection: planner.selection, broken: planner.broken, is_complete }
}

fn Planner.add(edit self, table: Size, row: Row, reason: Reason) -> Size {
  claim @schema == old @schema
    and @broken == old @broken
    and @selection.is_for(old @selection.schema, old @selection.rules)
  claim if succeeds {
    result == old @selection.steps.size
      and @selection.steps.size == result + 1
      and (old @selection.steps).is_prefix_of(@selection.steps)
      and @selection.steps[result].is_of(table, row)
  }

  rows_before = @selection.rows.size

  // allow(slow-guard): the check only loops over one key's columns.
  at = @selection.add(Step { table, row: Frozen.of(row), reason })
  rows = @selection.rows.size
  if rows > rows_before {
    least = budget.least_bytes(@schema.tables[table], row, column => {
      @masks.has(masked_columns.Place { table, column })
    })

    @least_bytes += least.in_fixture
    @bytes_read += least.in_source
  }

  if @ceiling.is_passed(Usage { rows, bytes: @least_bytes }, @bytes_read) { fail PassedCeiling {} }
  at
}

fn Planner.follow_rules(edit self, edit source: Database, rules: [Rule], left_out: [Size]) {
  claim @schema == old @schema
  claim if succeeds and left_out.is_empty() {
    every rule in rules { has_picks(@schema, rule, @selection.steps) }
  }

  var steps_by_rule = List<List<Size>>()
  for number, rule in rules {
    invariant @schema == old @schema
    invariant if left_out.is_empty() {
      every done in rules[..number] { has_picks(@schema, done, @selection.steps) }
    }

    if left_out.has(number) {
      steps_by_rule.push([])
      continue
    }

    spec steps_before = @selection.steps
    steps = match rule.action {
      :pick(keys) => @pick(edit source, number, rule, keys.keys())
      :follow(follow) => @follow(edit source, number, rule, follow, steps_by_rule[follow.above])
    } catch glue.LibraryError(e) {
      fail Mistake { line: rule.line, message: e.message }
    }

    proof keeps_picks(@schema, rules, steps_before, @selection.steps)
    prove has_picks(@schema, rule, @selection.steps)
    steps_by_rule.push(steps)
  }
}

fn Planner.pick(
  edit self,
  edit source: Database,
  number: Size,
  rule: Rule,
  keys: [Row],
) -> List<Size> {
  claim @schema == old @schema
  claim if succeeds { (old @selection.steps).is_prefix_of(@selection.steps) }
  claim if succeeds and rule.condition is none {
    every key in keys {
      has_row(@schema.primary_key(rule.table), key, @selection.steps)
    }
  }

  // Only SQLite can tell which rows meet a condition, so it's always given the rule's.
  claim before Database.fetch(_, query) {
    query.table == rule.table and query.condition == rule.condition
  }

  var steps = List<Size>()
  name = @schema.table_name(rule.table)
  if rule.condition is not none {
    source.fetch(Query { table: rule.table, condition: rule.condition }, batch => {
      invariant (old @selection.steps).is_prefix_of(@selection.steps)

      for row in batch {
        invariant (old @selection.steps).is_prefix_of(@selection.steps)

        steps.push(@add(rule.table, row, :picked(number)))
      }
    })

    if steps.is_empty() {
      fail Mistake { line: rule.line, message: "no row of {name} matches" }
    }

    return steps
  }

  var found = Set<Row>()
  each_match(edit source, @schema.primary_key(rule.table), keys, none, (key, row) => {
    invariant @schema == old @schema and (old @selection.steps).is_prefix_of(@selection.steps)
    invariant every each in found {
      has_row(@schema.primary_key(rule.table), each, @selection.steps)
    }

    found.add(key)
    steps.push(@add(rule.table, row, :picked(number)))
  })

  absent = keys.filter(key => not found.has(key))
  if not absent.is_empty() {
    listed = absent.map(key => values.literals(key)).join(", ")
    fail Mistake { line: rule.line, message: "{name} has no row {listed}" }
  }

  steps
}

fn Planner.follow(
  edit self,
  edit source: Database,
  number: Size,
  rule: Rule,
  follow: Follow,
  starts: [Size],
) -> List<Size> {
  claim @schema == old @schema
  claim if succeeds { (old @selection.steps).is_prefix_of(@selection.steps) }
  claim before Database.fetch(_, query) {
    query.table == follow.far.table and query.condition == rule.condition
  }

  // Each key is followed once, so a circle of rows ends.
  var origins = Map<Row, Size>(), steps = List<Size>(), wave = copy starts
  while not wave.is_empty() {
    invariant (old @selection.steps).is_prefix_of(@selection.steps)

    keys = @new_keys(follow.near, wave, edit origins)
    wave_start = steps.size
    each_match(edit source, follow.far, keys, rule.condition, (key, row) => {
      steps.push(@add(rule.table, row, :asked(number, origins[key])))
    })

    wave = if follow.is_recursive { copy steps[wave_start..] } else { [] }
  }

  steps
}

// Returns the steps' keys that aren't in `origins` yet, and puts each there with its first step.
fn Planner.new_keys(self, end: End, steps: [Size], edit origins: Map<Row, Size>) -> List<Row> {
  var keys = List<Row>()
  for at in steps {
    if end.key(@selection.steps[at].row) is some(key) and not origins.has(key) {
      origins[key] = at
      keys.push(key)
    }
  }

  keys
}

// What has been looked up by one link.
data Lookups { origins: Map<Row, Size> = Map(), found: Set<Row> = Set() }

spec fn Lookups.are_in(self, link: Link, steps: [Step]) -> Bool {
  every key in @found { has_parent(link, key, steps) }
}

// Goes outward in waves, so that each link takes one query for a whole wave.
fn Planner.add_referents(edit self, edit source: Database) {
  claim @schema == old @schema
  claim if succeeds { (old @selection.steps).is_prefix_of(@selection.steps) }
  claim if succeeds { is_closed(@schema.links, @selection.steps, @broken) }

  var lookups = List.filled(@schema.links.size, Lookups {}), wave = @selection.rows.values()
  while not wave.is_empty() {
    invariant every number, link in @schema.links { lookups[number].are_in(link, @selection.steps) }
    invariant every at in wave { at < @selection.steps.size }

    // A row is either waiting in the wave, or has had all of its references looked up.
    invariant every step in @selection.steps {
      (any at in wave { @selection.steps[at].is_of(step.table, step.row) })
        or every link in @schema.links {
          is_settled(link, step.table, step.row, @selection.steps, @broken)
        }
    }

    by_table = wave.group_by(at => @selection.steps[at].table)
    wave_start = @selection.steps.size
    spec earlier = @selection.steps
    spec listed = @broken
    for number in 0..lookups.size {
      invariant every each, link in @schema.links { lookups[each].are_in(link, @selection.steps) }

      // The wave's references by each link so far have been looked up.
      invariant every done in 0..number {
        every at in wave {
          is_settled(
            @schema.links[done],
            earlier[at].table,
            earlier[at].row,
            @selection.steps,
            @broken,
          )
        }
      }

      steps = by_table.get(@schema.links[number].from.table) else continue
      prove every at in wave {
        if earlier[at].table == @schema.links[number].from.table { steps.has(at) }
      }

      spec steps_before = @selection.steps
      spec broken_before = @broken
      @add_parents(edit source, number, steps, edit lookups[number])
      proof stays_settled(@schema.links, steps_before, broken_before, @selection.steps, @broken)
    }

    // Every step from before this wave is now settled, so only the ones that it added are left.
    prove every step in earlier {
      every link in @schema.links {
        is_settled(link, step.table, step.row, @selection.steps, @broken)
      }
    } by {
      stays_settled(@schema.links, earlier, listed, @selection.steps, @broken)
    }

    wave = List.filled_by(@selection.steps.size - wave_start, offset => wave_start + offset)
    prove every at in wave_start..@selection.steps.size { wave[at - wave_start] == at }
  }
}

fn Planner.add_parents(
  edit self,
  edit source: Database,
  number: Size,
  steps: [Size],
  edit lookups: Lookups,
) {
  proved require number < @schema.links.size
    and lookups.are_in(@schema.links[number], @selection.steps)
  proved require every at in steps { at < @selection.steps.size }
  claim @schema == old @schema
  claim if succeeds {
    (old @selection.steps).is_prefix_of(@selection.steps) and (old @broken).is_prefix_of(@broken)
  }

  claim if succeeds { lookups.are_in(@schema.links[number], @selection.steps) }
  claim if succeeds {
    every at in steps {
      step = (old @selection.steps)[at]
      is_settled(@schema.links[number], step.table, step.row, @selection.steps, @broken)
    }
  }

  link = @schema.links[number]
  keys = @new_keys(link.from, steps, edit lookups.origins)
  if link.to is :end(to) {
    each_match(edit source, to, keys, none, (key, row) => {
      invariant @schema == old @schema and @broken == old @broken
      invariant (old @selection.steps).is_prefix_of(@selection.steps)
      invariant lookups.are_in(link, @selection.steps)

      if not @selection.has(to.table, row) {
        _ = @add(to.table, row, :needed(number, lookups.origins[key]))
      }

      lookups.found.add(key)
    })
  }

  for index, at in steps {
    invariant (old @broken).is_prefix_of(@broken)
    invariant every done in steps[..index] {
      step = @selection.steps[done]
      is_settled(link, step.table, step.row, @selection.steps, @broken)
    }

    row = @selection.steps[at].row
    if link.from.key(row) is some(key) and not lookups.found.has(key) {
      @broken.push(Broken { link, row })
    }
  }
}

// Passes on each row that has one of the keys at this end, and meets the condition.
fn each_match<E>(
  edit source: Database,
  end: End,
  keys: [Row],
  condition: Text?,
  visit: fn(Row, Row) fails E,
) {
  if keys.is_empty() { return }
  wanted = Set.of(keys)
  source.fetch(Query { table: end.table, parts: end.parts, keys: copy keys, condition }, batch => {
    for row in batch {
      if end.key(row) is some(key) and wanted.has(key) {
        visit(key, row)
      } else {
        value = values.literals(end.values(row))
        fail Problem { message: "SQLite and this program disagree on which key {value} matches" }
      }
    }
  })
}
