// What it means for a plan to leave nothing out. The planner's claims use these terms.
import ./references { Broken }
import ./rules { Rule }
import ./schema { End, Link, Schema }
import ./selection { Step }
import ./values { Row }

// Each reference in the steps' rows leads to one of those rows, or is among the broken ones.
pub spec fn is_closed(links: [Link], steps: [Step], broken: [Broken]) -> Bool {
  every step in steps {
    every link in links { is_settled(link, step.table, step.row, steps, broken) }
  }
}

pub spec fn is_settled(link: Link, table: Int, row: Row, steps: [Step], broken: [Broken]) -> Bool {
  opaque
  if link.from.table != table { return true }
  key = link.from.key(row) else return true
  has_parent(link, key, steps) or any listed in broken { listed.link == link and listed.row == row }
}

pub spec fn has_parent(link: Link, key: Row, steps: [Step]) -> Bool {
  link.to is :end(to) and has_row(to, key, steps)
}

pub spec fn has_row(end: End, key: Row, steps: [Step]) -> Bool {
  any step in steps { step.table == end.table and end.key(step.row) == key }
}

pub proof fn stays_settled(
  links: [Link],
  steps: [Step],
  broken: [Broken],
  more_steps: [Step],
  more_broken: [Broken],
) {
  require steps.is_prefix_of(more_steps) and broken.is_prefix_of(more_broken)
  claim every step in steps {
    every link in links {
      if is_settled(link, step.table, step.row, steps, broken) {
        is_settled(link, step.table, step.row, more_steps, more_broken)
      }
    }
  }
}

// Each key that a `pick` names is that of a step's row.
pub spec fn has_picks(schema: Schema, rule: Rule, steps: [Step]) -> Bool {
  opaque
  :pick(keys) = rule.action else return true
  rule.condition is not none
    or every key in keys { has_row(schema.primary_key(rule.table), key, steps) }
}

pub proof fn keeps_picks(schema: Schema, rules: [Rule], steps: [Step], more_steps: [Step]) {
  require steps.is_prefix_of(more_steps)
  claim every rule in rules {
    if has_picks(schema, rule, steps) { has_picks(schema, rule, more_steps) }
  }
}
