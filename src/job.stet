// A recipe, together with the source that it names.
import ./database { Database }
import ./planner { Plan }
import ./problems { Problem }
import ./recipe { Recipe }
import ./references
import ./rules { Rule }
import ./schema { Schema }

pub data Job { recipe: Recipe, source: Database, schema: Schema, rules: List<Rule> }

pub fn Job.new(take recipe: Recipe, take source: Database) -> Job {
  schema = Schema.new(source.tables(), recipe.links)
  rules = rules.resolve(schema, recipe.requests)
  Job { recipe, source, schema, rules }
}

pub fn Job.plan(edit self) -> Plan { planner.plan(edit @source, @schema, @rules) }

// Returns a plan that can be built, or else fails and says why it can't.
pub fn Job.approved_plan(edit self) -> Plan {
  plan = @plan()
  if not plan.broken.is_empty() {
    message = references.describe(@recipe.source, @schema, plan.broken)
      + "A fixture can't hold those rows. The `why` command shows how each was reached."
    fail Problem { kind: :broken, message }
  }

  plan
}
