// Decides whether a recipe's fixture can be built, before anything is written.
import ./budget { Usage }
import ./job { Job }
import ./problems { Problem }
import ./references
import ./selection { Selection }

pub data Approved { selection: Selection, usage: Usage }

// Plans the fixture, or fails and says why it can't be built.
pub fn approve(edit job: Job) -> Approved {
  plan = job.plan()
  if not plan.broken.is_empty() {
    message = references.describe(job.recipe.source, job.schema, plan.broken)
      + "A fixture can't hold those rows. The `why` command shows how each was reached."
    fail Problem { kind: :broken, message }
  }

  if job.usage(plan) is some(usage) and job.recipe.budget.allows(usage) {
    return Approved { selection: plan.selection, usage }
  }

  fail Problem { kind: :over_budget, message: "the budget is only {job.recipe.budget.describe()}" }
}
