// Decides whether a recipe's fixture can be built, before anything is written.
import ./advice
import ./budget { Usage }
import ./completeness
import ./job { Job, Measured }
import ./masked_rows { Masked }
import ./problems { Problem }
import ./references
import ./selection { Selection }

pub data Approved { selection: Selection, masked: Masked, usage: Usage }

// Plans the fixture, or fails and says why it can't be built.
pub fn approve(edit job: Job) -> Approved {
  claim if succeeds { result.selection.is_for(old job.schema, old job.rules) }
  claim if succeeds {
    result.masked.is_for(result.selection, old job.masks) and result.masked.keeps_references()
  }

  // An approved plan has every row that's picked by its key, and every row that its rows refer to.
  claim if succeeds {
    every rule in result.selection.rules {
      completeness.has_picks(result.selection.schema, rule, result.selection.steps)
    }
  }

  claim if succeeds {
    completeness.is_closed(result.selection.schema.links, result.selection.steps, [])
  }

  plan = job.plan()
  if not plan.broken.is_empty() {
    message = references.describe(job.recipe.source, job.schema, plan.broken)
      + "A fixture can't hold those rows. The `why` command shows how each was reached."
    fail Problem { kind: :broken, message }
  }

  // The masked rows are dropped here if they don't fit, since the advice plans all over again.
  needed: Usage? = match take job.measure(plan) {
    some(Measured { masked, usage }) if job.recipe.budget.allows(usage) => {
      return Approved { selection: plan.selection, masked, usage }
    }
    some(Measured { usage, .. }) => usage
    none => none
  }

  fail Problem { kind: :over_budget, message: advice.for_overrun(edit job, plan, needed) }
}
