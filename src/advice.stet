// Says what would make a fixture fit its budget. Every size here comes from really planning that
// choice, since rules share parents and their costs don't add up.
import unicode
import ./budget { Budget, Usage }
import ./explain
import ./job { Job }
import ./planner { Plan }
import ./recipe { Mistake }

// Some rules to leave out, along with those indented under them.
data Cut { label: Text, rules: List<Size> }

// `usage` is the plan's, or none if planning stopped early.
pub fn for_overrun(edit job: Job, plan: Plan, usage: Usage?) -> Text {
  budget = job.recipe.budget
  var text = "the budget is {budget.describe()}, but the fixture needs "
  if usage is some(needed) {
    text.add("{needed.describe()}.\n\n{explain.summary(job.schema, plan.selection)}\n")
    text.add("To keep all of it, write {raised_lines(budget, needed)}.\n")
  } else {
    text.add("more. Planning stopped at {plan.selection.rows.size.with_noun("row", "rows")}:\n\n")
    text.add("{explain.table_counts(job.schema, plan.selection)}\n")
  }

  all_rules: List<Size> = List.filled_by(job.rules.size, number => number)
  empty_plan = job.plan(all_rules)
  if job.measure(empty_plan)?.usage is some(empty) and not budget.allows(empty) {
    return text + "Even with no rows, the tables take {empty.bytes.with_commas()} bytes.\n"
  }

  text + try_cuts(edit job)
}

fn raised_lines(budget: Budget, needed: Usage) -> Text {
  var lines = List<Text>()
  if not budget.allows(Usage { rows: needed.rows }) { lines.push("`budget {needed.rows} rows`") }
  if not budget.allows(Usage { bytes: needed.bytes }) {
    lines.push("`budget {needed.bytes} bytes`")
  }

  lines.join(" and ")
}

fn try_cuts(edit job: Job) -> Text {
  var cells = List<List<Text>>(), may_fit = false
  for cut in cuts(job) {
    plan = job.plan(cut.rules)

    // With fewer rows the stand-ins get other numbers, which a constraint may not take.
    usage = job.measure(plan)?.usage catch Mistake(mistake) {
      cells.push(["  {cut.label}", "can't be built", mistake.describe()])
      may_fit = true
      continue
    }

    fits = usage is some(known) and job.recipe.budget.allows(known)
    may_fit = may_fit or fits
    size = usage.map(known => known.describe()) else "more than was counted"
    cells.push(["  {cut.label}", size, if fits { "fits" } else { "still too large" }])
  }

  var text = ""
  if not cells.is_empty() {
    text.add("If you leave out a line, with those under it:\n{unicode.format_table(cells, [])}")
  }

  if not may_fit {
    text.add("The picked rows and what they refer to are too large by themselves, ")
    text.add("so pick fewer or raise the budget.\n")
  }

  text
}

fn cuts(job: Job) -> List<Cut> {
  pick_count = job.rules.count(rule => rule.action is :pick(_))
  var all = List<Cut>(), follows = List<Size>()
  for number, rule in job.rules {
    keyword = match rule.action {
      :pick(_) if pick_count == 1 => continue
      :pick(_) => "pick"
      :follow(follow) => follow.direction.keyword
    }

    if rule.action is :follow(_) { follows.push(number) }
    label = "line {rule.line} ({keyword} {job.schema.table_name(rule.table)})"
    all.push(Cut { label, rules: [number] })
  }

  if follows.size > 1 {
    all.push(Cut { label: "every line but the picks", rules: follows })
  }

  all
}
