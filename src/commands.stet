// The commands that take a recipe. Each returns its report.
import io
import ./approval
import ./building
import ./database
import ./explain
import ./job { Job }
import ./problems { Problem }
import ./recheck
import ./recipe { Mistake, Recipe }

fn read_recipe(folder: Path, name: Str) -> Recipe { recipe.parse(io.read_text("{folder}/{name}")) }

fn open_job(folder: Path, take recipe: Recipe) -> Job {
  source = database.open(folder, recipe.source)
  Job.new(recipe, source)
}

// The masks only decide when planning stops, so a mistake in one needn't keep her from asking why.
// The table of reasons plays no part at all.
fn open_job_to_explain(folder: Path, recipe_name: Str) -> Job {
  recipe = Recipe { ..read_recipe(folder, recipe_name), reasons: none }
  open_job(folder, recipe) catch Mistake(_) { open_job(folder, Recipe { ..recipe, masks: [] }) }
}

pub fn build(folder: Path, recipe_name: Str, may_replace: Bool) -> Text {
  claim never uses files except [files.read, building.run]

  // The file that the build protects is the one that the job reads.
  claim before building.run(built_in, job, replaces) {
    built_in == folder
      and replaces == may_replace
      and database.open(folder, job.recipe.source) returned _
  }

  var job = open_job(folder, read_recipe(folder, recipe_name))
  if building.is_same_file(folder, recipe_name, job.recipe.fixture) {
    fail Problem { message: "the fixture can't be written over its own recipe" }
  }

  building.run(folder, edit job, may_replace)
}

pub fn plan(folder: Path, recipe_name: Str) -> Text {
  var job = open_job(folder, read_recipe(folder, recipe_name))
  approved = approval.approve(edit job)
  explain.report(approved.selection, approved.masked)
    + "{job.recipe.fixture} would have {approved.usage.describe()}.\n"
}

// `row` is empty, or a table's name, which a primary key may follow.
pub fn why(folder: Path, recipe_name: Str, row: [Text]) -> Text {
  var job = open_job_to_explain(folder, recipe_name)
  planned = job.plan()
  selection = planned.selection
  caveat = if planned.is_complete {
    ""
  } else {
    "Planning stopped far over the budget, so only the first rows are known.\n"
  }

  table_name = row.first() else return explain.list(job.schema, selection, none) + caveat
  table = job.schema.find_table(table_name)
  if row.size == 1 { return explain.list(job.schema, selection, table) + caveat }

  key = recipe.parse_key(row[1..], job.schema.primary_key(table).parts.size)
  last = explain.find(job.schema, selection, table, key)
    else fail Problem { message: "the plan doesn't have {row.join(" ")}\n{caveat}" }

  explain.trail(job.schema, selection, last)
}

pub fn check(folder: Path, recipe_name: Str) -> Text {
  recipe = read_recipe(folder, recipe_name)
  recheck.read_back(folder, recipe.fixture, recipe).verdict()
}
