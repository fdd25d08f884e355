import ./helpers
import ./masked_columns { Place }

test "`least_bytes` never counts more than the rows add to the file" {
  encoding = each("UTF-8", "UTF-16le")
  layout = each("", "WITHOUT ROWID")
  cell = each("NULL", "0", "zeroblob(900)", "replace(hex(zeroblob(200)), '0', '€')")
  script = """
    PRAGMA encoding = '{encoding}';
    CREATE TABLE t (id INTEGER PRIMARY KEY, a, b AS (zeroblob(500))) {layout};
    WITH RECURSIVE up(n) AS (SELECT 1 UNION ALL SELECT n + 1 FROM up WHERE n < 300)
      INSERT INTO t SELECT n, {cell} FROM up;
    """
  mask = each("", "mask t(a) as null")
  var job = helpers.job_of(script, "pick t where true\n{mask}")
  plan = job.plan()
  least = plan.selection.steps.sum(step => {
    budget.least_bytes(job.schema.tables[0], step.row, column => {
      job.masks.has(Place { table: 0, column })
    }).in_fixture
  })

  // The first page has the schema, and no rows.
  expect job.measure(plan)?.usage is some(usage)
    and usage.rows == 300
    and least <= usage.bytes - 4096
}
