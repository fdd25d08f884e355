import ./helpers

test "a fixture isn't a copy if a row is missing, added, changed or there twice" {
  var job = helpers.shop("pick orders 10")
  selection = job.plan().selection
  masked = job.mask(selection)
  customer: Row = [:integer(1), :null]
  order: Row = [:integer(10), :integer(1)]
  other: Row = each([:integer(11), :integer(1)], [:integer(10), :text(['1'])])
  expect Fixture { schema: job.schema, rows: [[customer], [], [order]] }.is_copy_of(masked)

  orders: List<Row> = each([], [other], [order, other], [order, order])
  expect not Fixture { schema: job.schema, rows: [[customer], [], orders] }.is_copy_of(masked)

  // The count is right here, and each row is in the plan.
  expect not Fixture { schema: job.schema, rows: [[], [], [order, order]] }.is_copy_of(masked)
}
