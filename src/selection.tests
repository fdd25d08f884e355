import ./helpers

const customers: Size = 0
const orders: Size = 1

fn customer(id: Int, reason: Reason) -> Step {
  Step { table: customers, row: Frozen.of([:integer(id)]), reason }
}

fn order(id: Int, customer_id: Int, reason: Reason) -> Step {
  Step { table: orders, row: Frozen.of([:integer(id), :integer(customer_id)]), reason }
}

// Order 10 was picked and needs customer 1. Customer 2 was picked, with her orders.
fn started() -> Selection {
  script = """
    CREATE TABLE customers (id INTEGER PRIMARY KEY);
    CREATE TABLE orders (id INTEGER PRIMARY KEY, customer REFERENCES customers);
    """
  job = helpers.job_of(script, "pick orders 10\npick customers 2\n with orders")
  var selection = Selection.new(job.schema, job.rules)
  for step in [order(10, 1, :picked(0)), customer(1, :needed(0, 0)), customer(2, :picked(1))] {
    _ = selection.add(step)
  }

  selection
}

fn Selection.accepts(self, step: Step) -> Bool { is_justified(@schema, @rules, @steps, step) }

test "only a customer who was asked for brings her orders" {
  selection = started()
  expect selection.accepts(order(20, 2, :asked(2, 2)))
  expect not selection.accepts(order(11, 1, :asked(2, each(0..4))))
  expect not selection.accepts(order(11, 1, :needed(0, each(0..4))))
}

test "a row that nothing refers to isn't needed, and a pick is of one table" {
  expect not started().accepts(customer(3, each(:needed(0, 0), :picked(0), :picked(2), :picked(3))))
}

test "a pick by keys doesn't cover the table's other rows" {
  selection = started()
  expect selection.accepts(order(10, 1, :picked(0)))
  expect not selection.accepts(order(11, 1, :picked(0)))
  expect not selection.accepts(customer(1, :picked(1)))
}

test "a row that's reached twice counts once, and keeps its first reason" {
  var selection = started()
  _ = selection.add(customer(1, :needed(0, 0)))
  expect selection.rows.values() == [0, 1, 2] and selection.steps.size == 4
}

test "a row that's reached again with other values is refused" {
  expect started().add(order(10, 2, :picked(0))) fails Problem {
    message: "orders 10 changed while it was being read, so try again",
    ..,
  }
}
