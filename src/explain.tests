import ./samples

test "a trail goes from the pick to the row, by each kind of step" {
  var job = samples.shop("pick items 210\n through orders")
  selection = job.plan().selection
  last = find(job.schema, selection, job.schema.find_table("customers"), [:bare("2")])
  expect trail(job.schema, selection, last else panic("it's needed")).lines() == [
    "items 210    is picked on line 1",
    "orders 21    is referred to by order of items 210, and line 2 asks for it",
    "customers 2  is referred to by customer of orders 21",
  ]
}

test "a list has each row once" {
  var job = samples.shop("pick orders 11\n with items\n  through orders")
  selection = job.plan().selection
  expect list(job.schema, selection, none).lines() == [
    "orders 11    is picked on line 1",
    "items 110    refers to orders 11 by order, and line 2 asks for it",
    "customers 1  is referred to by customer of orders 11",
  ]
}

test "the summary counts rows, and points out a line that finds none" {
  var job = samples.shop("pick orders 20\n with items")
  selection = job.plan().selection
  expect summary(job.schema, selection).lines() == [
    "table      asked for  referred to",
    "customers          0            1",
    "orders             1            1",
    "Line 2 finds no rows.",
  ]
}

test "a row whose key is a huge real is found by the name that it's listed under" {
  script = "CREATE TABLE t (id REAL PRIMARY KEY); INSERT INTO t VALUES (1700000000123456789)"
  var job = samples.job_of(script, "pick t where true")
  selection = job.plan().selection
  listed = list(job.schema, selection, none)
  key = listed.words().get(1) else panic("the key follows the table's name")
  expect find(job.schema, selection, 0, [recipe.parse_literal(key)]) == 0
}
