// The real writer gets it right, so these tests choose what the draft reads back as.
import sim
import ./database { Database }
import ./fakes { FakeWriter, disk_with_source }
import ./helpers

with Fs, Disk, FileInfo, FileControl = disk_with_source(), Writer = FakeWriter {}

const source = """
  CREATE TABLE customers (id INTEGER PRIMARY KEY, name);
  CREATE TABLE orders (id INTEGER PRIMARY KEY, customer);
  INSERT INTO customers VALUES (1, 'Ada');
  INSERT INTO orders VALUES (10, 1), (11, 1);
  """

// `damage` is SQL that's run on a true copy of the plan, and `more` has more lines for the recipe.
fn build(damage: Str = "", may_replace: Bool = true, more: Str = "", bytes: Int = 12288) -> Text {
  lines = "link orders(customer) -> customers\npick orders 10\n{more}"
  var job = helpers.job_of(source, lines, "{bytes} bytes")
  draft = Database.of_script("{source} DELETE FROM orders WHERE id = 11; {damage}")
  Database.open.answer_next(draft)
  run("data", edit job, may_replace)
}

fn expect_just(fixture: Str) {
  expect io.list_names("data") == ["bug.db", "shop.db"]
  expect io.read_text("data/bug.db") == fixture and io.read_text("data/shop.db") == "source"
}

test "a true copy replaces the old fixture" {
  io.save("data/bug.db", "old")
  expect build().ends_with("Rechecked 1 reference, and none is broken.\n")
  expect_just("xxxxx")
}

test "a draft with a broken reference is refused, even by a link that only the recipe has" {
  io.save("data/bug.db", "old")
  expect build("DELETE FROM customers") fails Problem { kind: :broken, .. }
  expect_just("old")
}

test "a draft that differs from the plan is refused" {
  io.save("data/bug.db", "old")
  damage = each(
    "DELETE FROM orders",
    "INSERT INTO orders VALUES (11, 1)",
    "UPDATE orders SET id = 11",
    "CREATE TABLE other (a)",
  )

  expect build(damage) fails Problem {
    message: "SQLite didn't store the rows as they are in the source",
    ..,
  }

  expect_just("old")
}

test "a draft with a changed value is refused, and the value is named" {
  io.save("data/bug.db", "old")
  expect build("UPDATE customers SET name = CAST(name AS BLOB)") fails Problem {
    message: "SQLite didn't store the rows as they are in the source: customers 1 has name = 'Ada', which came out as x'416461'",
    ..,
  }

  expect_just("old")
}

test "a draft that has a real value in place of its stand-in is refused" {
  io.save("data/bug.db", "old")
  mask = "mask customers(name) as 'hidden'"
  expect build(more: mask) fails Problem { .. }
  expect_just("old")
  _ = build("UPDATE customers SET name = 'hidden'", more: mask)
  expect_just("xxxxx")
}

const with_reasons = """
  CREATE TABLE why (row_name TEXT, reason TEXT);
  INSERT INTO why VALUES
    ('orders 10', 'is picked on line 2'), ('customers 1', 'is referred to by customer of orders 10');
  """

test "a draft whose reasons differ from the plan's is refused" {
  io.save("data/bug.db", "old")
  damage = each(
    "DROP TABLE why",
    "DELETE FROM why WHERE rowid = 2",
    "INSERT INTO why SELECT * FROM why",
    "UPDATE why SET rowid = rowid + 2",
    "UPDATE why SET reason = ''",
  )

  expect build("{with_reasons} {damage}", more: "reasons why", bytes: 16384) fails Problem {
    message: "SQLite didn't store the reasons as they were given",
    ..,
  }

  expect_just("old")
  expect build(with_reasons, more: "reasons why", bytes: 16384).contains("with 2 rows")
  expect_just("xxxxx")
}

test "a draft that's larger than it was measured is refused"
    with Writer = FakeWriter { size: 12289 } {
  io.save("data/bug.db", "old")
  expect build() fails Problem { kind: :over_budget, .. }
  expect_just("old")
}

test "whatever fails, the source is unchanged, and the fixture is the old one or all of the new" {
  may_replace = each(true, false)
  before: Text? = if may_replace { "old" } else { none }
  if before is some(text) { io.save("data/bug.db", text) }

  var is_built = false
  simulate(() => {
    _ = build("", may_replace) catch _ { return }
    is_built = true
  })

  Disk.restart(Sim.below(9))
  after: Text? = if io.exists("data/bug.db") { io.read_text("data/bug.db") } else { none }
  expect after == "xxxxx" or (not is_built and after == before)
  expect io.read_text("data/shop.db") == "source"
}
