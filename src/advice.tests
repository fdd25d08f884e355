import ./helpers

fn advice_for(take job: Job) -> List<Text> {
  plan = job.plan()
  usage = job.measure(plan)?.usage
  for_overrun(edit job, plan, usage).lines().map(line => "{line}")
}

const greedy = "pick orders 10\n with items\n through customers\n  with orders"

test "it says how far to raise the budget, and which lines would be enough to cut" {
  expect advice_for(helpers.shop(greedy, "3 rows")) == [
    "the budget is 3 rows, but the fixture needs 5 rows and 16,384 bytes.",
    "",
    "table      asked for  referred to",
    "customers          1            0",
    "items              2            0",
    "orders             2            0",
    "",
    "To keep all of it, write `budget 5 rows`.",
    "If you leave out a line, with those under it:",
    "  line 2 (with items)         3 rows and 16,384 bytes  fits",
    "  line 3 (through customers)  4 rows and 16,384 bytes  still too large",
    "  line 4 (with orders)        4 rows and 16,384 bytes  still too large",
    "  every line but the picks    2 rows and 16,384 bytes  fits",
  ]
}

test "it says so if no cut is enough" {
  lines = advice_for(helpers.shop(each(greedy, "pick orders 10"), "1 row"))
  expect lines.last() is some(last) and last.starts_with("The picked rows and what they refer to")
}

test "it says so if the empty tables are too large" {
  expect advice_for(helpers.shop(greedy, "16 KB")).last_items(2) == [
    "To keep all of it, write `budget 16384 bytes`.",
    "Even with no rows, the tables take 16,384 bytes.",
  ]
}

test "it gives no size for what it didn't finish counting" {
  var job = helpers.shop("pick orders 10\npick orders where id < 30", "2 rows")
  job.ceiling.survey = Usage { rows: 3, bytes: 1000 }
  lines = advice_for(job)
  expect lines[0] == "the budget is 2 rows, but the fixture needs more. Planning stopped at 4 rows:"
  expect lines.last_items(2) == [
    "  line 1 (pick orders)  more than was counted    still too large",
    "  line 2 (pick orders)  2 rows and 16,384 bytes  fits",
  ]
}

test "it measures the masked rows, and never suggests leaving out a mask" {
  lines = "pick orders 10\n with items\nmask items(note) as '{"x".repeat(5000)}'"
  expect advice_for(helpers.shop(lines, "20 KB")).last_items(3) == [
    "To keep all of it, write `budget 24576 bytes`.",
    "If you leave out a line, with those under it:",
    "  line 2 (with items)  2 rows and 16,384 bytes  fits",
  ]
}

test "the reasons count in every size in bytes, and in no count of rows" {
  script = """
    CREATE TABLE t (id INTEGER PRIMARY KEY);
    WITH RECURSIVE up(n) AS (SELECT 1 UNION ALL SELECT n + 1 FROM up WHERE n < 200)
      INSERT INTO t SELECT n FROM up;
    """
  lines = "pick t 1\npick t where true\nreasons why"
  expect advice_for(helpers.job_of(script, lines, "12288 bytes")) == [
    "the budget is 12,288 bytes, but the fixture needs 200 rows and 20,480 bytes.",
    "",
    "table  asked for  referred to",
    "t            200            0",
    "",
    "To keep all of it, write `budget 20480 bytes`.",
    "If you leave out a line, with those under it:",
    "  line 1 (pick t)  200 rows and 20,480 bytes  still too large",
    "  line 2 (pick t)  1 row and 12,288 bytes     fits",
  ]

  expect advice_for(helpers.job_of(script, lines, "12287 bytes")).last()
    == "Even with no rows, the tables take 12,288 bytes."
}

test "it says so if a cut would give a row a stand-in that it can't have" {
  script = "CREATE TABLE t (a INT CHECK (a >= rowid)); INSERT INTO t VALUES (8), (9)"
  job = helpers.job_of(script, "pick t 1\npick t 2\nmask t(a) as '\{n}'", "1 row")
  expect advice_for(job).last_items(2) == [
    "  line 1 (pick t)  can't be built         line 3 of the recipe: masking t(a) breaks t 2: CHECK constraint failed: a >= rowid",
    "  line 2 (pick t)  1 row and 8,192 bytes  fits",
  ]
}
