import ./helpers

test "a trail goes from the pick to the row, by each kind of step" {
  var job = helpers.shop("pick items 210\n through orders")
  selection = job.plan().selection
  last = find(job.schema, selection, job.schema.find_table("customers"), [:bare("2")])
  expect trail(job.schema, selection, last else panic("it's needed")).lines() == [
    "items 210    is picked on line 1",
    "orders 21    is referred to by order of items 210, and line 2 asks for it",
    "customers 2  is referred to by customer of orders 21",
  ]
}

test "a list has each row once" {
  var job = helpers.shop("pick orders 11\n with items\n  through orders")
  selection = job.plan().selection
  expect list(job.schema, selection, none).lines() == [
    "orders 11    is picked on line 1",
    "items 110    refers to orders 11 by order, and line 2 asks for it",
    "customers 1  is referred to by customer of orders 11",
  ]
}

test "the summary counts rows, and points out a line that finds none" {
  var job = helpers.shop("pick orders 20\n with items")
  selection = job.plan().selection
  expect summary(job.schema, selection).lines() == [
    "table      asked for  referred to",
    "customers          0            1",
    "orders             1            1",
    "Line 2 finds no rows.",
  ]
}

test "a row whose key is a huge real is found by the name that it's listed under" {
  script = "CREATE TABLE t (id REAL PRIMARY KEY); INSERT INTO t VALUES (1700000000123456789)"
  var job = helpers.job_of(script, "pick t where true")
  selection = job.plan().selection
  listed = list(job.schema, selection, none)
  key = listed.words().get(1) else panic("the key follows the table's name")
  expect find(job.schema, selection, 0, [recipe.parse_literal(key)]) == 0
}

fn masks_report(script: Str, lines: Str) -> List<Text> {
  var job = helpers.job_of(script, lines)
  selection = job.plan().selection
  masked_values(job.mask(selection)).lines().map(line => "{line}")
}

test "each masked column counts its values, in order of name with capitals first" {
  script = """
    PRAGMA encoding = '{each("UTF-8", "UTF-16le")}';
    CREATE TABLE a (y, x, Z);
    CREATE TABLE "a b" (x);
    CREATE TABLE Ā (x);
    CREATE TABLE B (x);
    INSERT INTO a VALUES (1, NULL, 1), (1, 2, NULL);
    INSERT INTO B VALUES (1);
    """
  lines = "pick a 1, 2\nmask Ā(x), \"a b\"(x), a(y, x) as null\nmask a(z), b(x) as 0"
  expect masks_report(script, lines) == [
    "Masked 0 values in B(x).",
    "Masked 1 value in a(Z).",
    "Masked 1 value in a(x).",
    "Masked 2 values in a(y).",
    "Masked 0 values in a b(x).",
    "Masked 0 values in Ā(x).",
  ]
}

test "only text that's identical to a masked value, and is still in the fixture, is pointed out" {
  script = """
    CREATE TABLE people (name, same AS (name), other);
    CREATE TABLE notes (text COLLATE NOCASE, Trimmed AS (trim(text)));
    INSERT INTO people VALUES ('Ada', 'Bo'), ('', ''), (7, 7), (x'43', x'43'), ('Bo', 'Bo');
    INSERT INTO notes VALUES ('Ada'), ('Ada'), ('Ada '), ('ADA'), ('Bo'), ('7'), ('C'), (x'416461');
    """
  lines = "pick people 1, 2, 3, 4\npick notes where true\nmask people(name) as 'hidden'"
  expect masks_report(script, lines) == [
    "Masked 4 values in people(name).",
    "Left 4 of those values unmasked in notes(Trimmed).",  // `trim` makes text of the blob.
    "Left 2 of those values unmasked in notes(text).",
  ]
}
