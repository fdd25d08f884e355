import ./samples

const named = """
  CREATE TABLE Orders (id INTEGER PRIMARY KEY);
  CREATE TABLE é (id);
  CREATE VIEW totals AS SELECT count(*) FROM orders;
  CREATE INDEX "by id" ON orders (id);
  CREATE TRIGGER on_insert AFTER INSERT ON orders BEGIN SELECT 1; END;
  CREATE VIRTUAL TABLE docs USING fts5(body);
  """

fn refusal(name: Str) -> Text? {
  script = "PRAGMA encoding = '{each("UTF-8", "UTF-16le")}'; {named}"
  _ = samples.job_of(script, "pick orders 1\nreasons \"{name}\"") catch Mistake(mistake) {
    return mistake.describe().trim_prefix("line 2 of the recipe: can't keep the reasons in ")
  }

  none
}

test refusal {
  "oRDERS"     => "oRDERS: the source already has the table Orders"
  "é"          => "é: the source already has the table é"
  "Totals"     => "Totals: the source already has the view totals"
  "BY ID"      => "BY ID: the source already has the index by id"
  "docs"       => "docs: the source already has the table docs"
  "docs_data"  => "docs_data: the source already has the table docs_data"
  "SQLite_why" => "SQLite_why: names that begin with sqlite_ are SQLite's own"
  "a\u{0}b"    => "a\u{fffd}b: a name can't have a zero byte"
  "on_insert"  => none
  "sqlitex"    => none
  "É"          => none
}

test "the recipe's other lines can't refer to the table" {
  line = each(
    "pick why 1",
    " with why",
    " through why",
    "link why(reason) -> orders",
    "link items(note) -> why",
    "mask why(reason) as null",
  )

  expect samples.shop("pick orders 10\n{line}\nreasons why") fails Mistake {
    line: some(2),
    message: "there's no table named why",
  }
}
