import ./helpers
import ./job { Job }

const named = """
  CREATE TABLE Orders (id INTEGER PRIMARY KEY);
  CREATE TABLE é (id);
  CREATE VIEW totals AS SELECT count(*) FROM orders;
  CREATE INDEX "by id" ON orders (id);
  CREATE TRIGGER on_insert AFTER INSERT ON orders BEGIN SELECT 1; END;
  CREATE VIRTUAL TABLE docs USING fts5(body);
  """

fn refusal(name: Str) -> Text? {
  script = "PRAGMA encoding = '{each("UTF-8", "UTF-16le")}'; {named}"
  _ = helpers.job_of(script, "pick orders 1\nreasons \"{name}\"") catch Mistake(mistake) {
    return mistake.describe().trim_prefix("line 2 of the recipe: can't keep the reasons in ")
  }

  none
}

test refusal {
  "oRDERS"     => "oRDERS: the source already has the table Orders"
  "é"          => "é: the source already has the table é"
  "Totals"     => "Totals: the source already has the view totals"
  "BY ID"      => "BY ID: the source already has the index by id"
  "docs"       => "docs: the source already has the table docs"
  "docs_data"  => "docs_data: the source already has the table docs_data"
  "SQLite_why" => "SQLite_why: names that begin with sqlite_ are SQLite's own"
  "a\u{0}b"    => "a\u{fffd}b: a name can't have a zero byte"
  "on_insert"  => none
  "sqlitex"    => none
  "É"          => none
}

test "the recipe's other lines can't refer to the table" {
  line = each(
    "pick why 1",
    " with why",
    " through why",
    "link why(reason) -> orders",
    "link items(note) -> why",
    "mask why(reason) as null",
  )

  expect helpers.shop("pick orders 10\n{line}\nreasons why") fails Mistake {
    line: some(2),
    message: "there's no table named why",
  }
}

fn listed(take job: Job) -> List<Text> {
  selection = job.plan().selection
  rows(selection, job.mask(selection)).map(row => {
    [:text(name), :text(reason), :integer(rowid)] = row else panic("a row has these three")
    "{rowid}|{name.utf8_lossy()}|{reason.utf8_lossy()}"
  })
}

test "a row that's reached several times only has its first reason" {
  job = helpers.shop(
    "pick orders 21\n with items\n  through orders\n   through customers\npick items 210, 100"
  )
  expect listed(job) == [
    "1|orders 21|is picked on line 1",
    "2|items 210|refers to orders 21 by order, and line 2 asks for it",
    "3|customers 2|is referred to by customer of orders 21, and line 4 asks for it",
    "4|items 100|is picked on line 5",
    "5|orders 10|is referred to by order of items 100",
    "6|customers 1|is referred to by customer of orders 10",
  ]
}

test "a masked key gives way to its stand-in, as its column stores it, in both columns" {
  script = """
    CREATE TABLE people (email TEXT PRIMARY KEY, boss REFERENCES people) {each("", "WITHOUT ROWID")};
    CREATE TABLE cards (number INT, kind, owner REFERENCES people, PRIMARY KEY (number, kind));
    INSERT INTO people VALUES ('ada@a', 'bo@b'), ('bo@b', NULL);
    INSERT INTO cards VALUES (4111, 'visa', 'ada@a'), (5500, NULL, 'ada@a');
    """
  lines = """
    pick cards (4111, visa)
      through people
        with cards
    mask cards(owner) as 'p\{n}'
    mask cards(number) as '0\{n}'
    """
  expect listed(helpers.job_of(script, lines)) == [
    "1|cards (1, 'visa')|is picked on line 1",
    "2|people 'p1'|is referred to by owner of cards (1, 'visa'), and line 2 asks for it",
    "3|cards (2, NULL) (rowid 2)|refers to people 'p1' by owner, and line 3 asks for it",
    "4|people 'p2'|is referred to by boss of people 'p1'",
  ]
}
