import ./helpers { schema_of }

fn Schema.described(self) -> List<Text> {
  @links.map(link => {
    "{@end_name(link.from)} {if link.to is :end(to) { @end_name(to) } else { "nowhere" }}"
  })
}

const tables = """
  CREATE TABLE p (a TEXT, b INT, PRIMARY KEY (b, a COLLATE NOCASE));
  CREATE TABLE c (x, y, z, FOREIGN KEY (X, y) REFERENCES P);
  """

test "a foreign key with no parent columns refers to the primary key, and compares as it does" {
  schema = schema_of(tables)
  expect schema.described() == ["c(x, y) p(b, a)"]
  link = schema.links[0]
  expect link.from.key([:text(['7']), :text(['Q']), :null, :integer(1)])
    == [:integer(7), :text(['q'])]
  expect link.from.key([:integer(7), :null, :null, :integer(1)]) is none
}

test "a foreign key to something that doesn't exist leads nowhere" {
  target = each("gone", "p (gone)", "p")
  schema =
    schema_of("CREATE TABLE p (a, b, PRIMARY KEY (a, b)); CREATE TABLE c (x REFERENCES {target})")
  expect schema.described() == ["c(x) nowhere"]
}

test "a recipe adds the links that the schema lacks" {
  expect schema_of(tables, "link c(x, y) -> p\nlink C(z) -> p(A)\nlink p(b) -> c").described()
    == ["c(x, y) p(b, a)", "c(z) p(a)", "p(b) c(rowid)"]
}

test "a declared link has to make sense" {
  (line, message) = each(
    ("link q(x) -> p", "there's no table named q"),
    ("link c(x) -> p(w)", "p has no column named w"),
    ("link c(x) -> p", "c(x) and p(b, a) differ in length"),
  )
  _ = schema_of(tables, line) catch Mistake(e) {
    expect e == Mistake { line: 1, message }
    return
  }

  expect false
}

test "a row is named by its key, and by its rowid too if that has a NULL" {
  schema = schema_of(tables)
  expect schema.row_name(1, [:text(['q']), :integer(2), :integer(9)]) == "p (2, 'q')"
  expect schema.row_name(1, [:null, :integer(2), :integer(9)]) == "p (2, NULL) (rowid 9)"
}

test "links that share their columns or their parent are all kept" {
  script = """
    CREATE TABLE p (id INTEGER PRIMARY KEY, code UNIQUE);
    CREATE TABLE q (id INTEGER PRIMARY KEY);
    CREATE TABLE c (x REFERENCES p REFERENCES q REFERENCES gone, y REFERENCES p);
    """
  expect schema_of(script, "link c(x) -> p(code)").described()
    == ["c(x) p(id)", "c(x) q(id)", "c(x) nowhere", "c(y) p(id)", "c(x) p(code)"]
}

test "a `link` only replaces a key to a keyless parent, from the same columns, that names none" {
  primary_key = each("", ", PRIMARY KEY (a, b)")
  parent_columns = each("", "(a, b)", "(a, gone)")
  (line, added, is_same) = each(
    ("c(x, y) -> p(b, a)", "c(x, y) p(b, a)", true),
    ("C(Y, x) -> p(a, b)", "c(y, x) p(a, b)", true),
    ("c(x, z) -> p(a, b)", "c(x, z) p(a, b)", false),
    ("c(x) -> p(a)", "c(x) p(a)", false),
    ("c(x, y, z) -> p(a, b, a)", "c(x, y, z) p(a, b, a)", false),
    ("c(x, y) -> c(y, z)", "c(x, y) c(y, z)", false),
    ("d(x, y) -> p(a, b)", "d(x, y) p(a, b)", false),
  )

  script = """
    CREATE TABLE p (a, b {primary_key});
    CREATE TABLE c (x, y, z, FOREIGN KEY (X, y) REFERENCES P {parent_columns});
    CREATE TABLE d (x, y);
    """
  has_target = parent_columns == "(a, b)" or (parent_columns == "" and primary_key != "")
  own: Text = if has_target { "c(x, y) p(a, b)" } else { "c(x, y) nowhere" }
  expect schema_of(script).described() == [own]

  is_replaced = is_same and parent_columns == "" and primary_key == ""
  expect schema_of(script, "link {line}").described()
    == if is_replaced { ["{added}"] } else { [own, "{added}"] }
}
