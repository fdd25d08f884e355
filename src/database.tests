import ./values { Affinity, Collation, Value }

fn only_table(script: Str) -> Table { Database.of_script(script).tables()[0] }

test "a table's rows are told apart by its rowid, or else its primary key" {
  aliased = only_table("CREATE TABLE t (a, id INTEGER PRIMARY KEY)")
  expect aliased.columns.size == 2 and aliased.identity == [1]

  hidden = only_table("CREATE TABLE t (rowid, b, PRIMARY KEY (b, rowid))")
  expect hidden.columns[2].name == "_rowid_" and hidden.identity == [2]
  expect hidden.primary_key.map(part => part.column) == [1, 0]

  expect only_table("CREATE TABLE t (a, b, PRIMARY KEY (b, a)) WITHOUT ROWID").identity == [1, 0]
  expect only_table("CREATE TABLE t (a)").primary_key.map(part => part.column) == [1]
}

test "a table only declares a primary key by saying so" {
  (definition, is_declared) = each(
    ("(id INTEGER PRIMARY KEY)", true),
    ("(a, rowid INTEGER PRIMARY KEY)", true),
    ("(a, b, PRIMARY KEY (b, a))", true),
    ("(a PRIMARY KEY) WITHOUT ROWID", true),
    ("(id INTEGER NOT NULL UNIQUE)", false),
    ("(rowid INTEGER)", false),
  )

  expect only_table("CREATE TABLE t {definition}").declares_primary_key == is_declared
}

test "each column's affinity and collation are read" {
  table = only_table(
    "CREATE TABLE t (a VARCHAR(9) COLLATE NOCASE, b COLLATE RTRIM, c DATE, d POINT TEXT AS (c))"
  )
  expect table.columns.map(column => column.comparison.affinity)
    == [:text, :blob, :numeric, :numeric, :numeric]
  expect table.columns.map(column => column.comparison.collation)
    == [:nocase, :rtrim, :binary, :binary, :binary]
  expect table.columns.filter(column => column.is_generated).map(column => column.name) == ["d"]
  expect only_table("CREATE TABLE t (a ANY) STRICT").columns[0].comparison.affinity == :blob
}

test "composite and implicit foreign keys are read in order" {
  table = only_table("CREATE TABLE t (a REFERENCES p, b, FOREIGN KEY (b, a) REFERENCES q (x, y))")
  expect table.foreign_keys == [
    ForeignKey { columns: ["a"], parent: "p", parent_columns: [] },
    ForeignKey { columns: ["b", "a"], parent: "q", parent_columns: ["x", "y"] },
  ]
}

test "a condition can't break out of its parentheses" {
  var database = Database.of_script("CREATE TABLE t (a)")
  expect database.fetch(Query { table: 0, condition: "0) OR (1" }, _ => {}) fails _
}

test "a name in a condition has to be a column's, however it's quoted and whatever is around it" {
  (left, right) = each(("\"", "\""), ("`", "`"), ("[", "]"))
  name = each("a b", "it's", "q\"q", "t`t", "--", "/*")
  (before, after) = each(
    ("", ""),
    ("'\"' != '''' AND ", " AND '\"x\"' != ''"),
    ("/* \" ' ` */ ", " -- \"x\""),
    ("[q\"q] AND `it's` AND \"t`t\" AND ", ""),
    ("EXISTS (SELECT 1 FROM loose WHERE word = 'x' AND ", ")"),
  )

  // The source's own SQL may still have text in double quotes.
  script = """
    CREATE TABLE t ("a b", "it's", "q""q", "t`t", "--", "/*");
    CREATE VIEW loose AS SELECT "x" AS word;
    INSERT INTO t VALUES (1, 1, 1, 1, 1, 1), (2, 2, 2, 2, 2, 2);
    """
  var database = Database.of_script(script), found = List<Row>()
  start = "{before}{left}{name.replace(right, right.repeat(2))}"
  correct = Query { table: 0, condition: "{start}{right} != 1{after}" }
  database.fetch(correct, batch => found.extend(batch))
  expect found.map(row => row[0]) == [:integer(2)]

  mistyped = Query { table: 0, condition: "{start}z{right} != 1{after}" }
  expect database.fetch(mistyped, _ => {}) fails _
}

const awkward_values = """
  (1), (1.0), ('1'), ('1.0'), (' 1 '), ('01'), (x'31'), (1.5), ('1.5'), ('15e-1'), (0), (-0.0),
  ('a'), ('A'), ('a '), (''), (x''), (1e15), ('1.0e+15'), (1e999), ('1e999'), ('Inf'), (0.1),
  ('0.1'), (9223372036854775807), ('9223372036854775808'), (-9223372036854775808.0),
  (CAST(x'ff' AS TEXT)), (x'ff'), (CAST(x'610062' AS TEXT)), (CAST(x'410063' AS TEXT)),
  ('only padded  '), ('ONLY IN CAPITALS')
  """

test "SQLite fetches just the rows that `normalize` says match" {
  set_time_limit(120s)
  column_type = each("INT", "REAL", "TEXT", "", "TEXT COLLATE NOCASE", "COLLATE RTRIM")
  index = each("", "CREATE INDEX i ON t (a);")

  // These change how SQLite goes about it. Every row meets the condition.
  statistics = each("", "ANALYZE")
  condition: Text? = each(none, "typeof(a) != 'null'")
  comparison = Comparison { affinity: each(Affinity.all), collation: each(Collation.all) }
  var database = Database.of_script(
    "CREATE TABLE t (a {column_type}); INSERT INTO t VALUES {awkward_values}; {index} {statistics}"
  )

  rows = database.all_rows(0)
  for row in rows {
    key = comparison.normalize(row[0])
    var found = Set<Value>()
    query = Query { table: 0, parts: [KeyPart { column: 0, comparison }], keys: [[key]], condition }
    database.fetch(query, batch => found.extend(batch.map(each => each[1])))
    expected = rows.filter(other => comparison.normalize(other[0]) == key)
    expect found == Set.of(expected.map(other => other[1]))
  }
}

test "each row that has one of several composite keys is fetched once, whatever the indexes" {
  index = each("c", "a", "b", "b, a", "a, c", "a COLLATE NOCASE", "a COLLATE NOCASE, c, b")
  statistics = each("", "ANALYZE")
  first = Comparison { affinity: :text, collation: each(:binary, :nocase) }
  second = Comparison { affinity: each(:numeric, :text), collation: :binary }
  (condition, least) = each((none, 0), ("c = 1", 1), ("c > 0 AND a IN ('x', 'X', 'y')", 1))
  script = """
    CREATE TABLE t (a TEXT, b INT, c INT);
    INSERT INTO t SELECT * FROM (VALUES ('x'), ('X'), ('y')), (VALUES (1), (2), (3)), (VALUES (0), (1));
    CREATE INDEX i ON t ({index});
    {statistics}
    """
  var database = Database.of_script(script), found = List<Row>()
  parts: List<KeyPart> = [
    KeyPart { column: 0, comparison: first },
    KeyPart { column: 1, comparison: second },
  ]
  keys: List<Row> = [('x', 1), ('x', 2), ('y', 2), ('z', 3)].map(((a, b)) => {
    [:text([u8(a)]), second.normalize(:integer(b))]
  })

  database.fetch(Query { table: 0, parts, keys, condition }, batch => found.extend(batch))
  expected = database.all_rows(0).filter(row => {
    keys.has([first.normalize(row[0]), second.normalize(row[1])])
      and row[2] is :integer(c)
      and c >= least
  })

  expect found.size == expected.size and Set.of(found) == Set.of(expected)
}

test "a condition is only tried on the rows that have one of the keys, whatever the indexes" {
  index = each(
    "c",
    "a",
    "b",
    "a, b",
    "a, c",
    "c, b, a",
    "a, body",
    "a COLLATE NOCASE, b",
    "a COLLATE RTRIM, b, body",
    "b, a COLLATE RTRIM, body",
  )
  statistics = each("", "ANALYZE")
  first = Comparison { affinity: :text, collation: each(:binary, :nocase) }
  second = Comparison { affinity: each(:numeric, :text), collation: :binary }

  // Each of these fails on any other row.
  condition: Text = each(
    "json(body)",
    "c = 1 AND json(body)",
    "(c = 1 AND json(body)) OR c = 2",
    "json(body) AND a COLLATE NOCASE IN ('x', 'y')",
    "json(body) AND a COLLATE RTRIM IN ('x', 'y') AND b IN (1, 2)",
  )
  script = """
    CREATE TABLE t (a TEXT, b INT, c INT, body);
    INSERT INTO t VALUES ('x', 1, 1, '1'), ('y', 2, 1, '2'), ('y', 2, 1, '0'),
      ('x', 2, 1, 'oops'), ('y', 1, 1, 'oops'), ('z', 3, 1, 'oops'), ('x', NULL, 1, 'oops'),
      ('x ', 1, 1, 'oops');
    CREATE INDEX i ON t ({index});
    {statistics}
    """
  var database = Database.of_script(script), found = List<Row>()
  parts: List<KeyPart> = [
    KeyPart { column: 0, comparison: first },
    KeyPart { column: 1, comparison: second },
  ]
  keys: List<Row> =
    [('x', 1), ('y', 2)].map(((a, b)) => { [:text([u8(a)]), second.normalize(:integer(b))] })

  database.fetch(Query { table: 0, parts, keys, condition }, batch => found.extend(batch))
  expect found.size == 2 and Set.of(found) == Set.of(database.all_rows(0)[..2])
}

test "a condition on a key's column means the same with the keys as without them" {
  column_type = each("TEXT", "TEXT COLLATE NOCASE", "COLLATE RTRIM", "REAL COLLATE NOCASE")
  index = each("a", "a COLLATE BINARY")
  comparison = Comparison { affinity: each(Affinity.all), collation: each(Collation.all) }
  var database = Database.of_script(
    "CREATE TABLE t (a {column_type}); INSERT INTO t VALUES {awkward_values}; CREATE INDEX i ON t ({index})"
  )

  // Every row has one of these keys.
  keys: List<Row> =
    Set.of(database.all_rows(0).map(row => comparison.normalize(row[0]))).map(key => [key])
  parts: List<KeyPart> = [KeyPart { column: 0, comparison }]
  for sql in [
    "a = 'a'", "a IS 'a'", "a IN ('a', 1)", "a >= 'a'", "a <= 'a'", "a = 1", "a = '1.0'",
  ] {
    var alone = List<Row>(), found = List<Row>()
    query = Query { table: 0, condition: sql }
    database.fetch(query, batch => alone.extend(batch))
    database.fetch(Query { ..query, parts, keys }, batch => found.extend(batch))
    expect found.size == alone.size and Set.of(found) == Set.of(alone)
  }
}

fn text(content: Str) -> Value { :text(copy content.bytes) }

test "a row that's tried comes back converted, with its generated columns worked out" {
  encoding = each("UTF-8", "UTF-16le")
  source = Database.of_script("""
    PRAGMA encoding = '{encoding}';
    CREATE TABLE t (a REAL PRIMARY KEY, b TEXT, c AS (b || 'é'), d INT, e) WITHOUT ROWID;
    INSERT INTO t VALUES (1, 1, 1, 1);
    """)
  row: Row = [text("1"), :integer(2), :null, text("03"), text("04")]
  stored: Row = [:real(F64(1).bits()), text("2"), text("2é"), :integer(3), text("04")]
  expect source.try_rows(0, [row]) == [Trial { row: stored, failed_check: none }]
}

test "a row that's tried is stored even if it fails a CHECK, and the next one is still checked" {
  source = Database.of_script("CREATE TABLE t (id INTEGER PRIMARY KEY, a CHECK (json(a) = '[1]'))")
  rows: List<Row> = [
    [:integer(1), text("[2]")],
    [:integer(2), text("[1]")],
    [:integer(3), text("oops")],
  ]

  trials = source.try_rows(0, rows)
  expect trials.map(trial => trial.row) == rows
  expect trials.map(trial => trial.failed_check else "none")
    == ["CHECK constraint failed: json(a) = '[1]'", "none", "malformed JSON"]
}

test "a row that's tried is refused by any other constraint, or by an index" {
  (script, value) = each(
    ("CREATE TABLE t (a NOT NULL ON CONFLICT IGNORE)", Value.null),
    ("CREATE TABLE t (a INT UNIQUE ON CONFLICT REPLACE)", Value.integer(7)),
    ("CREATE TABLE t (a INT) STRICT", text("x")),
    ("CREATE TABLE t (a); CREATE UNIQUE INDEX i ON T (a + 0)", Value.integer(7)),
    ("CREATE TABLE t (a); CREATE INDEX i ON t (json(a))", text("x")),
  )

  rows: List<Row> = [[text("7"), :integer(1)], [value, :integer(2)]]
  expect Database.of_script(script).try_rows(0, rows) fails Refused { table: 0, row: 1, .. }
}

test "a table isn't taken for a full-text index's own, unless the index would make it" {
  name = each("docs_docsize", "docs_CONTENT", "docs_new_content")
  script = """
    CREATE TABLE a (body);
    CREATE VIRTUAL TABLE docs USING fts4(content=a, matchinfo=fts3);
    CREATE VIRTUAL TABLE docs_new USING fts4(content=a);
    CREATE TABLE {name} (id);
    """
  expect Database.of_script(script).tables().map(table => table.name) == ["a", name]
}
