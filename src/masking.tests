import ./samples

// Returns the first table's rows as the fixture has to have them.
fn expected_rows(script: Str, lines: Str) -> Text {
  var job = samples.job_of(script, lines)
  selection = job.plan().selection
  job.mask(selection).expected[0].map(row => values.literals(row)).join(" ")
}

test "a stand-in is converted by each of its columns" {
  script = """
    CREATE TABLE t (id INTEGER PRIMARY KEY, a TEXT, b INT, c REAL, d NUMERIC, e);
    INSERT INTO t VALUES (1, 'x', 'x', 'x', 'x', 'x');
    """
  (stand_in, expected) = each(
    ("'0\{n}'", "(1, '01', 1, 1.0, 1, '01')"),
    ("2.50", "(1, '2.50', 2.5, 2.5, 2.5, 2.5)"),
    ("3.0", "(1, '3.0', 3, 3.0, 3, 3.0)"),
  )

  expect expected_rows(script, "pick t 1\nmask t(a, b, c, d, e) as {stand_in}") == expected
}

test "a generated column follows the stand-ins" {
  kind = each("VIRTUAL", "STORED")
  script = """
    CREATE TABLE t (id INTEGER PRIMARY KEY, a, b AS (upper(a)) {kind}, c AS (b || id) {kind});
    INSERT INTO t VALUES (7, 'ada');
    """
  expect expected_rows(script, "pick t 7\nmask t(a) as 'p\{n}'") == "(7, 'p1', 'P1', 'P17')"
}

test "any other value is the source's, even if SQLite would make something else of it" {
  script = """
    CREATE TABLE t (id INTEGER PRIMARY KEY, a, b BLOB, c AS (id * 2) STORED);
    INSERT INTO t VALUES (1, 'ada', 5);
    PRAGMA writable_schema = ON;
    UPDATE sqlite_master SET sql = replace(replace(sql, 'BLOB', 'TEXT'), '* 2', '* 3');
    PRAGMA writable_schema = RESET;
    """
  expect expected_rows(script, "pick t 1\nmask t(a) as null") == "(1, NULL, 5, 2)"
}
