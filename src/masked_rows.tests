import ./helpers
import ./problems { Problem }

// Returns the first table's rows as the fixture has to have them.
fn expected_rows(script: Str, lines: Str) -> Text {
  var job = helpers.job_of(script, lines)
  selection = job.plan().selection
  job.mask(selection).expected[0].map(row => values.literals(row)).join(" ")
}

test "a stand-in is converted by each of its columns" {
  script = """
    CREATE TABLE t (id INTEGER PRIMARY KEY, a TEXT, b INT, c REAL, d NUMERIC, e);
    INSERT INTO t VALUES (1, 'x', 'x', 'x', 'x', 'x');
    """
  (stand_in, expected) = each(
    ("'0\{n}'", "(1, '01', 1, 1.0, 1, '01')"),
    ("2.50", "(1, '2.50', 2.5, 2.5, 2.5, 2.5)"),
    ("3.0", "(1, '3.0', 3, 3.0, 3, 3.0)"),
  )

  expect expected_rows(script, "pick t 1\nmask t(a, b, c, d, e) as {stand_in}") == expected
}

test "a generated column follows the stand-ins" {
  kind = each("VIRTUAL", "STORED")
  script = """
    CREATE TABLE t (id INTEGER PRIMARY KEY, a, b AS (upper(a)) {kind}, c AS (b || id) {kind});
    INSERT INTO t VALUES (7, 'ada');
    """
  expect expected_rows(script, "pick t 7\nmask t(a) as 'p\{n}'") == "(7, 'p1', 'P1', 'P17')"
}

test "any other value is the source's, even if SQLite would make something else of it" {
  script = """
    CREATE TABLE t (id INTEGER PRIMARY KEY, a, b BLOB, c AS (id * 2) STORED);
    INSERT INTO t VALUES (1, 'ada', 5);
    PRAGMA writable_schema = ON;
    UPDATE sqlite_master SET sql = replace(replace(sql, 'BLOB', 'TEXT'), '* 2', '* 3');
    PRAGMA writable_schema = RESET;
    """
  expect expected_rows(script, "pick t 1\nmask t(a) as null") == "(1, NULL, 5, 2)"
}

fn mistake(script: Str, lines: Str) -> Text {
  _ = expected_rows(script, "{lines}\npick t where true") catch Mistake(e) {
    return helpers.line_and_message(e)
  }

  "none"
}

test "a stand-in that its table won't take is a mistake, in whichever line has it" {
  (definition, rest, stand_in, effect) = each(
    ("a NOT NULL", "", "null", "t 1: NOT NULL constraint failed: t.a"),
    ("a NOT NULL ON CONFLICT IGNORE", "", "null", "t 1: NOT NULL constraint failed: t.a"),
    ("a, g AS (a) NOT NULL", "", "null", "t 1: NOT NULL constraint failed: t.g"),
    ("a UNIQUE", "", "'x'", "t 2: UNIQUE constraint failed: t.a"),
    ("a REAL UNIQUE", "", "'\{n}e999'", "t 2: UNIQUE constraint failed: t.a"),
    (
      "a",
      "; CREATE UNIQUE INDEX i ON t (a + 0)",
      "'x\{n}'",
      "t 2: UNIQUE constraint failed: index 'i'",
    ),
    ("a INT", "STRICT", "'x\{n}'", "t 1: cannot store TEXT value in INT column t.a"),
    ("a CONSTRAINT small CHECK (a != '2')", "", "'\{n}'", "t 2: CHECK constraint failed: small"),
    ("a CHECK (json(a) NOT NULL)", "", "'x'", "t 1: malformed JSON"),
    ("a, g AS (json(a))", "", "'x'", "t 1: malformed JSON"),
    ("a", "; CREATE INDEX i ON t (json(a))", "'x'", "t 1: malformed JSON"),
  )

  script =
    "CREATE TABLE t (b ANY, c ANY, {definition}) {rest}; INSERT INTO t VALUES (1, 1, 8), (2, 2, 9)"
  var lines: List<Text> = ["mask t(b) as null", "mask t(c) as 'c\{n}'"]
  at = each(0..3)
  lines.insert(at, "mask t(a) as {stand_in}")
  expect mistake(script, lines.join("\n")) == "{at + 1}: masking t(a) breaks {effect}"
}

test "a row that already fails a CHECK may fail any of them" {
  script = """
    CREATE TABLE t (a CHECK (length(a) < 3), b CHECK (b > 0));
    PRAGMA ignore_check_constraints = ON;
    INSERT INTO t VALUES ('long', 1), ('a', 0), (NULL, 1);
    """
  expect mistake(script, "mask t(a) as 'hidden'") == "none"
  expect mistake("{script} INSERT INTO t VALUES ('a', 1)", "mask t(a) as 'hidden'")
    .starts_with("1: masking t(a) breaks t 4: CHECK")
}

test "of lines that only go wrong together, the last is named" {
  script = "CREATE TABLE t (a, b, c, UNIQUE (a, b)); INSERT INTO t VALUES (1, 1, 1), (2, 2, 2)"
  expect mistake(script, "mask t(b) as 0\nmask t(a) as 0\nmask t(c) as 0")
    == "2: masking t(a) breaks t 2: UNIQUE constraint failed: t.a, t.b"
}

test "lines that only work together aren't blamed for another's fault" {
  script = "CREATE TABLE t (a, b, c, CHECK (a = b), CHECK (c)); INSERT INTO t VALUES (1, 1, 1)"
  expect mistake(script, "mask t(a) as 0\nmask t(b) as 0") == "none"
  expect mistake(script, "mask t(a) as 0\nmask t(c) as 0\nmask t(b) as 0")
    .starts_with("2: masking t(c)")
}

test "a mask isn't blamed for a value that the source's own table wouldn't store" {
  script = """
    CREATE TABLE t (a INT) STRICT;
    INSERT INTO t VALUES (1);
    ALTER TABLE t ADD COLUMN flag INT DEFAULT 'x';
    """
  expect mistake(script, "mask t(a) as 0") fails Problem {
    message: "SQLite won't store t 1 as it is in the source: cannot store TEXT value in INT column t.flag",
    ..,
  }

  expect mistake(script, "mask t(flag) as 0") == "none"
}

test "stand-ins can't change which rows a reference leads to" {
  (parent, child, stand_in) = each(
    ("k TEXT", "k INT REFERENCES p (k)", "'0\{n}'"),  // The child's 1 isn't the parent's '01'.
    ("k REAL", "k REFERENCES p (k)", "'\{n}e999'"),   // Both parents become infinite.
  )

  script = """
    CREATE TABLE p ({parent});
    CREATE TABLE t ({child}, note);
    INSERT INTO p VALUES (7), (8);
    INSERT INTO t VALUES (7, 'a'), (8, 'b');
    """
  expect mistake(script, "mask t(note) as null\nmask t(k) as '\{n}'") == "none"
  expect mistake(script, "mask t(note) as null\nmask t(k) as {stand_in}")
    == "2: masking t(k), p(k) would change which rows t 1 refers to by k"
}

test "a reference can't gain a parent whose value shares a number by another route" {
  script = """
    CREATE TABLE folded (k COLLATE NOCASE);
    CREATE TABLE p (k REFERENCES folded (k));
    CREATE TABLE t (k REFERENCES p (k));
    INSERT INTO folded VALUES ('a');
    INSERT INTO p VALUES ('a'), ('A');
    INSERT INTO t VALUES ('a');
    """
  expect mistake(script, "mask t(k) as 'k\{n}'") == "none"
  expect mistake(script, "mask t(k) as 'k\{n}'\npick p 2")
    == "1: masking t(k), p(k) would change which rows t 1 refers to by k"
}

test "a generated reference can't move, break, appear or disappear" {
  script = """
    CREATE TABLE p (id INTEGER PRIMARY KEY);
    CREATE TABLE t (code, k AS (nullif(substr(code, 1, 1), '-')) REFERENCES p);
    INSERT INTO p VALUES (1), (2);
    """
  (code, stand_in) =
    each(("1a", "'2x'"), ("1a", "'3x'"), ("1a", "null"), ("-a", "'1x'"), ("-a", "'3x'"))
  filled = "{script} INSERT INTO t VALUES ('{code}')"
  expect mistake(filled, "mask t(code) as '{code.first_bytes(1)}x'\npick p 1, 2") == "none"
  expect mistake(filled, "mask t(code) as {stand_in}\npick p 1, 2")
    == "1: masking t(code) would change which rows t 1 refers to by k"
}

test "a generated key can't leave the rows that refer to it" {
  script = """
    CREATE TABLE p (name, k AS (lower(name)) UNIQUE);
    CREATE TABLE t (k REFERENCES p (k));
    INSERT INTO p VALUES ('Ada');
    INSERT INTO t VALUES ('ada');
    """
  expect mistake(script, "mask p(name) as 'P\{n}'")
    == "1: masking p(name) would change which rows t 1 refers to by k"
}
