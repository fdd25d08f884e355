import ./helpers

// Returns the rows with their stand-ins, in the order in which `why` lists them.
fn replaced(script: Str, lines: Str) -> Text {
  var job = helpers.job_of(script, lines)
  selection = job.plan().selection
  numbers = number(selection, selection.rows_by_table(), job.masks)
  texts = selection.rows.map(((table, _), at) => {
    row = replace(job.schema, job.masks, numbers, table, selection.steps[at].row)
    values.literals(row[..row.size - 1])  // The last column is the rowid.
  })

  texts.join(" ")
}

test "each kind of stand-in is spelled as a key's value is, and NULL stays NULL" {
  script = "CREATE TABLE t (a TEXT, b, c); INSERT INTO t VALUES ('x', 'y', NULL)"
  (stand_in, expected) = each(
    ("null", "(NULL, NULL, NULL)"),
    ("'\{n}-\{n} \{m}'", "('1-1 \{m}', '2-2 \{m}', NULL)"),
    ("''", "('', '', NULL)"),
    ("007", "('007', 7, NULL)"),
    ("a\{n}", "('a\{n}', 'a\{n}', NULL)"),
    ("x'7b6e7d'", "(x'7b6e7d', x'7b6e7d', NULL)"),
  )

  expect replaced(script, "pick t 1\nmask t(a, b, c) as {stand_in}") == expected
}

test "each line counts from 1, in the order of `why`, and from left to right" {
  script = """
    CREATE TABLE a (x, y, z);
    CREATE TABLE b (x);
    INSERT INTO a VALUES ('p', 'q', 'r'), ('r', NULL, 's');
    INSERT INTO b VALUES ('t');
    """
  lines = "pick a 2\npick b 1\npick a 1\nmask b(x), a(y, x) as 'm\{n}'\nmask a(z) as 'n\{n}'"
  expect replaced(script, lines) == "('m1', NULL, 'n1') 'm2' ('m3', 'm4', 'n2')"
}

test "without a link, values only share a number if they're identical" {
  script = """
    CREATE TABLE t (a COLLATE NOCASE);
    INSERT INTO t VALUES (1), (1.0), ('1'), (x'31'), ('a'), ('A'), (''), (1), ('a');
    """
  expect replaced(script, "pick t where true\nmask t(a) as '\{n}'")
    == "'1' '2' '3' '4' '5' '6' '7' '1' '5'"
}

test "values share a number if a link matches them, directly or through others" {
  script = """
    CREATE TABLE folded (a COLLATE NOCASE);
    CREATE TABLE trimmed (a COLLATE RTRIM);
    CREATE TABLE t (a REFERENCES folded (a), b REFERENCES trimmed (a), c);
    INSERT INTO folded VALUES ('X'), ('Y'), ('y');
    INSERT INTO trimmed VALUES ('x ');
    INSERT INTO t VALUES ('x', 'x', 'x  ');
    """
  lines = "pick trimmed 1\npick folded where true\npick t 1\nmask t(a, b, c) as '\{n}'"
  expect replaced(script, lines) == "'1' '1' '2' '3' ('1', '1', '4')"
}

test "a composite link only matches the values of rows that it joins" {
  script = """
    CREATE TABLE p (a COLLATE NOCASE, b, PRIMARY KEY (a, b));
    CREATE TABLE c (a, b, FOREIGN KEY (a, b) REFERENCES p);
    INSERT INTO p VALUES ('ab', 1), ('AB', 2);
    INSERT INTO c VALUES ('Ab', 2), ('aB', NULL);
    """
  expect replaced(script, "pick p where true\npick c 1, 2\nmask c(a) as '\{n}'")
    == "('1', 1) ('2', 2) ('2', 2) ('3', NULL)"
}
