import ./database { Database }
import ./helpers

fn report(script: Str) -> Text {
  schema = helpers.schema_of(script)
  var database = Database.of_script(script), rows = List<List<Row>>()
  for table in 0..schema.tables.size { rows.push(database.all_rows(table)) }
  describe("a.db", schema, find_broken(schema.links, rows))
}

test "a composite reference needs one row that matches in every column, unless it has a NULL" {
  script = """
    CREATE TABLE p (a INT, b TEXT COLLATE NOCASE, PRIMARY KEY (a, b));
    CREATE TABLE c (id INTEGER PRIMARY KEY, x, y, FOREIGN KEY (x, y) REFERENCES p);
    INSERT INTO p VALUES (1, 'a'), (2, 'b');
    INSERT INTO c VALUES (1, '1', 'A'), (2, 1, 'b'), (3, 9, NULL);
    """
  expect report(script) == """
    a.db has 1 broken reference:
      c 2 has x, y = (1, 'b'), but there's no such row in p(a, b)

    """
}

test "a reference to a table that doesn't exist is broken" {
  expect report("CREATE TABLE c (x REFERENCES gone); INSERT INTO c VALUES (NULL), (5)") == """
    a.db has 1 broken reference:
      c 2 has x = 5, but the table gone doesn't exist, or lacks that key

    """
}

test "a reference that leads nowhere says why, once for each spelling of its parent" {
  script = """
    CREATE TABLE loose (a);
    CREATE VIRTUAL TABLE search USING fts5(a);
    CREATE TABLE c (
      x REFERENCES LOOSE REFERENCES LOOSE REFERENCES LOOSE (gone),
      y REFERENCES search REFERENCES SEARCH
    );
    INSERT INTO c VALUES (1, 2);
    """
  expect report(script).lines()[1..] == [
    "  c 1 has x = 1, but LOOSE has no primary key, and the foreign key names none of its columns. A `link` line can say what's meant",
    "  c 1 has x = 1, but the table LOOSE doesn't exist, or lacks that key",
    "  c 1 has y = 2, but search is a virtual table, whose rows aren't copied",
    "  c 1 has y = 2, but search is a virtual table, whose rows aren't copied",
  ]
}

test "a row may refer to itself" {
  script = "CREATE TABLE t (id INTEGER PRIMARY KEY, up REFERENCES t); INSERT INTO t VALUES (1, 1)"
  expect report(script) == "a.db has 0 broken references:\n"
}
