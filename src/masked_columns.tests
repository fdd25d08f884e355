import ./helpers

const script = """
  CREATE TABLE people (id INTEGER PRIMARY KEY, name, email UNIQUE, loud AS (upper(name)) UNIQUE);
  CREATE TABLE logins (email REFERENCES people (email), site, note, PRIMARY KEY (email, site));
  CREATE TABLE visits (site, email, who REFERENCES people, FOREIGN KEY (email, site) REFERENCES logins);
  CREATE TABLE badges (id INTEGER PRIMARY KEY, text REFERENCES people (loud), old REFERENCES gone)
    WITHOUT ROWID;
  CREATE VIRTUAL TABLE search USING fts5(name);
  """

// Lists each masked column with its line, or else gives the mistake.
fn masked(lines: Str) -> Text {
  job = helpers.job_of(script, "{lines}\npick people 1") catch Mistake(e) {
    return helpers.line_and_message(e)
  }

  job.masks.map((place, mask) => "{place.name(job.schema)} {mask.line}").sorted().join(", ")
}

test "a line masks the columns that it names, in any case and however often" {
  expect masked("mask People(NAME, name), logins(note), people(name) as null")
    == "logins(note) 1, people(name) 1"
  expect masked("mask badges(id) as '\{n}'") == "badges(id) 1"
}

test "a line spreads along links, in either direction and onward, but only to the paired column" {
  start = each("people", "logins", "visits")
  expect masked("mask {start}(email) as 'a\{n}'\nmask visits(site) as 'b\{n}'")
    == "logins(email) 1, logins(site) 2, people(email) 1, visits(email) 1, visits(site) 2"
}

test "a declared link counts, wherever its line is" {
  expect masked("mask people(name) as '\{n}'\nlink logins(note) -> people(name)")
    == "logins(note) 1, people(name) 1"
}

test "the table and the column have to be there" {
  expect masked("mask pets(name) as null") == "1: there's no table named pets"
  expect masked("mask people(age) as null") == "1: people has no column named age"
  expect masked("mask search(name) as null").starts_with("1: search is a virtual table")
}

test "a line can't reach a generated column or a rowid" {
  expect masked("mask people(loud) as '\{n}'")
    == "1: can't mask people(loud): it's a generated column"
  expect masked("mask badges(text) as '\{n}'")
    == "1: can't mask people(loud), which a link leads to: it's a generated column"
  expect masked("mask visits(rowid) as '\{n}'")
    == "1: can't mask visits(rowid): it's the table's rowid"
  expect masked("mask visits(who) as '\{n}'")
    == "1: can't mask people(id), which a link leads to: it's the table's rowid"
}

test "two lines can't reach one column" {
  expect masked("mask people(email) as '\{n}'\nmask visits(email) as '\{n}'")
    == "2: can't mask visits(email): line 1 masks it too"
}

test "a column in a link or a primary key needs a number" {
  column = each("people(email)", "visits(site)", "badges(id)", "badges(old)")
  stand_in = each("null", "'hidden'", "7", "\{n}", "'\{N}'", "x'7b6e7d'")
  expect masked("mask {column} as {stand_in}")
    .starts_with("1: can't mask {column}: it's in a link or a primary key")
}
