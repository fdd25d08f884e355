import ./helpers

const script = """
  CREATE TABLE people (id INTEGER PRIMARY KEY, boss REFERENCES people);
  CREATE TABLE gifts (code TEXT, n, giver REFERENCES people, taker REFERENCES people,
    PRIMARY KEY (code, n));
  """

fn rules_of(lines: Str) -> List<Rule> { helpers.job_of(script, lines).rules }

fn mistake(lines: Str, source: Str = script) -> Text {
  _ = helpers.job_of(source, lines) catch Mistake(e) { return helpers.line_and_message(e) }
  "none"
}

// Returns the columns that the last rule goes from and to.
fn last_route(lines: Str) -> (Size, Size)? {
  :follow(follow) = (try rules_of(lines).last()).action else return none
  (follow.near.parts[0].column, follow.far.parts[0].column)
}

test "a bare word is read as its column would read it, and a repeated key counts once" {
  expect rules_of("pick gifts (007, 007), ('007', 7.0), (a, '7')")[0].action
    == :pick(Set.of([[:text(copy "007".bytes), :integer(7)], [:text(['a']), :text(['7'])]]))
}

test "`with` goes down a link, and `through` goes up it" {
  expect last_route("pick people 1\n with people") == (0, 1)
  expect last_route("pick people 1\n through people recursively") == (1, 0)
  expect last_route("pick people 1\n with gifts by TAKER") == (0, 3)
  expect last_route("pick gifts (a, 1)\n through people by giver") == (2, 0)
}

test "a line that doesn't name just one link is refused" {
  expect mistake("pick people 1\n with gifts")
    == "2: gifts has several links to people, so add `by giver` or `by taker`"
  expect mistake("pick people 1\n with gifts by n").starts_with("2: gifts(n) has no link to people")
  expect mistake("pick gifts (a, 1)\n with people").starts_with("2: people has no link to gifts")
  expect mistake("pick people 1\n with gifts by giver recursively").starts_with("2: `recursively`")
}

test "a line that could only go by a keyless foreign key is told why it can't" {
  source = """
    CREATE TABLE loose (a);
    CREATE TABLE other (a);
    CREATE TABLE c (x REFERENCES LOOSE, y REFERENCES LOOSE, z REFERENCES other);
    """
  (by, start) = each(
    ("", "can't follow c(y): loose has no primary key"),
    ("by x", "can't follow c(x): loose has no primary key"),
    ("by z", "c(z) has no link to loose"),
  )

  expect mistake("pick loose 1\n with c {by}", source).starts_with("2: {start}")
}

test "`by` tells two links apart by the order of their columns" {
  links = "link gifts(giver, taker) -> gifts\nlink gifts(taker, giver) -> gifts"
  expect last_route("{links}\npick gifts (a, 1)\n with gifts by giver, taker") == (0, 2)
  expect last_route("{links}\npick gifts (a, 1)\n with gifts by taker, giver") == (0, 3)
}

test "each `by` that a mistake offers works, and one is offered for each link that it can name" {
  ends = [
    ("giver, taker", "code, n"),
    ("giver, taker", "n, code"),
    ("taker, giver", "code, n"),
    ("giver", "n"),
  ]
  chosen = [ends[each(0..4)], ends[each(0..4)], ends[each(0..4)]]
  links = Set.of(chosen).keys()
  if links.size == 1 { return }

  lines = links.map(((from, to)) => "link gifts({from}) -> gifts({to})\n").join("")
    + "pick gifts (a, 1)\n with gifts"
  message = mistake(lines)
  for (from, _) in links {
    is_only = links.count(other => other.0 == from) == 1
    expect message.contains("`by {from}`") == is_only
    if is_only {
      :follow(follow) = rules_of("{lines} by {from}")[1].action else panic("it's a `with`")
      names = follow.far.parts.map(part => if part.column == 2 { "giver" } else { "taker" })
      expect names.join(", ") == from
    } else {
      expect mistake("{lines} by {from}").contains("several links")
    }
  }
}

test "a pick has to name a table, and whole keys" {
  expect mistake("pick pets 1") == "1: there's no table named pets"
  expect mistake("pick gifts a") == "1: a key of gifts(code, n) has 2 values"
}

fn is_read_back(value: Value, affinity: values.Affinity) -> Bool {
  part = KeyPart { column: 0, comparison: values.Comparison { affinity, collation: :binary } }
  resolve_literal(recipe.parse_literal(value.literal()), part) == part.comparison.normalize(value)
}

test "any number that's printed in a key is read back as that key" (integer: Int, bits: u64) {
  affinity: values.Affinity = each(:numeric, :blob)
  expect is_read_back(:integer(integer), affinity)
  for real in [F64(integer), F64.from_bits(bits), F64.infinity(), -F64.infinity()] {
    // SQLite stores a NaN as NULL.
    expect real.is_nan() or is_read_back(:real(real.bits()), affinity)
  }
}
