import ./helpers

const header = "source big.db\nfixture small.db\nbudget 10 rows\n"

const full = """
  -- Every part of the language.
  source "big shop.db"
  fixture small.db -- a comment
  budget 1_000 rows
  budget 64 KiB
  link orders(code, "odd ""name") -> coupons(a, b)
  link orders(größe) -> sizes
  pick lines (1, 'it''s'), (-2, x'ff')
    with refunds by order_id, line where note = '--' -- kept for SQLite
      through staff recursively

    with notes
  pick orders where id < 3
  mask staff(name, "e mail"), notes(author) as 'Person \{n}' -- a comment
  reasons "why it's ""here"" now" -- a comment
  """

fn mistake(lines: Str) -> Text {
  _ = parse("{header}{lines}") catch e { return helpers.line_and_message(e) }
  "none"
}

test "reads the settings and the links" {
  recipe = parse(full)
  expect recipe.source == "big shop.db" and recipe.fixture == "small.db"
  expect recipe.budget == Budget { rows: 1000, bytes: 65536 }
  expect recipe.links.map(link => link.key) == [
    ForeignKey { columns: ["code", "odd \"name"], parent: "coupons", parent_columns: ["a", "b"] },
    ForeignKey { columns: ["größe"], parent: "sizes", parent_columns: [] },
  ]
}

fn bytes_allowed(budget: Str) -> Int? { parse("{header}pick a 1\nbudget {budget}").budget.bytes }

test bytes_allowed {
  "3 bytes" => 3
  "3 KB"    => 3000
  "3 MB"    => 3_000_000
  "3 KiB"   => 3072
  "3 MiB"   => 3_145_728
}

test "reads the requests, and what each is indented under" {
  requests = parse(full).requests
  expect requests.map(request => request.line) == [8, 9, 10, 12, 13]
  expect requests.map(request => request.action) == [
    :pick([[:bare("1"), :quoted(:text(copy "it's".bytes))], [:bare("-2"), :quoted(:blob([255]))]]),
    :follow(Route {
      above: 0,
      direction: :to_dependents,
      by: ["order_id", "line"],
      is_recursive: false,
    }),
    :follow(Route { above: 1, direction: :to_referents, by: [], is_recursive: true }),
    :follow(Route { above: 0, direction: :to_dependents, by: [], is_recursive: false }),
    :pick([]),
  ]
  expect requests[1].condition == "note = '--' -- kept for SQLite"
}

test "reads a mask's columns" {
  expect parse(full).masks == [
    MaskLine {
      line: 14,
      targets: [
        Target { table: "staff", columns: ["name", "e mail"] },
        Target { table: "notes", columns: ["author"] },
      ],
      stand_in: :quoted(:text(copy "Person \{n}".bytes)),
    },
  ]
}

fn stand_in(text: Str) -> Literal? {
  parse("{header}pick a 1\nmask a(b) as {text}").masks[0].stand_in
}

expect stand_in(each("null", "NULL -- too")) is none
expect stand_in("'null'") == :quoted(:text(copy "null".bytes))
expect stand_in("nullable") == :bare("nullable") and stand_in("-1.5") == :bare("-1.5")
expect stand_in("x'00ff'") == :quoted(:blob([0, 255]))

test "a mask needs its columns and one stand-in, and isn't indented" {
  ending = each("", "'x'", "as", "as -- x", "as (1)")
  expect mistake("mask a(b) {ending}").starts_with("4: expected `as` and a stand-in")
  expect mistake("mask {each("a", "a()", "a(b),", "")} as null").starts_with("4: expected")
  expect mistake("mask a(b) as 1, 2") == "4: didn't expect `, 2`"
  expect mistake("pick a 1\n  mask a(b) as 1").starts_with("5: only a `with`")
}

expect parse(full).reasons == ReasonsLine { line: 15, table: "why it's \"here\" now" }
expect parse("{header}pick a 1").reasons is none

test "a `reasons` line has one name, isn't indented, and only comes once" {
  expect mistake("reasons {each("", "'a'", "-- a")}").starts_with("4: expected the name of a table")
  expect mistake("reasons a b") == "4: didn't expect `b`"
  expect mistake("pick a 1\n  reasons b").starts_with("5: only a `with`")
  expect mistake("reasons a\npick a 1\nreasons {each("a", "b")}").starts_with("6: an earlier line")
}

test "an indent that could mean two things is refused" {
  expect mistake("pick a 1\nwith b").starts_with("5: indent `with`")
  expect mistake("pick a 1\n    with b\n  with c").starts_with("6: indent `with`")
  expect mistake("pick a 1\nbudget 1 MB\n  with b").starts_with("6: indent `with`")
  expect mistake("pick a 1\n\twith b") == "5: indent with spaces, and not tabs"
  expect mistake("pick a 1\n  pick b 1").starts_with("5: only a `with`")
}

test "other mistakes name their line" {
  expect mistake("") == "0: there's no `pick` line"
  expect mistake("pick a") == "4: expected a row's key, or `where` and a condition"
  expect mistake("pick a 1 2") == "4: didn't expect `2`"
  expect mistake("pick a 'x") == "4: expected a closing '"
  expect mistake("pick a where -- x") == "4: expected a condition after `where`"
  expect mistake("budget 5 rows") == "4: an earlier line already sets this budget"
  expect mistake("budget 1.5 MB").starts_with("4: expected a whole number")
  expect mistake("budget {each("0", "99999999999999999")} MB").starts_with("4: a budget has to")
  expect parse("source a\nfixture b\npick a 1") fails Mistake { line: none, .. }
}

test "a file has to be directly in the folder" {
  expect parse("source {each("../a.db", "/a.db", "..", "\"\"")}") fails Mistake {
    line: some(1),
    ..,
  }
}

test "a damaged recipe is read or refused, without a panic" (position: u16, inserted: Text) {
  start = full.first_bytes(Int(position) % full.size)
  _ = parse("{start}{inserted}{full[start.size..]}") catch _ { return }
}

expect parse_literal("two words") == :bare("two words") and parse_literal("'a") == :bare("'a")
expect parse_literal("'7'") == :quoted(:text(['7']))
