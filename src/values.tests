fn text(content: Str) -> Value { :text(copy content.bytes) }
fn real(number: F64) -> Value { :real(number.bits()) }

fn matches(a: Value, b: Value, affinity: Affinity, collation: Collation = :binary) -> Bool {
  comparison = Comparison { affinity, collation }
  comparison.normalize(a) == comparison.normalize(b)
}

test "a numeric column reads text as a number" {
  expect matches(text(each("17", " 17\t", "+017", "17.", "1.7e1")), :integer(17), :numeric)
  expect not matches(text(each("0x11", "17x", "17e", "1 7", "")), :integer(17), :numeric)
  expect not matches(:blob(copy "17".bytes), :integer(17), :numeric)
}

test "integers and reals are compared exactly" {
  expect matches(real(-0.0), :integer(0), :blob)
  expect not matches(real(1.5), :integer(1), :numeric)
  expect not matches(real(9007199254740992.0), :integer(9007199254740993), :numeric)
  expect not matches(real(9223372036854775808.0), :integer(Int.max_value()), :numeric)
}

test "a text column reads a number as text" {
  expect matches(:integer(17), text("17"), :text) and not matches(:integer(17), text("017"), :text)
  expect matches(real(17.0), text("17.0"), :text) and matches(real(1e15), text("1.0e+15"), :text)
}

test "a column with no type converts nothing" {
  expect not matches(:integer(17), text("17"), :blob)
}

test "collations ignore ASCII case or trailing spaces" {
  expect matches(text("Ab"), text("aB"), :text, :nocase)
  expect not matches(text("É"), text("é"), :text, :nocase)
  expect matches(text("a  "), text("a"), :text, :rtrim)
  expect not matches(text(each(" a", "a\t", "A")), text("a"), :text, :rtrim)
}

expect literals([:integer(7)]) == "7"
expect literals([text("it's\n"), :blob([1, 255]), :null]) == "('it''s\u{fffd}', x'01ff', NULL)"
