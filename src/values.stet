// SQLite's values, and its rules for when a foreign key's value matches its parent's.
import codec
import printf

// A real is kept as its bits, so that `==` is exact and a value can be a key. SQLite doesn't
// check that text is UTF-8, so that's kept as bytes.
pub type Value = null | integer(Int) | real(u64) | text(List<u8>) | blob(List<u8>)
pub type Row = List<Value>

// SQLite's INTEGER, REAL and NUMERIC affinities all compare alike.
pub type Affinity = numeric | text | blob
pub type Collation = binary | nocase | rtrim

// How a column compares a value with its own.
pub data Comparison { affinity: Affinity, collation: Collation }

// Returns a form of the value that's the same for all the values that the column takes as equal.
pub fn Comparison.normalize(self, value: Value) -> Value {
  converted = match @affinity {
    :numeric => as_number(value)
    :text => as_text(value)
    :blob => copy value
  }

  match converted {
    :real(bits) => whole_number(F64.from_bits(bits)) else :real(bits)
    :text(bytes) => :text(collate(bytes, @collation))
    :null | :integer(_) | :blob(_) => converted
  }
}

fn whole_number(real: F64) -> Value? {
  if real.floor() != real { return none }
  :integer(try real.to_int())
}

fn collate(text: [u8], collation: Collation) -> List<u8> {
  match collation {
    :binary => copy text
    :nocase => {
      // After a zero byte, SQLite only compares the lengths.
      var folded = text[..text.find_or_end(0)].lower_ascii()
      folded.grow_to(text.size, 0)
      folded
    }
    :rtrim => copy text[..(text.find_last_where(byte => byte != ' ') else -1) + 1]
  }
}

const spaces = ascii_set_where(byte => byte is ' ' | 9..=13)
const number_bytes = ascii_set("0123456789+-.eE")

// Converts text that spells a decimal number, and leaves any other value as it is.
pub fn as_number(value: Value) -> Value {
  :text(bytes) = value else return value
  digits = bytes.trim_chars(spaces)
  if digits.to_int() is some(integer) { return :integer(integer) }
  if digits.is_empty() or not digits.all(byte => number_bytes.has(byte)) { return value }

  parsed = printf.parse_double(digits)
  if parsed.used == digits.size { :real(parsed.value.bits()) } else { value }
}

fn as_text(value: Value) -> Value {
  match value {
    :integer(integer) => :text("{integer}".into_bytes())
    :real(bits) => :text(real_text(F64.from_bits(bits)).into_bytes())
    :null | :text(_) | :blob(_) => value
  }
}

// SQLite writes 15 digits, and always a decimal point.
fn real_text(real: F64) -> Text {
  if real == 0.0 { return "0.0" }
  if real.abs() == F64.infinity() {
    return if real > 0.0 { "Inf" } else { "-Inf" }
  }

  text = printf.format_double(real, 'g', 15)
  if text.has('.') { text } else if text.has('e') { text.replace("e", ".0e") } else { "{text}.0" }
}

// Writes the value as in SQL, for a message.
pub fn Value.literal(self) -> Text {
  match self {
    :null => "NULL"
    :integer(integer) => "{integer}"
    :real(bits) => real_literal(F64.from_bits(bits))
    :text(bytes) => "'{printf.replace_control_chars(bytes.utf8_lossy()).replace("'", "''")}'"
    :blob(bytes) => "x'{codec.hex(bytes)}'"
  }
}

// Without a point or an exponent, a large real's rounded digits would spell another number.
fn real_literal(real: F64) -> Text {
  if real.abs() == F64.infinity() {
    return if real > 0.0 { "1e999" } else { "-1e999" }
  }

  text = "{real}"
  if text.has('.') or text.has('e') { text } else { "{text}.0" }
}

// Writes `7` for one value, and `(7, 'M')` for several.
pub fn literals(values: [Value]) -> Text {
  text = values.map(value => value.literal()).join(", ")
  if values.size == 1 { text } else { "({text})" }
}
