// Parses a recipe, which says what a fixture should hold. README.md describes the language. The
// names in it aren't looked up here.
import codec
import scan { Scanner }
import ./budget { Budget, Limit }
import ./database { ForeignKey }
import ./values { Affinity, Value }

pub data Recipe {
  source: Text,
  fixture: Text,
  budget: Budget,
  links: List<DeclaredLink>,
  masks: List<MaskLine>,
  reasons: ReasonsLine?,
  requests: List<Request>,
}

pub data DeclaredLink { line: Int, child: Text, key: ForeignKey }

// `stand_in` is none for `as null`.
pub data MaskLine { line: Int, targets: List<Target>, stand_in: Literal? }
pub data Target { table: Text, columns: List<Text> }

// Names the table in which the fixture says why each row came along.
pub data ReasonsLine { line: Int, table: Text }

// A `pick`, `with` or `through` line.
pub data Request { line: Int, table: Text, action: Action, condition: Text? }

// A `pick` has either keys or a condition.
pub type Action = pick(keys: List<List<Literal>>) | follow(Route)

// `above` is the position of the request that this one is indented under.
pub data Route { above: Size, direction: Direction, by: List<Text>, is_recursive: Bool }

pub table Direction | keyword: Str {
  to_dependents     | "with"
  to_referents      | "through"
}

// A value of a key, or a stand-in. What a bare word means depends on its column.
pub type Literal = bare(Text) | quoted(Value)

// A bare word that spells a number is one, except in a text column, where 007 isn't 7.
pub fn Literal.value(self, affinity: Affinity) -> Value {
  match self {
    :quoted(value) => value
    :bare(word) if affinity == :text => :text(copy word.bytes)
    :bare(word) => values.as_number(:text(copy word.bytes))
  }
}

// `line` is none for something that's missing from the whole recipe.
pub data Mistake { line: Int?, message: Text }

pub fn Mistake.describe(self) -> Text {
  place = if @line is some(line) { "line {line} of the recipe" } else { "in the recipe" }
  "{place}: {@message}"
}

table Unit | word: Str | bytes: Int {
  byte     | "bytes"   | 1
  kilo     | "KB"      | 1000
  mega     | "MB"      | 1_000_000
  kibi     | "KiB"     | 1 << 10
  mebi     | "MiB"     | 1 << 20
}

const name_bytes = ascii_set_where(c => c is 'a'..='z' | 'A'..='Z' | '0'..='9' | '_' | '$')

type Parser {
  source: Text? = none,
  fixture: Text? = none,
  budget: Budget = Budget {},
  links: List<DeclaredLink> = [],
  masks: List<MaskLine> = [],
  reasons: ReasonsLine? = none,
  requests: List<Request> = [],
  open: List<Opened> = [],  // The requests that the next line may be indented under.
}

data Opened { indent: Int, request: Size }

pub fn parse(text: Str) -> Recipe {
  var parser = Parser {}
  for index, line in text.trim_prefix("\u{feff}").lines() {
    parser.read_line(index + 1, line) catch e {
      fail Mistake { line: index + 1, message: e.message }
    }
  }

  source = parser.source else fail missing("source")
  fixture = parser.fixture else fail missing("fixture")
  if parser.budget == Budget {} { fail missing("budget") }
  if parser.requests.is_empty() { fail missing("pick") }
  Recipe {
    source,
    fixture,
    budget: parser.budget,
    links: parser.links,
    masks: parser.masks,
    reasons: parser.reasons,
    requests: parser.requests,
  }
}

fn missing(keyword: Str) -> Mistake {
  Mistake { line: none, message: "there's no `{keyword}` line" }
}

fn Parser.read_line(edit self, line: Int, text: Str) {
  var s = scan.new(text, scan.Comments { line: "--" })
  indent = s.eat_while(" ").size
  is_tabbed = s.peek_byte() == '\t'
  if s.skip_to_token() is none { return }
  if is_tabbed { fail s.error("indent with spaces, and not tabs") }

  keyword = s.eat_word(name_bytes)
  if Direction.all.first_where(each => each.keyword == keyword) is some(direction) {
    above = @close_to(indent) else fail s.error(
      "indent `{keyword}` under the line that it continues, level with any others there"
    )

    @add(read_follow(edit s, line, above, direction), indent)
  } else {
    if indent > 0 {
      fail s.error("only a `with` or a `through` line can be indented")
    }

    @open.clear()
    match keyword {
      "source" => read_file_name(edit s, edit @source)
      "fixture" => read_file_name(edit s, edit @fixture)
      "budget" => read_budget(edit s, edit @budget)
      "link" => @links.push(read_link(edit s, line))
      "mask" => @masks.push(read_mask(edit s, line))
      "reasons" => read_reasons(edit s, line, edit @reasons)
      "pick" => @add(read_pick(edit s, line), indent)
      else =>
        fail s.error("expected source, fixture, budget, link, mask, reasons, pick, with or through")
    }
  }

  if s.skip_to_token() is not none { fail s.error("didn't expect `{s.rest}`") }
}

fn Parser.add(edit self, take request: Request, indent: Int) {
  @open.push(Opened { indent, request: @requests.size })
  @requests.push(request)
}

// Returns the request that a line with this indent continues, or none if that isn't clear.
fn Parser.close_to(edit self, indent: Int) -> Size? {
  if @open.find_where(opened => opened.indent >= indent) is some(at) {
    if @open[at].indent != indent { return none }
    @open.truncate(at)
  }

  @open.last()?.request
}

fn read_file_name(edit s: Scanner, edit setting: Text?) {
  if setting is not none { fail s.error("an earlier line already names this file") }
  name = if s.eat_token("\"") {
    read_quoted(edit s, '"')
  } else {
    "{s.eat_chars_while(c => not c.is_space())}"
  }

  if not is_file_name(name) {
    fail s.error("expected the name of a file that's directly in the folder")
  }

  setting = name
}

pub fn is_file_name(name: Str) -> Bool {
  name is not "" | "." | ".." and not name.has('/') and not name.has(0)
}

fn read_budget(edit s: Scanner, edit budget: Budget) {
  count = s.eat_word(ascii_set("0123456789_")).replace("_", "").to_int()
  word = s.eat_word(name_bytes)
  is_rows = word is "rows" | "row"
  unit = Unit.all.first_where(each => each.word.equals_no_case_ascii(word))
  if not is_rows and unit is none {
    fail s.error("expected a whole number, and then rows, bytes, KB, MB, KiB or MiB")
  }

  edit limit = if is_rows { budget.rows } else { budget.bytes }
  if limit is not none { fail s.error("an earlier line already sets this budget") }
  limit = scaled(count, unit?.bytes else 1)
  if limit is none {
    fail s.error("a budget has to be at least 1, and fit in 63 bits")
  }
}

fn scaled(count: Int?, factor: Int) -> Limit? { Limit.of(try (try count).checked_mul(factor)) }

fn read_link(edit s: Scanner, line: Int) -> DeclaredLink {
  Target { table: child, columns } = read_target(edit s)
  s.expect_token("->")
  parent = read_name(edit s)
  var parent_columns = List<Text>()
  if s.eat_token("(") {
    parent_columns = read_names(edit s)
    s.expect_token(")")
  }

  DeclaredLink { line, child, key: ForeignKey { columns, parent, parent_columns } }
}

fn read_mask(edit s: Scanner, line: Int) -> MaskLine {
  var targets: List<Target> = [read_target(edit s)]
  while s.eat_token(",") { targets.push(read_target(edit s)) }
  if not s.eat_keyword("as", name_bytes) or s.skip_to_token() is none | some(',' | '(' | ')') {
    fail s.error("expected `as` and a stand-in, such as null or 'Person \{n}'")
  }

  literal = read_literal(edit s)
  is_null = literal is :bare(word) and word.equals_no_case_ascii("null")
  MaskLine { line, targets, stand_in: if is_null { none } else { literal } }
}

fn read_reasons(edit s: Scanner, line: Int, edit setting: ReasonsLine?) {
  if setting is not none {
    fail s.error("an earlier line already names a table for the reasons")
  }

  setting = ReasonsLine { line, table: read_name(edit s) }
}

fn read_target(edit s: Scanner) -> Target {
  table = read_name(edit s)
  s.expect_token("(")
  columns = read_names(edit s)
  s.expect_token(")")
  Target { table, columns }
}

fn read_pick(edit s: Scanner, line: Int) -> Request {
  table = read_name(edit s)
  condition = read_condition(edit s)
  var keys = List<List<Literal>>()
  if condition is none {
    keys.push(read_key(edit s))
    while s.eat_token(",") { keys.push(read_key(edit s)) }
  }

  Request { line, table, action: :pick(keys), condition }
}

fn read_follow(edit s: Scanner, line: Int, above: Size, direction: Direction) -> Request {
  table = read_name(edit s)
  by: List<Text> = if s.eat_keyword("by", name_bytes) { read_names(edit s) } else { [] }
  route = Route { above, direction, by, is_recursive: s.eat_keyword("recursively", name_bytes) }
  Request { line, table, action: :follow(route), condition: read_condition(edit s) }
}

// The rest of the line is SQL, which is left for SQLite to read.
fn read_condition(edit s: Scanner) -> Text? {
  if not s.eat_keyword("where", name_bytes) { return none }
  if s.skip_to_token() is none { fail s.error("expected a condition after `where`") }
  "{s.eat_until('\n')}"
}

fn read_key(edit s: Scanner) -> List<Literal> {
  if not s.eat_token("(") { return [read_literal(edit s)] }
  var key: List<Literal> = [read_literal(edit s)]
  while s.eat_token(",") { key.push(read_literal(edit s)) }
  s.expect_token(")")
  key
}

fn read_literal(edit s: Scanner) -> Literal {
  if s.eat_token("'") {
    return :quoted(:text(read_quoted(edit s, '\'').into_bytes()))
  }

  if s.eat_token("x'") or s.eat_token("X'") {
    bytes = codec.from_hex(read_quoted(edit s, '\'')) else fail s.error("expected hex digits")
    return :quoted(:blob(bytes))
  }

  word = s.eat_chars_while(c => not c.is_space() and c is not ',' | '(' | ')')
  if word.is_empty() {
    fail s.error("expected a row's key, or `where` and a condition")
  }

  :bare(word)
}

// Reads a key of `width` columns from the command line. It has an argument for each value, or if
// there are several, it may be one argument that's written as in a `pick`.
pub fn parse_key(arguments: [Text], width: Size) -> List<Literal> {
  if width > 1 and arguments is [only] and parse_whole_key(only) is some(key) { return key }
  arguments.map(argument => parse_literal(argument))
}

fn parse_whole_key(text: Str) -> List<Literal>? {
  var s = scan.new(text)
  key = read_key(edit s) catch _ { return none }
  if s.skip_to_token() is none { key } else { none }
}

// Reads one value of a key from the command line, where a bare word may have spaces in it.
pub fn parse_literal(text: Str) -> Literal {
  var s = scan.new(text)
  literal = read_literal(edit s) catch _ { return :bare(text) }
  if s.is_at_end() { literal } else { :bare(text) }
}

fn read_names(edit s: Scanner) -> List<Text> {
  var names: List<Text> = [read_name(edit s)]
  while s.eat_token(",") { names.push(read_name(edit s)) }
  names
}

fn read_name(edit s: Scanner) -> Text {
  if s.eat_token("\"") { return read_quoted(edit s, '"') }
  name = s.eat_chars_while(c => Int(c) > 127 or name_bytes.has(u8(Int(c))))
  if name.is_empty() { fail s.error("expected the name of a table or a column") }
  name
}

// Reads up to the closing quote. As in SQL, two quotes stand for one.
fn read_quoted(edit s: Scanner, quote: Ascii) -> Text {
  mark = "{Char(quote)}"
  var text = ""
  loop {
    text.add(s.eat_until(quote))
    if not s.eat(mark) { fail s.error("expected a closing {mark}") }
    if not s.eat(mark) { return text }
    text.add(mark)
  }
}
