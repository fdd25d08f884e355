import ./helpers

fn row_names(schema: Schema, selection: Selection) -> List<Text> {
  selection.rows.map(((table, _), at) => schema.row_name(table, selection.steps[at].row)).sorted()
}

fn chosen(lines: Str) -> Text {
  var job = helpers.shop(lines)
  selection = job.plan().selection
  row_names(job.schema, selection).join(", ")
}

test "a customer doesn't bring her other orders" {
  expect chosen("pick orders 10\n with items") == "customers 1, items 100, items 101, orders 10"
}

test "an order that a customer refers to comes, but without its items" {
  expect chosen("pick orders 20\n with items") == "customers 2, orders 20, orders 21"
}

test "her other orders come if they're asked for, and `with items` is only for the line above it" {
  expect chosen("pick orders 10\n with items where note = 'b'\n through customers\n  with orders")
    == "customers 1, items 101, orders 10, orders 11"
}

test "a pick that finds nothing is a mistake, as is bad SQL" {
  expect chosen("pick orders 10, 12, 13") fails Mistake {
    line: some(1),
    message: "orders has no row 12, 13",
  }

  expect chosen("pick orders where id = 12") fails Mistake { line: some(1), .. }
  expect chosen("pick orders 10\n with items where nope") fails Mistake { line: some(2), .. }
}

test "a condition on a `with` may use the rowid by any of its names" {
  name = each("rowid", "oid", "_rowid_", "items.rowid")
  expect chosen("pick orders 10\n with items where {name} = 101")
    == "customers 1, items 101, orders 10"
}

test "a mistyped column in double quotes is a mistake, and doesn't match every row" {
  expect chosen("pick orders 10\n with items where \"nte\" != 'a'") fails Mistake {
    line: some(2),
    ..,
  }
}

test "a `with … where` finds a row whose key has trailing spaces, in a source that has statistics" {
  script = """
    CREATE TABLE p (code TEXT COLLATE RTRIM PRIMARY KEY);
    CREATE TABLE c (code TEXT COLLATE RTRIM REFERENCES p, is_open);
    CREATE INDEX by_code ON c (code);
    WITH RECURSIVE up(n) AS (SELECT 1000 UNION ALL SELECT n + 1 FROM up WHERE n < 2000)
      INSERT INTO p SELECT n FROM up;
    INSERT INTO c SELECT code || '   ', 1 FROM p;
    ANALYZE;
    """
  var job = helpers.job_of(script, "pick p 1000\n with c where is_open")
  selection = job.plan().selection
  expect row_names(job.schema, selection) == ["c 1", "p '1000'"]
}

test "a condition on a `with` isn't upset by bad JSON in another order's item" {
  script = """
    CREATE TABLE orders (id INTEGER PRIMARY KEY);
    CREATE TABLE items (order_id INT REFERENCES orders, tags);
    INSERT INTO orders VALUES (1), (2);
    INSERT INTO items VALUES (1, '[7]'), (1, '[8]'), (2, 'oops');
    """
  var job =
    helpers.job_of(script, "pick orders 1\n with items where json_extract(tags, '$[0]') = 7")
  selection = job.plan().selection
  expect row_names(job.schema, selection) == ["items 1", "orders 1"]
}

test "a `with … where` finds a row by its column's own collation, and not its parent's" {
  script = """
    CREATE TABLE users (name TEXT PRIMARY KEY);
    CREATE TABLE posts (author TEXT COLLATE NOCASE REFERENCES users);
    INSERT INTO users VALUES ('Ann'), ('Bo');
    INSERT INTO posts VALUES ('Ann'), ('Bo');
    CREATE INDEX by_author ON posts (author);
    """
  var job = helpers.job_of(script, "pick users Ann, Bo\n with posts where author = 'ann'")
  selection = job.plan().selection
  expect row_names(job.schema, selection) == ["posts 1", "users 'Ann'", "users 'Bo'"]
}

test "planning stops once it's past both the budget and the survey" {
  (budget, surveyed, rows) = each(("2 rows", 3, 4), ("3 rows", 1, 4), ("9 bytes", 1, 2))
  var job = helpers.shop("pick orders where id < 30", budget)
  job.ceiling.survey = Usage { rows: surveyed, bytes: 1000 }
  result = job.plan()
  expect not result.is_complete and result.selection.rows.size == rows
}

test "a plan that fits is finished, however small the survey" {
  var job = helpers.shop("pick orders where id < 30", "7 rows")
  job.ceiling.survey = Usage {}
  expect job.plan().is_complete
}

test "a masked value counts toward the survey, but not the budget" {
  script = "CREATE TABLE t (photo); INSERT INTO t VALUES (zeroblob(9000)), (zeroblob(9000))"
  (mask, budget, is_complete) = each(
    ("", "8192 bytes", false),
    ("mask t(photo) as null", "8192 bytes", true),
    ("mask t(photo) as null", "1 row", false),
  )

  var job = helpers.job_of(script, "pick t 1, 2\n{mask}", budget)
  job.ceiling.survey = Usage { rows: 100, bytes: 1000 }
  expect job.plan().is_complete == is_complete
}

// The model's world has two tables of four rows. Each row refers to a row of each table, or to
// nothing, or to row 4, which doesn't exist.
type Side = a | b
type Id = Int where 0 <= it <= 4
data Node { a: Id?, b: Id? }
data Hop { to: Side, is_down: Bool, is_recursive: Bool, skips: Id?, is_nested: Bool }
type Place = (Side, Int)

fn target(nodes: [Node; 8], place: Place, to: Side) -> Place? {
  node = nodes[Int(place.0) * 4 + place.1]
  (to, Int(try if to == :a { node.a } else { node.b }))
}

fn all_places() -> List<Place> {
  Side.all.flat_map(side => List.filled_by(4, id => (side, Int(id))))
}

fn model_hop(nodes: [Node; 8], starts: [Place], hop: Hop, is_recursive: Bool) -> List<Place> {
  var found = List<Place>()
  for _ in 0..8 {
    from = if is_recursive { copy starts + found } else { copy starts }
    found = all_places().filter(
      place => place.0 == hop.to and place.1 != hop.skips and from.any(start => {
        if hop.is_down {
          target(nodes, place, start.0) == start
        } else {
          target(nodes, start, place.0) == place
        }
      })
    )
  }

  found
}

fn world_script(nodes: [Node; 8]) -> Text {
  var script = ""
  for side in Side.all {
    script.add("CREATE TABLE {side} (id INTEGER PRIMARY KEY, a INT REFERENCES a, b REFERENCES b);")
  }

  for place in all_places() {
    cells = Side.all.map(to => target(nodes, place, to).map(found => "{found.1}") else "NULL")
    script.add("INSERT INTO {place.0} VALUES ({place.1}, {cells.join(", ")});")
  }

  script
}

test "the plan has the same rows and broken references as a slow model" (
  nodes: [Node; 8],
  hops: [Hop; 3],
  hop_count: Id,
) {
  picked: List<Place> = [(:a, 0)]
  var lines = "pick a 0", wanted = copy picked, above = copy picked, side = Side.a, depth = 0
  for hop in hops.first_items(hop_count) {
    if not hop.is_nested { (above, side, depth) = (picked, :a, 0) }
    is_recursive = hop.is_recursive and hop.to == side
    depth += 1
    lines.add("\n{" ".repeat(depth)}{if hop.is_down { "with" } else { "through" }} {hop.to}")
    if is_recursive { lines.add(" recursively") }
    if hop.skips is some(id) { lines.add(" where id != {id}") }
    above = model_hop(nodes, above, hop, is_recursive)
    side = hop.to
    wanted.extend(above)
  }

  for _ in 0..8 {
    wanted = all_places().filter(place => {
      wanted.has(place) or wanted.any(child => target(nodes, child, place.0) == place)
    })
  }

  broken = wanted.flat_map(place => {
    Side.all.filter(to => target(nodes, place, to) == (to, 4)).map(to => "{place.0} {place.1} {to}")
  })

  var job = helpers.job_of(world_script(nodes), lines)
  result = job.plan()
  schema = job.schema
  expect row_names(schema, result.selection) == wanted.map(place => "{place.0} {place.1}")
  found = result.broken.map(each => {
    :end(to) = each.link.to else panic("both tables exist")
    "{schema.row_name(each.link.from.table, each.row)} {schema.table_name(to.table)}"
  })

  expect found.sorted() == broken
}
