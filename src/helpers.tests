// What the tests share: ways to make a schema or a job from text, and a small shop.
import ./database { Database }
import ./job { Job }
import ./recipe { Mistake, Recipe }
import ./schema { Schema }

const shop_script = """
  CREATE TABLE customers (id INTEGER PRIMARY KEY, last_order REFERENCES orders);
  CREATE TABLE orders (id INTEGER PRIMARY KEY, customer INT REFERENCES customers);
  CREATE TABLE items (id INTEGER PRIMARY KEY, "order" INT REFERENCES orders, note);
  INSERT INTO customers VALUES (1, NULL), (2, 21);
  INSERT INTO orders VALUES (10, 1), (11, 1), (20, 2), (21, 2), (22, 2), (30, 3);
  INSERT INTO items VALUES (100, 10, 'a'), (101, 10, 'b'), (110, 11, 'a'), (210, 21, 'a');
  """

// The given lines come first, so they count from 1.
fn recipe_of(lines: Str, budget: Str = "1000 rows") -> Recipe {
  recipe.parse("{lines}\nsource shop.db\nfixture bug.db\nbudget {budget}")
}

pub fn schema_of(script: Str, link_lines: Str = "") -> Schema {
  database = Database.of_script(script)
  links = recipe_of("{link_lines}\npick unused 1").links
  Schema.new(database.tables(), database.virtual_tables(), links)
}

pub fn job_of(script: Str, lines: Str, budget: Str = "1000 rows") -> Job {
  Job.new(recipe_of(lines, budget), Database.of_script(script))
}

pub fn shop(lines: Str, budget: Str = "1000 rows") -> Job { job_of(shop_script, lines, budget) }

// Writes `2: message`. The number is 0 for a mistake that has no line.
pub fn line_and_message(mistake: Mistake) -> Text { "{mistake.line else 0}: {mistake.message}" }
