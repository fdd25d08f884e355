// A small shop for tests to share.
import ./database { Database }
import ./job { Job }
import ./recipe

const script = """
  CREATE TABLE customers (id INTEGER PRIMARY KEY, last_order REFERENCES orders);
  CREATE TABLE orders (id INTEGER PRIMARY KEY, customer INT REFERENCES customers);
  CREATE TABLE items (id INTEGER PRIMARY KEY, "order" INT REFERENCES orders, note);
  INSERT INTO customers VALUES (1, NULL), (2, 21);
  INSERT INTO orders VALUES (10, 1), (11, 1), (20, 2), (21, 2), (22, 2), (30, 3);
  INSERT INTO items VALUES (100, 10, 'a'), (101, 10, 'b'), (110, 11, 'a'), (210, 21, 'a');
  """

pub fn job_of(source: Str, lines: Str, budget: Str = "1000 rows") -> Job {
  text = "{lines}\nsource shop.db\nfixture bug.db\nbudget {budget}"
  Job.new(recipe.parse(text), Database.of_script(source))
}

pub fn shop(lines: Str, budget: Str = "1000 rows") -> Job { job_of(script, lines, budget) }
