# fixture
Pulls chosen rows out of a large SQLite database, along with everything they refer to, and writes a
small database with the same tables that's ready for tests. Python's sqlite3 reads and writes the
files, inside one folder. The planning, the budget and the final check of every link are in Stet.

Build it with `stet release -o out/fixture`, which needs Python 3.11 or later with SQLite 3.37 or
later. Keep the whole of out/ together.

    out/fixture --folder data demo
    out/fixture --folder data build bug.recipe
    out/fixture --folder data why bug.recipe employees 25

The first makes up a shop with 50,000 orders, and a recipe. The second writes data/bug.db, which
has 47 rows. The third prints:

    orders 137      is picked on line 9
    customers 4904  is referred to by customer_id of orders 137
    employees 25    is referred to by account_manager_id of customers 4904

| Command | What it does |
|-|-|
| `build RECIPE [--replace]` | Writes the fixture, reads it back and rechecks it. |
| `plan RECIPE` | Shows what the fixture would hold and its exact size, and writes nothing. |
| `why RECIPE [TABLE [KEY...]]` | Traces one row back to a pick, or gives the reason for each row of a table, or of all. |
| `check RECIPE` | Rechecks every link in a fixture that's already built. |
| `demo [--orders N]` | Writes shop.db and bug.recipe. Pick order 13 to meet a broken reference. |

It exits with 1 for a broken reference, 2 for a mistake or a file that it can't use, and 3 if the
budget can't be met. Then it says what the recipe needs, and what leaving out each line would give.

## Recipes
    source shop.db
    fixture bug.db
    budget 100 rows
    budget 100 KB                               -- or bytes, MB, KiB, MiB. One budget is enough.

    link orders(coupon_code) -> coupons(code)   -- a foreign key that the schema lacks

    pick orders 42, 137, 555                    -- by primary key, or rowid if there's none
      with line_items                           -- rows that refer to those orders
        with refunds where reason != 'test'     -- rows that refer to those line items
      through customers                         -- rows that those orders refer to
        with addresses                          -- all the addresses of those customers
    pick variants (1, 'S'), (1, 'M')            -- a composite key
    pick employees where id = 10                -- the rest of the line is SQL
      with employees by manager_id recursively  -- everyone below that employee

- Whatever a row refers to always comes along. Rows that refer *to* it only come by a `with`.
- A `with` or a `through` starts from the rows of the line that it's indented under, and no others.
  So `through customers` with `with orders` under it is how to ask for a customer's other orders.
- `by` names the referring columns, and is needed if two tables have several links. `recursively`
  keeps following a link from a table to itself. They come in that order, before any `where`.
- A `link` may have several columns, and leaves out the parent's to mean its primary key.
- Put an unusual name in "double quotes". A key's value is a bare word, 'text' or x'00ff'.

## What's proved
- The recheck passes only if every reference among the rows that it read leads to one of those rows,
  and each reference that it calls broken is.
- `build` gives a draft the fixture's name only after that recheck has passed on it, a comparison
  with the plan has passed, and its row count and file size are within the budget.
- It does so only after finding that the name doesn't lead to the source. Apart from that rename,
  removing its draft, and the Python code that writes the draft, a build changes no file.
- Every row in a plan leads back to a `pick`, and a row that only came because it's referred to
  brings nothing but rows that it refers to. This rests on a check of each row's reason, which runs
  as the row is added.

## What's only tested
- Everything in Python: reading schemas and rows, evaluating picks and conditions, and writing. The
  source is read by a process that the kernel doesn't let write, and the writer only opens a new
  file. Neither can write outside the folder, or follow a link to a database outside it.
- Working out the links, and when two keys match, which the proofs take as given. Matching follows
  SQLite's affinities and collations, and is compared with SQLite on odd values and random sources.
- That a plan has all the rows that were asked for, and lists the source's broken references. It's
  compared with a slow model. The comparison of a draft with its plan is tested by examples.
- Recipes, explanations and advice.

Three orders out of five million take under 0.1 s. A fixture is held in memory, and one of 600,000
rows took 30 s and 500 MB. A link whose columns have no index, or have another type than their
parent's, costs a scan of the table each time that it's followed.
