# fixture
Pulls chosen rows out of a large SQLite database, along with everything they refer to, and writes a
small database with the same tables that's ready for tests. Python's sqlite3 reads and writes the
files, inside one folder. The planning, the budget and the final check of every link are in Stet.

Build it with `stet release -o out/fixture`, which needs Python 3.11 or later with SQLite 3.37 or
later. Keep the whole of out/ together.

    out/fixture --folder data demo
    out/fixture --folder data build bug.recipe
    out/fixture --folder data why bug.recipe employees 25

The first makes up a shop with 50,000 orders, and a recipe. The second writes data/bug.db, which
has 47 rows. The third prints:

    orders 137      is picked on line 9
    customers 4904  is referred to by customer_id of orders 137
    employees 25    is referred to by account_manager_id of customers 4904

| Command | What it does |
|-|-|
| `build RECIPE [--replace]` | Writes the fixture, reads it back and rechecks it. |
| `plan RECIPE` | Shows what the fixture would hold and its exact size, and writes nothing. |
| `why RECIPE [TABLE [KEY...]]` | Traces one row back to a pick, or gives the reason for each row of a table, or of all. |
| `check RECIPE` | Rechecks every link in a fixture that's already built, and refuses a file with no tables. |
| `demo [--orders N]` | Writes shop.db and bug.recipe. Pick order 13 to meet a broken reference. |

For `why`, a key of several columns is either separate arguments, as in `variants 10 S`, or one that's
written as in a `pick`, as in `variants "(10, 'S')"`.

It exits with 1 for a broken reference, 2 for a mistake or a file that it can't use, and 3 if the
budget can't be met. Then it says what the recipe needs, and what leaving out each line would give.

A source or a fixture that's cut short, as by an interrupted copy, is refused with 2. **Other damage may
go unnoticed,** by `check` too, and give wrong rows. SQLite's `PRAGMA integrity_check` finds more of it.

A virtual table's rows aren't copied, and `plan` and `build` print a line for each to say so. A
full-text index of another table's content gets no line, since it's rebuilt from the fixture's rows.
A recipe can't name either kind, and a reference to one counts as broken.

A fixture has real rows, so its permissions follow the source's, or those of the file that a symbolic
link leads to. Its owner may read and write it. Group and others get whichever of those two they have
on the source, less the umask. Only these bits are carried over, and not the source's group or access
lists. So the group that may read a fixture is the one that any new file in the folder gets, which
may not be the source's.

## Recipes
    source shop.db
    fixture bug.db
    budget 100 rows
    budget 100 KB                               -- or bytes, MB, KiB, MiB. One budget is enough.

    link orders(coupon_code) -> coupons(code)   -- a foreign key that the schema lacks

    pick orders 42, 137, 555                    -- by primary key, or rowid if there's none
      with line_items                           -- rows that refer to those orders
        with refunds where reason != 'test'     -- rows that refer to those line items
      through customers                         -- rows that those orders refer to
        with addresses                          -- all the addresses of those customers
    pick variants (1, 'S'), (1, 'M')            -- a composite key
    pick employees where id = 10                -- the rest of the line is SQL
      with employees by manager_id recursively  -- everyone below that employee

- Whatever a row refers to always comes along. Rows that refer *to* it only come by a `with`.
- A `with` or a `through` starts from the rows of the line that it's indented under, and no others.
  So `through customers` with `with orders` under it is how to ask for a customer's other orders.
- `by` names the referring columns, and is needed if two tables have several links. `recursively`
  keeps following a link from a table to itself. They come in that order, before any `where`.
- A `link` may have several columns, and leaves out the parent's to mean its primary key, or else its rowid.
- If a foreign key names no parent columns and its parent has no primary key, each reference by it that
  has no NULL is broken, in `check` too. A `link` from the same columns to that parent takes such a key's
  place, as in `link orders(customer_id) -> customers(id)`. No other foreign key is ever replaced.
- Put an unusual name in "double quotes". A key's value is a bare word, 'text' or x'00ff'.
  In a `where` too, double quotes only make a name, and text needs single ones.
- A `where` decides each row separately, so `with items where abs(random()) % 2 = 0` takes about half.
  **Each run draws its own sample, including `why`,** which may then list other rows than the fixture has.
  A `reasons` line keeps the fixture's own.
- `'localtime'` and `'utc'` go by your `TZ`, or by the machine's zone if that's unset.

## Masks
    mask customers(name), employees(name) as 'Person {n}'
    mask addresses(street) as 'hidden'
    mask suppliers(phone) as null

- Each value in those columns is replaced before anything is written, except that NULL stays NULL.
  A stand-in is `null` or is written like a key's value, and is stored as its column converts it.
- In quoted text, each `{n}` becomes a number. Within a line, two values share one if they're
  identical or a link matches them. Each line counts from 1, in the order in which `why` lists rows.
- A line also masks every column that a link pairs with one of its own, in either direction and
  onward. A column that's in a link or a primary key needs a `{n}`.
- Picks, conditions and `why` go by the real values, and `why` and error messages may print them.
  Indexes, generated columns, the budget and the advice go by the stand-ins.
- It's a mistake to reach a generated column, a rowid or a column that another line reaches. So is a
  stand-in that breaks a constraint, or would change which rows a reference leads to.

`plan` and `build` count each masked column's values, and point out the copies in other columns:

    Masked 3 values in customers(name).
    Left 2 of those values unmasked in employees(name).

**That only finds text that's identical to a masked value.** A value that's inside longer text, or in
the schema, such as in a default or a view, isn't looked for. Nor is a number, a blob or the same
text in other capitals, and empty text is ignored.

## Reasons
    reasons why_here

With this line the fixture gets one more table, which says why each row came along, for those who can't
run `why`. It has no key or index, and its rowids count from 1 in the order in which `why` lists rows.

| row_name | reason |
|-|-|
| orders 42 | is picked on line 6 |
| customers 99 | is referred to by customer_id of orders 42 |

- The columns have the two parts of the line that `why` prints. But **a masked key is given by its
  stand-in** in both, as in `coupons 'CODE1'`, so that the real one stays out of the fixture.
- Every size in bytes includes the table, and no count of rows does. The report doesn't list it, `check`
  passes over it, and the recipe's other lines can't refer to it.
- A second `reasons` line is a mistake. `plan` and `build` also refuse a name that begins with `sqlite_`,
  or that the source has for a table, a view or an index, whatever the capitals.

## What's proved
The proofs start from the tables and rows that Python reports, and from the recipe and the command line
as they were parsed. They assume that a row has all of its table's columns, and that the rules for when
two values match are right. They limit what a run may do. That a good recipe gets built at all is only
tested, as are the reports and the exit codes. They don't cover virtual tables, such as full-text
indexes, whose rows aren't copied.

- **Links.** The planner and the recheck each have a link for every foreign key and every `link`
  line, between the columns that it names, and they have no other. But a foreign key that names no
  parent columns never leads to a row if its parent has no primary key, and a `link` may replace that kind
  alone. Which `link` does so is only tested. A reference is only passed over if it has a NULL.
- **The recheck** finds exactly the broken references among the rows that it read, and only succeeds
  if there's none and the file has a table. It can only skip a table that the `reasons` line names and
  that has no foreign key. That `check` reads all of the fixture's rows is only tested.
- **Nothing is dragged along.** Each row in a plan comes from a `pick`, from a `with` or a `through`
  that leads to it from the line above, or from an earlier row that refers to it. A row of the last kind
  brings nothing but rows that it refers to. This is checked as each row is added, and the proof is that
  no row gets round the check. The check covers keys and links, but not conditions. SQLite is given each
  line's own `where`, and that the line's rows meet it is only tested.
- **Nothing is left out.** A plan that wasn't stopped at its size limit has a row for each picked
  key. Each reference in it either leads to a row in it, or is listed as broken. One that lists any
  is never built. Finding *all* the rows for a `with`, a `through` or a `where` is only tested.
- **The fixture.** `build` only gives a draft the fixture's name once it has read that file back, and
  found that the recheck passes, that it has the source's tables and exactly the plan's rows as
  they were masked, value for value, and that its rows and bytes are within the budget. These checks
  run in every build. Its only other table is one of reasons, if the recipe asks for that.
- **Masks.** Each column that a `mask` line names is masked, and so is each that a link pairs with a
  masked one. That no further column is masked is only tested, unless the recipe has no mask. In the rows
  that `build` gives Python for the draft, a masked column only has NULL, or its line's stand-in for some
  number. Masking adds and drops no row. It changes no value in a column that isn't masked, except in a
  generated column of a table that has a mask.
- **Masks move no reference.** Each one leads to the same rows of the plan as it did with the real
  values. This is checked in every `plan` and `build`, and the proof is that the check misses none.
- **Reasons.** With a `reasons` line, `build` gives Python exactly one reason for each row of the plan,
  in the plan's order and with rowids from 1. Every build checks that the draft has just those. A row is
  named by the key that it has in the fixture. What a reason says is only tested, and so is keeping a
  masked key's real value out of it.
- **The source.** Only `build` and `demo` change files, though any command creates a missing folder.
  Each only renames or removes its own draft, whose name it found to be free. `build` only renames it
  to the recipe's name for the fixture, which it found not to lead to the source, and only replaces a
  file with `--replace`. `demo` replaces nothing. The proof stops at the Python code, and at other
  programs that move files meanwhile.
- **Permissions.** `build` only asks Python for a draft whose mode gives group and others nothing that
  it found them to lack on the source. That the file gets this mode, less the umask, is only tested.

## What's enforced as it runs
- The source is read by a process that the kernel doesn't let write. Neither that nor the writer can
  write outside the folder, or follow a link to a database outside it.
- A row that's read twice has to have the same values, and one that SQLite finds by a key has to
  match it by this program's rules too. Otherwise the run fails.

## What's only tested
- Everything in Python: reading schemas and rows, evaluating conditions, and writing, which only
  opens a new file. A draft is read by the same code as the source, so the comparison can't see a
  mistake there. The scripts in test/ look at both files with SQLite itself, and also compare their
  indexes, views, triggers and settings.
- When two values match, and what value a recipe's key spells. Matching follows SQLite's affinities
  and collations, and is compared with SQLite on odd values and random sources. NOTES.md lists the
  rare numbers on which the two differ.
- That a plan has all the rows for each line, every parent if a key has several, and no false alarm
  among its broken references. It's compared with a slow model, and with SQLite's foreign keys.
- That a mask reaches no more columns than it should, which number each value gets, how a stand-in is
  spelled and converted, and what the report counts. These are compared with a slow model on random
  sources. Which masks are mistakes, and that generated columns follow, are tried on examples.
- That a masked column's real values don't get from it into the file's bytes, indexes and reasons included.
- That the reasons read as `why` prints them, which names their table can't have, and that they count in
  bytes and not in rows. Fixtures are built with and without the line, and the rest of them is compared.
- That a failing disk or a power cut leaves the old fixture or all of the new one. This is simulated
  with a stand-in for Python.
- That following a link reads its table once at most, whichever indexes it has, and only tries a
  `where` on the rows that are linked.
- That a `where` that samples decides each row separately, on every kind of line and with any index.
- That a `where` follows `TZ`. The machine's own zone has only been tried where that's UTC.
- Which row and column are named if the source has a value that its own table wouldn't store.
- That a database whose last write was left unfinished is refused, and its journal is left alone.
- That a file that's cut short is refused, and that a whole one isn't, even with a busy writer.
- That each virtual table is either rebuilt or pointed out.
- That the fixture doesn't take the name of the recipe or of a journal.
- Parsing recipes, choosing a link by `by`, the wording of reports, explanations and advice.

Three orders out of five million take under 0.1 s. A fixture is held in memory, and one of 600,000
rows took 30 to 40 s and 500 MB, or about 60 s and 700 MB with reasons or a masked value in most rows.
A link whose columns have no index, or have another type than their parent's, costs a scan of the table
each time that it's followed, and so one for each level of `recursively`. An index that only suits the
line's `where` doesn't save that scan. A part of a `where` that calls random() for each row uses no index,
but the parts that an outermost AND joins to it do.
