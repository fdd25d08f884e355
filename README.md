# fixture
Say that a bug shows up for just three orders in a huge SQLite database. You name those orders in a
short recipe, and this program copies them into a small database with the same tables, along with
every row that they refer to. That small database is a *fixture*, and it's ready for your tests.

The program never changes the source, keeps the fixture within a budget that you set, and can say why
any row came along. It works inside one folder that you give it.

## A first example
Build the program with `stet release -o out/fixture`, which needs Python 3.11 or later with SQLite 3.37
or later. Keep the whole of out/ together. Then have it make up a shop, with a recipe to go with it.

```console
$ out/fixture --folder data demo
Wrote shop.db, with 50,000 orders, and bug.recipe.
$ cat data/bug.recipe
-- The bug shows up for just these three orders.
source shop.db
fixture bug.db
budget 100 rows
budget 100 KB

link orders(coupon_code) -> coupons(code)

pick orders 42, 137, 555
  with line_items
    with refunds
```

The recipe picks three orders, with their line items and any refunds of those. Its `link` line declares
a foreign key that the shop's schema lacks. Building it writes data/bug.db.

```console
$ out/fixture --folder data build bug.recipe
table       asked for  referred to
addresses           0            3
coupons             0            2
customers           0            3
employees           0            8
line_items          9            0
orders              3            0
products            0            9
refunds             1            0
variants            0            9
Wrote bug.db, with 47 rows and 61,440 bytes.
Rechecked 53 references, and none is broken.
```

The three customers came along, but none of their other orders did. If a row surprises you, ask why it's there.

```console
$ out/fixture --folder data why bug.recipe employees 25
orders 137      is picked on line 9
customers 4904  is referred to by customer_id of orders 137
employees 25    is referred to by account_manager_id of customers 4904
```

## Commands
| Command | What it does |
|-|-|
| `build RECIPE [--replace]` | Writes the fixture, reads it back and rechecks it. |
| `plan RECIPE` | Shows what the fixture would hold and its exact size, and writes nothing. |
| `why RECIPE [TABLE [KEY...]]` | Traces one row back to a pick, or gives the reason for each row of a table, or of all. |
| `check RECIPE` | Rechecks every link in a fixture that's already built, and refuses a file with no tables. |
| `demo [--orders N]` | Writes shop.db and bug.recipe. Pick order 13 with its line items to meet a broken reference. |

For `why`, a key of several columns is either separate arguments, as in `why bug.recipe variants 10 S`, or
one argument that's written as in a `pick`, as in `why bug.recipe variants "(10, 'S')"`.

A run exits with 1 for a broken reference, and names the row that has it. It exits with 2 for a mistake or a
file that it can't use, such as a source or a fixture that an interrupted copy has cut short. It exits with 3
if the budget can't be met, and then says what the recipe needs and what leaving out each line would give.

## Recipes
This recipe shows the ways to choose rows. Like those below, it runs on the demo's shop once you've saved
it under the name in its first line.

```recipe
-- data/wider.recipe
source shop.db
fixture wider.db
budget 100 rows
budget 100 KB                               -- or bytes, MB, KiB or MiB

link orders(coupon_code) -> coupons(code)   -- a foreign key that the schema lacks

pick orders 42, 137, 555                    -- by primary key, or rowid if there's none
  with line_items                           -- rows that refer to those orders
    with refunds where reason != 'test'     -- rows that refer to those line items
  through customers                         -- rows that those orders refer to
    with addresses                          -- all the addresses of those customers
pick variants (1, 'S'), (1, 'M')            -- a composite key
pick employees where id = 10                -- the rest of the line is SQL
  with employees by manager_id recursively  -- everyone below that employee
```

```console
$ out/fixture --folder data plan wider.recipe | tail -n 1
wider.db would have 58 rows and 61,440 bytes.
```

- A recipe needs a budget in rows, in bytes or in both.
- Whatever a row refers to always comes along. Rows that refer *to* it only come by a `with`.
- A `with` or a `through` starts from the rows of the line that it's indented under, and no others.
  So `through customers` with `with orders` under it is how to ask for a customer's other orders.
- `by` names the referring columns, and is needed if two tables have several links. `recursively`
  keeps following a link from a table to itself. They come in that order, before any `where`.
- A `link` may have several columns, and leaves out the parent's to mean its primary key, or else its rowid.
- A foreign key is *keyless* if it names no parent columns and its parent has no primary key. Each reference
  by such a key is broken unless it has a NULL, in `check` too. A `link` from the same columns to that parent
  takes the key's place. No other foreign key is ever replaced.
- Put an unusual name in "double quotes". A key's value is a bare word, 'text' or x'00ff'.
  In a `where` too, double quotes only make a name, and text needs single ones.
- A `where` decides each row separately, so `with line_items where abs(random()) % 2 = 0` takes about half.
- In a `where`, `'localtime'` and `'utc'` go by your `TZ`, or by the machine's zone if that's unset.

## Masks
A `mask` line keeps private values out of the fixture, by putting a *stand-in* in their place.

```recipe
-- data/masked.recipe
source shop.db
fixture masked.db
budget 100 rows
pick orders 42, 137, 555

mask customers(name) as 'Customer {n}'
mask addresses(street), refunds(reason) as 'hidden'
mask orders(coupon_code) as null
```

`plan` and `build` count each masked column's values, and point out the copies in other columns. Here, an
employee has the same name as a customer.

```console
$ out/fixture --folder data build masked.recipe | grep -i masked
Masked 3 values in addresses(street).
Masked 3 values in customers(name).
Masked 3 values in orders(coupon_code).
Masked 0 values in refunds(reason).
Left 1 of those values unmasked in employees(name).
Wrote masked.db, with 17 rows and 61,440 bytes.
```

- Each value in those columns is replaced before anything is written, except that NULL stays NULL.
  A stand-in is `null` or is written like a key's value, and is stored as its column converts it.
- In quoted text, each `{n}` becomes a number. Within a line, two values share one if they're
  identical or a link matches them. Each line counts from 1, in the order in which `why` lists rows.
- A line also masks every column that a link pairs with one of its own, in either direction and
  onward. A column that's in a link or a primary key needs a `{n}`.
- Picks, conditions and `why` go by the real values, and `why` and error messages may print them.
  Indexes, generated columns, the budget and the advice go by the stand-ins.
- It's a mistake to reach a generated column, a rowid or a column that another line reaches. So is a
  stand-in that breaks a constraint, or would change which rows a reference leads to.

## Reasons
With a `reasons` line the fixture gets one more table, which says why each row came along, for those who
can't run `why`.

```recipe
-- data/explained.recipe
source shop.db
fixture explained.db
budget 100 rows
link orders(coupon_code) -> coupons(code)
pick orders 42
mask coupons(code) as 'CODE{n}'

reasons why_here
```

```console
$ out/fixture --folder data build explained.recipe | tail -n 2
Wrote explained.db, with 8 rows and 65,536 bytes.
Rechecked 9 references, and none is broken.
```

These are three of the rows of `why_here`.

| row_name | reason |
|-|-|
| orders 42 | is picked on line 6 |
| customers 2599 | is referred to by customer_id of orders 42 |
| coupons 'CODE1' | is referred to by coupon_code of orders 42 |

- The table has no key or index, and its rowids count from 1 in the order in which `why` lists rows.
- The columns have the two parts of the line that `why` prints. But a masked key is given by its
  stand-in in both, so that the real one stays out of the fixture.
- Every size in bytes includes the table, and no count of rows does. The report doesn't list it, `check`
  passes over it, and the recipe's other lines can't refer to it.
- A second `reasons` line is a mistake. `plan` and `build` also refuse a name that begins with `sqlite_`,
  or that the source has for a table, a view or an index, whatever the capitals.

## Virtual tables and permissions
A virtual table is created, but its rows aren't copied, and `plan` and `build` print a line for each to say
so. A full-text index of another table's content gets no line, since it's rebuilt from the fixture's rows.
A recipe can't name either kind, and a reference to one counts as broken. Each of those messages says that
the table is virtual.

A fixture has real rows, so its permissions follow the source's, or those of the file that a symbolic
link leads to. Its owner may always read and write it. Group and others get whichever of those two they
have on the source, less the umask.

## Limits
### Private data
- The search for copies of masked values only finds text that's identical to one in the fixture's rows. It
  doesn't look inside longer text, or in the schema, such as in a default or a view. Nor does it look for a
  number, a blob, empty text or the same text in other capitals.
- A slip such as `as null;` or `as "P{n}"` becomes the stand-in, just as it's written.
- A lone carriage return doesn't end a comment, so a `mask` line that follows one is skipped.
- The source's group and access lists aren't carried over. So the group that may read a fixture is the one
  that any new file in the folder gets, which may not be the source's.

### What a fixture holds
- Each run draws its own sample, so `why` may list other rows than the fixture has. A `reasons` line keeps
  the fixture's own.
- A stand-in may break a CHECK in a row that already fails another.
- A rebuilt full-text index may find rows that the source's doesn't. Any other one is left empty, and a
  trigger that deletes from a contentless one fails as "malformed". An index's settings, such as its rank,
  aren't kept.
- The source's page size, journal mode, statistics and `auto_vacuum` aren't kept.
- This program rounds correctly between reals and text, and SQLite 3.40 doesn't always. So the text
  '-59.722607' may be called broken where SQLite finds a REAL parent, or the reverse, as may a real with 16
  digits and a TEXT parent. And the real -9223372036854775808.0 matches that rowid, which SQLite calls broken.

### Files
- Damage other than a cut may go unnoticed, by `check` too, and give wrong rows. SQLite's `PRAGMA
  integrity_check` finds more of it. A cut goes unnoticed too if it's in a -wal file, which then reads as an
  earlier state, or between the pages of a file that SQLite before 3.7 last wrote.
- A WAL writer that reconnects for each write may make a run fail. One that stays connected doesn't.
- A schema that needs an application's own collation, function or module fails with SQLite's error. So does
  a row whose generated column can't be worked out, and the error doesn't name that row.
- A source is refused if its schema isn't valid UTF-8, even in a comment, or if a table's columns hide all
  three names of its rowid. Rows of 2,000 columns can't be read unless one of those is the rowid or there's none.
- `demo` doesn't notice an old shop.db-wal, which SQLite would then apply to the new shop.
- `--replace` replaces a symbolic link that has the fixture's name, even if the path to the source goes through it.

### Advice
- The advice never offers to leave out the `reasons` line, and blames the picks if that's what doesn't fit.
- If planning stopped far over the budget, the advice may say that a choice fits although it has a broken reference.

### Time and memory
- Three orders out of five million take under 0.1 s. A fixture is held in memory, and one of 600,000 rows took
  30 to 40 s and 500 MB, or about 60 s and 700 MB with reasons or a masked value in most rows.
- A link whose columns have no index, or have another type than their parent's, costs a scan of the table
  each time that it's followed. So `recursively` over 1,000 levels of a million such rows takes 45 s. An index
  that only suits the line's `where` doesn't save that scan.
- A part of a `where` that calls random() for each row uses no index, but the parts that an outermost AND
  joins to it do.
- `recursively` with a subquery in its `where` can take minutes, and so can a source whose statistics are from
  when a table was tiny. So can refusing a huge pick by a budget in bytes, or finding which of many masks
  breaks a constraint.
- Advice takes about 15 s for a recipe of 400 lines, and four times as long for twice as many.

## What's proved
The proofs start from the tables and rows that Python reports, and from the recipe and the command line
as they were parsed. They assume that a row has all of its table's columns, and that the rules for when
two values match are right. They limit what a run may do. That a good recipe gets built at all is only
tested, as are the reports and the exit codes. They don't cover virtual tables, such as full-text
indexes, whose rows aren't copied.

- **Links.** The planner and the recheck each have a link for every foreign key and every `link`
  line, between the columns that it names, and they have no other. But a keyless foreign key never
  leads to a row, and a `link` may replace that kind alone. Which `link` does so is only tested. A reference
  is only passed over if it has a NULL.
- **The recheck** finds exactly the broken references among the rows that it read, and only succeeds
  if there's none and the file has a table. It can only skip a table that the `reasons` line names and
  that has no foreign key. That `check` reads all of the fixture's rows is only tested.
- **Nothing is dragged along.** Each row in a plan comes from a `pick`, from a `with` or a `through`
  that leads to it from the line above, or from an earlier row that refers to it. A row of the last kind
  brings nothing but rows that it refers to. This is checked as each row is added, and the proof is that
  no row gets round the check. The check covers keys and links, but not conditions. SQLite is given each
  line's own `where`, and that the line's rows meet it is only tested.
- **Nothing is left out.** A plan that wasn't stopped at its size limit has a row for each picked
  key. Each reference in it either leads to a row in it, or is listed as broken. One that lists any
  is never built. Finding *all* the rows for a `with`, a `through` or a `where` is only tested.
- **The fixture.** `build` first writes a draft. It only gives that the fixture's name once it has read it
  back, and found that the recheck passes, that it has the source's tables and exactly the plan's rows as
  they were masked, value for value, and that its rows and bytes are within the budget. These checks
  run in every build. Its only other table is one of reasons, if the recipe asks for that.
- **Masks.** Each column that a `mask` line names is masked, and so is each that a link pairs with a
  masked one. That no further column is masked is only tested, unless the recipe has no mask. In the rows
  that `build` gives Python for the draft, a masked column only has NULL, or its line's stand-in for some
  number. Masking adds and drops no row. It changes no value in a column that isn't masked, except in a
  generated column of a table that has a mask.
- **Masks move no reference.** Each one leads to the same rows of the plan as it did with the real
  values. This is checked in every `plan` and `build`, and the proof is that the check misses none.
- **Reasons.** With a `reasons` line, `build` gives Python exactly one reason for each row of the plan,
  in the plan's order and with rowids from 1. Every build checks that the draft has just those. A row is
  named by the key that it has in the fixture. What a reason says is only tested, and so is keeping a
  masked key's real value out of it.
- **The source.** Only `build` and `demo` change files, though any command creates a missing folder.
  Each only renames or removes its own draft, whose name it found to be free. `build` only renames it
  to the recipe's name for the fixture, which it found not to lead to the source, and only replaces a
  file with `--replace`. `demo` replaces nothing. The proof stops at the Python code, and at other
  programs that move files meanwhile.
- **Permissions.** `build` only asks Python for a draft whose mode gives group and others nothing that
  it found them to lack on the source. That the file gets this mode, less the umask, is only tested.

## What's enforced as it runs
- The source is read by a process that the kernel doesn't let write. Neither that nor the writer can
  write outside the folder, or follow a link to a database outside it.
- A row that's read twice has to have the same values, and one that SQLite finds by a key has to
  match it by this program's rules too. Otherwise the run fails.

## What's only tested
- All of the Python code is only tested. It reads schemas and rows, evaluates conditions, and writes a new
  file. A draft is read by the same code as the source, so the comparison can't see a mistake there. The
  scripts in test/ look at both files with SQLite itself, and also compare their indexes, views, triggers
  and settings.
- The rules for when two values match follow SQLite's affinities and collations, and are compared with SQLite
  on odd values and random sources. Tests also check what value a recipe's key spells.
- Plans are compared with a slow model and with SQLite's foreign keys. That checks that a plan has all the
  rows for each line, every parent if a key has several, and no false alarm among its broken references.
- Masks are compared with a slow model on random sources. That checks which columns a mask reaches, which
  number each value gets, how a stand-in is spelled and converted, and what the report counts. Examples show
  which masks are mistakes, and that generated columns follow.
- Tests search a fixture's bytes, indexes and reasons included, for the real values of its masked columns.
- Fixtures are built with and without a `reasons` line, and the rest of them is compared. Tests also check
  that the reasons read as `why` prints them, which names their table can't have, and that they count in
  bytes and not in rows.
- A simulation, with a fake in place of Python, checks that a failing disk or a power cut leaves the old
  fixture or all of the new one.
- Tests check that following a link reads its table once at most, whichever indexes it has, and only tries a
  `where` on the rows that are linked.
- They check that a `where` that samples decides each row separately, on every kind of line and with any
  index, and that a `where` follows `TZ`. The machine's own zone has only been tried where that's UTC.
- They check that a file that's cut short is refused, and that a whole one isn't, even with a busy writer. They
  check that a database whose last write was left unfinished is refused, and its journal is left alone.
- They check that each virtual table is either rebuilt or pointed out, and that the fixture doesn't take the
  name of the recipe or of a journal.
- Parsing recipes and choosing a link by `by` are only tested. So is the wording of reports, explanations and
  advice, including which row and column are named if the source has a value that its own table wouldn't store.

## Working on it
The planning, the budget and the final check of every link are in Stet, starting from src/main.stet and
src/commands.stet. Python's sqlite3 reads the files, in src/database.py and src/reader/, and writes them, in
src/writer.py. NOTES.md has the rules that must always hold, and the finer ones that this page leaves out.

`stet prove --thorough` checks the proofs. `stet test --thorough --scripts` runs the .tests files in src/ and
the scripts in test/, one of which runs the examples on this page.
