# Reviews

## 2027-01-07, at e5f9f2c, with SQLite 3.40.1

### Bugs, worst first
1. **A source that's cut short within its last page gives a wrong fixture, with no warning.**
   - Input: `orders (id INTEGER PRIMARY KEY)` has order 1, and `items (id INTEGER PRIMARY KEY, order_id
     INTEGER REFERENCES orders, name TEXT)` has 40 rows for it, 'item 1' to 'item 40'. Cut the last 100
     of the file's 12,288 bytes, as a copy that stopped would. Build `pick orders 1` and `with items`.
   - Right answer: exit with 2 and write nothing, as it does when a whole page is missing. The file is
     shorter than its own header says. Rule 6 promises every row that was asked for, with exact values.
   - What it did: exited with 0 and "Rechecked 32 references, and none is broken." Items 1 to 8 are
     missing, and item 9's name is 'it' and four zero bytes. SQLite reads the cut file the same way.
     NOTES.md only admits this gap for `check`.
2. **A condition with `'localtime'` ignores the user's `TZ`, and picks other rows with no warning.**
   - Input: `orders (id INTEGER PRIMARY KEY, at TEXT)` has (1, '2024-03-01 02:00'), (2, '2024-03-01 12:00')
     and (3, '2024-03-02 02:00'). On a machine set to UTC, with `TZ=America/New_York` or `TZ=EST5`, build
     `pick orders where date(at, 'localtime') = '2024-03-01'`.
   - Right answer: orders 2 and 3, which Python's sqlite3 gives for that condition with the same `TZ`.
     README.md says that the rest of the line is SQL, and names no exception.
   - What it did: exited with 0, and wrote orders 1 and 2. So one that she asked for is missing (rule 6),
     and one that she didn't came along (rule 3). A machine set to another zone wasn't tried.
3. **No fixture can be built from a sound source that got a trigger while it was attached.**
   - Input: make the source from another connection, and build `pick t 1`.

         ATTACH 'big.db' AS shop;
         CREATE TABLE shop.t (id INTEGER PRIMARY KEY);
         INSERT INTO shop.t VALUES (1);
         CREATE TRIGGER shop.tr AFTER INSERT ON shop.t BEGIN SELECT 1; END;

   - Right answer: a fixture with that row and the trigger, since NOTES.md says that triggers are kept.
     SQLite opens such a file by itself, passes its integrity check and fires its triggers.
   - What it did: `plan` and `build` exit with 2 and "SQLite failed: OperationalError: trigger tr cannot
     reference objects in database shop". A VACUUM of the source doesn't help.
4. **`demo` reports success beside an old shop.db-wal, which then wipes out the new shop.** This is minor.
   - Input: put shop.db in WAL mode, create a table z, kill that process, and delete just shop.db. Then
     run `demo --orders 1000`.
   - Right answer: exit with 2 and name the file, as `build` does beside such a file.
   - What it did: said "Wrote shop.db, with 1,000 orders". Then `build bug.recipe` says "there's no table
     named orders", and once SQLite has opened shop.db for writing, it has 8,192 bytes and only z.

### Gaps for the owner to decide
Each of these was seen. README.md or NOTES.md names the first four.
- **Masked data can stay in other columns, with no "Left …" line.** With customers' 'Ann@x.org' and
  5551234 masked, an order kept 'ann@x.org', 'to Ann@x.org' and 5551234. It also kept an exact copy of
  the address of a customer who isn't in the fixture.
- **Another group may read the fixture.** A source with mode 640 and group 1234 gave a fixture with mode
  640 and the builder's own group.
- **`check` passes a fixture that's cut short.** With 100 bytes and 8 of 40 items gone, it exits with 0.
- **One old column can stop a build.** After `ADD COLUMN x TEXT DEFAULT FALSE`, an older row can't be
  copied. The message names its row and column.
- **A stand-in may break a CHECK if the row already fails another.** With `CHECK (qty > 0)` and `CHECK
  (email LIKE '%@%')`, `as 'hidden'` is written to a row with qty 0, and refused for one with qty 1. A test
  asks for this, but README.md calls any stand-in that breaks a constraint a mistake.
- **`REFERENCES p` is followed by rowid if p has no primary key.** The build says that no reference is
  broken, while SQLite calls that key a "foreign key mismatch" in both files.
- **A stand-in in double quotes keeps them, and its `{n}`.** `as "P{n}"` writes those six characters.
- **Advice can say "fits" of a recipe that can't be built,** if planning stopped before it looked up a
  picked row's broken reference.
- **Two failures are slow to report.** With 13 mask lines on 50,000 rows, a stand-in on the last that
  breaks UNIQUE takes 90 s, where a good plan takes 12 s. Advice for six lines that reach a chain of
  200,000 rows, each referring to the one before, takes 60 s.

### Tried, with nothing wrong found
- 500 random sources, with all three encodings and collations, mixed types, circles, generated columns,
  indexes and statistics. The rows matched a model in SQL, the reasons matched `why`, and `plan` gave the
  file's size. With the keys masked, none of their real text was in the file, and no link broke.
- Odd names for the table of reasons, keys that are NULL, negative or unprintable, full-text and R-tree
  tables, a broken view, and columns added with many kinds of default.
- A WAL source with a busy writer, with an idle one and after a crash. Four builds at once. A hard link to
  the source, and a source, a recipe and a fixture that are links out of the folder.
- 100,000 picked keys (3 s), a blob of 300 MB (5 s), 2,000 tables (6 s) and a chain of 100,000 rows (14 s).

## 2027-01-07, a second look, at 6f4882e, with SQLite 3.40.1
The code is the same as for the review above, whose findings aren't repeated here.

### Bugs, worst first
1. **A `with … where` that samples rows takes all of a parent's rows or none, with no warning.**
   - Input: `orders (id INTEGER PRIMARY KEY)` has order 1, and `items (id INTEGER PRIMARY KEY, order_id
     INTEGER REFERENCES orders)` has 1,000 rows for it, and an index on order_id. Build this 12 times.

         pick orders 1
           with items where abs(random()) % 2 = 0

   - Right answer: about 500 items each time. README.md says that the rest of the line is SQL, and SQLite
     finds 484 to 525 for `order_id = 1 AND` that condition. Without the index, the program gives 476 to 521.
   - What it did: wrote all 1,000 items eight times, and no item four times. So she gets rows that she
     didn't ask for (rule 3), or lacks those that she did (rule 6), and an index changes what a recipe means.
2. **`recursively` with a subquery in its `where` takes minutes, though every link has an index.**
   - Input: `users (id INTEGER PRIMARY KEY, banned INT)` has a million rows, and the even ones are banned.
     `posts (id INTEGER PRIMARY KEY, parent INT REFERENCES posts, author INT)` has an index on parent, and
     1,000 rows by author 1, each of which refers to the one before.

         pick posts 1
           with posts recursively where author NOT IN (SELECT id FROM users WHERE banned)

   - Right answer: those 1,000 rows in about a second. SQLite's `WITH RECURSIVE` with that condition takes
     0.14 s, and the recipe takes 0.2 s without it. README.md only warns of a cost at each level for a link
     that has no index or another type.
   - What it did: wrote the right rows after 113 s. A chain of 300 took 32 s.
3. **Old statistics make even a link to a primary key take minutes.** This needs a table that was tiny when
   it was last analyzed: it showed with 1 to 3 rows, and not with 5, 10 or 100.
   - Input: give `t (id INTEGER PRIMARY KEY, p INT REFERENCES t)` the rows (1, NULL), (2, 1) and (3, 2), and
     run ANALYZE. Then add (n, n - 1) up to three million, and build `pick t 1000`.
   - Right answer: 1,000 rows in 0.1 s, as without the ANALYZE. The link has an index and one type.
     SQLite's `WITH RECURSIVE` follows that chain in the same file in 1 ms.
   - What it did: wrote the right rows after 112 s.

### Gaps for the owner to decide
Each of these was seen.
- **A rebuilt full-text index may find rows that the source's doesn't.** A trigger only indexed published
  documents. A search found one of two in the source and both in the fixture, and no line said so.
- **One row's bad JSON stops a build, and the row isn't named.** After `ADD COLUMN k AS (json_extract(p,
  '$.k'))`, a needed row with p = 'oops' gives just "SQLite failed: OperationalError: malformed JSON".
  NOTES.md promises a row and a column for a value that its table wouldn't store.
- **The advice blames the picks when the reasons are what doesn't fit.** 200 rows of `t (id INTEGER PRIMARY
  KEY)` with `reasons w` and a budget of 12,288 bytes get "too large by themselves". It never offers to
  leave out that line.
- **A budget in bytes is slow to stop a careless pick of numbers.** With `budget 100 MB` and 12 million rows
  of five numbers, planning read 11 million rows, or nearly five times the budget, in 63 s and 3.7 GB.
- **A slip after `as null` becomes the stand-in.** `as null;` and `as null--pii` write that text, and exit with 0.
- **A lone carriage return doesn't end a comment.** A `mask` line after one was skipped, with no warning.
- **`--replace` can cut the way to the source.** With s.db a link to f.db/s.db, and f.db a link to a
  subfolder, the fixture f.db replaced that link, and s.db then led nowhere.
- **`auto_vacuum` isn't kept,** and NOTES.md doesn't list it among the settings that are dropped.
- **Some odd settings give a misleading error.** A folder whose name isn't UTF-8 gets "No such file", and one
  with a newline gets "Permission denied". A file size limit of 5,000 bytes gives a panic about open files.

### Tried, with nothing wrong found
- SIGINT, SIGTERM and SIGKILL during a long condition left no process or draft. A file size limit that
  stopped the write gave exit code 2, and left no draft.
- Copies of a WAL source with just its -wal, just its -shm or both, none of which was changed. One held
  in exclusive mode by a writer in the middle of a large transaction.
- Folders with spaces, accents, `?#%` or `file:` in their names, or reached by a link or `..`. An empty
  environment, other locales, and Python files in the folder that are named like standard modules.
- A fixture as the source of another, CRLF recipes, conditions with comments or on full-text and R-tree
  tables, a masked column behind a full-text index of a view, a key that repeats a column, the smallest and
  largest rowids, and `why` with a negative key.
- The demo at nine sizes, and a fixture of 2.3 GB (19 s).
