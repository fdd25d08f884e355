# Reviews

## 2027-01-07, at e5f9f2c, with SQLite 3.40.1

### Bugs, worst first
1. **A source that's cut short within its last page gives a wrong fixture, with no warning.**
   - Input: `orders (id INTEGER PRIMARY KEY)` has order 1, and `items (id INTEGER PRIMARY KEY, order_id
     INTEGER REFERENCES orders, name TEXT)` has 40 rows for it, 'item 1' to 'item 40'. Cut the last 100
     of the file's 12,288 bytes, as a copy that stopped would. Build `pick orders 1` and `with items`.
   - Right answer: exit with 2 and write nothing, as it does when a whole page is missing. The file is
     shorter than its own header says. Rule 6 promises every row that was asked for, with exact values.
   - What it did: exited with 0 and "Rechecked 32 references, and none is broken." Items 1 to 8 are
     missing, and item 9's name is 'it' and four zero bytes. SQLite reads the cut file the same way.
     NOTES.md only admits this gap for `check`.
2. **A condition with `'localtime'` ignores the user's `TZ`, and picks other rows with no warning.**
   - Input: `orders (id INTEGER PRIMARY KEY, at TEXT)` has (1, '2024-03-01 02:00'), (2, '2024-03-01 12:00')
     and (3, '2024-03-02 02:00'). On a machine set to UTC, with `TZ=America/New_York` or `TZ=EST5`, build
     `pick orders where date(at, 'localtime') = '2024-03-01'`.
   - Right answer: orders 2 and 3, which Python's sqlite3 gives for that condition with the same `TZ`.
     README.md says that the rest of the line is SQL, and names no exception.
   - What it did: exited with 0, and wrote orders 1 and 2. So one that she asked for is missing (rule 6),
     and one that she didn't came along (rule 3). A machine set to another zone wasn't tried.
3. **No fixture can be built from a sound source that got a trigger while it was attached.**
   - Input: make the source from another connection, and build `pick t 1`.

         ATTACH 'big.db' AS shop;
         CREATE TABLE shop.t (id INTEGER PRIMARY KEY);
         INSERT INTO shop.t VALUES (1);
         CREATE TRIGGER shop.tr AFTER INSERT ON shop.t BEGIN SELECT 1; END;

   - Right answer: a fixture with that row and the trigger, since NOTES.md says that triggers are kept.
     SQLite opens such a file by itself, passes its integrity check and fires its triggers.
   - What it did: `plan` and `build` exit with 2 and "SQLite failed: OperationalError: trigger tr cannot
     reference objects in database shop". A VACUUM of the source doesn't help.
4. **`demo` reports success beside an old shop.db-wal, which then wipes out the new shop.** This is minor.
   - Input: put shop.db in WAL mode, create a table z, kill that process, and delete just shop.db. Then
     run `demo --orders 1000`.
   - Right answer: exit with 2 and name the file, as `build` does beside such a file.
   - What it did: said "Wrote shop.db, with 1,000 orders". Then `build bug.recipe` says "there's no table
     named orders", and once SQLite has opened shop.db for writing, it has 8,192 bytes and only z.

### Gaps for the owner to decide
Each of these was seen. README.md or NOTES.md names the first four.
- **Masked data can stay in other columns, with no "Left …" line.** With customers' 'Ann@x.org' and
  5551234 masked, an order kept 'ann@x.org', 'to Ann@x.org' and 5551234. It also kept an exact copy of
  the address of a customer who isn't in the fixture.
- **Another group may read the fixture.** A source with mode 640 and group 1234 gave a fixture with mode
  640 and the builder's own group.
- **`check` passes a fixture that's cut short.** With 100 bytes and 8 of 40 items gone, it exits with 0.
- **One old column can stop a build.** After `ADD COLUMN x TEXT DEFAULT FALSE`, an older row can't be
  copied. The message names its row and column.
- **A stand-in may break a CHECK if the row already fails another.** With `CHECK (qty > 0)` and `CHECK
  (email LIKE '%@%')`, `as 'hidden'` is written to a row with qty 0, and refused for one with qty 1. A test
  asks for this, but README.md calls any stand-in that breaks a constraint a mistake.
- **`REFERENCES p` is followed by rowid if p has no primary key.** The build says that no reference is
  broken, while SQLite calls that key a "foreign key mismatch" in both files.
- **A stand-in in double quotes keeps them, and its `{n}`.** `as "P{n}"` writes those six characters.
- **Advice can say "fits" of a recipe that can't be built,** if planning stopped before it looked up a
  picked row's broken reference.
- **Two failures are slow to report.** With 13 mask lines on 50,000 rows, a stand-in on the last that
  breaks UNIQUE takes 90 s, where a good plan takes 12 s. Advice for six lines that reach a chain of
  200,000 rows, each referring to the one before, takes 60 s.

### Tried, with nothing wrong found
- 500 random sources, with all three encodings and collations, mixed types, circles, generated columns,
  indexes and statistics. The rows matched a model in SQL, the reasons matched `why`, and `plan` gave the
  file's size. With the keys masked, none of their real text was in the file, and no link broke.
- Odd names for the table of reasons, keys that are NULL, negative or unprintable, full-text and R-tree
  tables, a broken view, and columns added with many kinds of default.
- A WAL source with a busy writer, with an idle one and after a crash. Four builds at once. A hard link to
  the source, and a source, a recipe and a fixture that are links out of the folder.
- 100,000 picked keys (3 s), a blob of 300 MB (5 s), 2,000 tables (6 s) and a chain of 100,000 rows (14 s).
