# Notes

## Open questions about the spec
None.

## Rules that must always hold
1. Every reference in a finished fixture leads to a row that's there. If a row that I need has a broken
   reference in the source, I'm told which row and which columns.
2. A row only comes along if I asked for it, or a row that came along refers to it. Bringing in a customer
   never drags in that customer's other orders. No row comes along by a keyless foreign key, which names no
   columns of a parent that has no primary key.
3. A condition decides each row separately, whichever indexes the source has.
4. The fixture has the source's tables, and every row that I asked for. Every value that isn't masked, or
   generated from one that is, is exactly as the source has it. If a table's rows can't be copied, a
   successful build tells me which table.
5. A finished fixture is never larger than my budget.
6. The source database is never changed, and nothing outside the folder is touched.
7. A database that's cut short never gives a fixture or passes `check`.
8. A fixture's permissions, and its draft's, never give group or others more than the source's do.
9. A masked column's real values never get from it into the fixture or its draft, not even into an index or
   free space. Both columns of the table of reasons give a masked key by its stand-in, and `why` prints the
   real one.
10. Masking never changes which rows come along, or which rows a reference leads to.
11. With a `reasons` line, every row that came along has exactly one reason in that table, and the line has
    no effect on the other tables.

## Other rules
These are the ones that neither SPEC.md nor README.md gives.

### Links
- A reference with a NULL in any column refers to nothing, as in SQLite.
- A broken reference in the source stops the build if the fixture would hold the row that has it.
  Nothing is invented, dropped or set to NULL, and the rest of the source isn't searched.
- A foreign key to a table or a column that doesn't exist makes each of its references broken.
- A `link` that takes a keyless foreign key's place may list the key's columns in any order. Until there is
  one, a `with` or a `through` that could only go by that key is a mistake, which says why.
- If a link's parent columns aren't unique, every matching row comes along.
- `by` may list a link's columns in any order, unless another link has the same ones. If two have them
  in the same order, no `with` or `through` can choose between them.
- A declared link is followed and rechecked, but isn't added to the fixture's schema.
- A run never indexes the source in memory for a link, since the source may be huge.

### Picks and conditions
- A picked key that isn't in the source is a mistake, as is a `pick … where` that finds nothing. A
  `with` or a `through` that finds nothing is only pointed out.
- In a key or a stand-in, a bare word that spells a number is one, except in a text column.
- As in SQLite, a subquery that doesn't mention the row is only worked out once, or once for each level of
  `recursively`. So `id IN (SELECT id FROM t ORDER BY random() LIMIT 5)` takes five rows, and
  `(SELECT random()) > 0` takes all or none.
- `TZ` may be a zone's name, a rule, or the path of one of the system's zone files. If it's a file that the
  sandbox can't read, a condition with `'localtime'` or `'utc'` is a mistake, and a view that has one goes
  by UTC. As in SQLite, an unknown name means UTC.

### The budget and the advice
- Planning stops once the masked fixture, not counting its reasons, is certainly over the budget, and it has
  also read 100,000 rows or about 50 MB of real values. The advice then has no total, and `why` only knows
  the rows found so far.
- Advice plans the recipe again without each line, so that its sizes are exact. Each of those plans draws its
  own samples. Their reasons keep the recipe's line numbers, as if the line had become a comment.
- If leaving out a line would renumber the stand-ins so that they're a mistake, the advice gives that
  mistake in place of a size.

### Which problem is reported
- A mistake in a mask's columns or its `{n}`, or in a `reasons` line's name, comes first. A broken reference
  comes next, then a mistake in a mask that depends on the rows, and then the budget. If planning stopped,
  only a broken reference that was looked up by then comes before the budget.
- `why` and `check` only refuse a `mask` or a `reasons` line that can't be parsed, or a second `reasons` line.

### `why` and `check`
- `why` plans again from the source and the recipe as they are now. It gives a row's first reason,
  and works even if the fixture can't be built. A row whose key has a NULL or text that can't be
  printed isn't found by its printed name, but `why RECIPE TABLE` lists it.
- `check` only looks at links, so it passes a database that has tables and no links. A virtual table counts
  as a table there, and a view, one of SQLite's own or the table of reasons doesn't.

### Masks
- A stand-in's `null` may be in any case, and `'null'` is text. A `{n}` in a bare word or a blob is kept as it is.
- Only the fixture's rows count toward a mask's numbers, its report and its constraints. So
  `as null` passes on a NOT NULL column whose table gets no rows.
- A link of several columns only matches two masked values if one row really refers to the other. So the
  NOCASE parents ('a', 1) and ('A', 2) get different numbers, unless a reference such as ('A', 1) joins them.
- A column with a foreign key needs a `{n}` even if the parent is missing. The INTEGER PRIMARY KEY of a
  WITHOUT ROWID table isn't a rowid, so it can be masked.
- A stand-in is also a mistake if a generated column, an index or a CHECK fails on it, as with bad JSON.
  If several lines only go wrong together, the last of them is named. If a full-text index is rebuilt
  from a view that fails on a stand-in, the run exits with 2 and SQLite's error, and names no line.
- A masked value that its own table would refuse doesn't stop a build, unless the table has a generated
  column or a masked row fails a CHECK. Then the real rows are needed for comparison.

### Reasons
- The table's name may be a trigger's, but not that of a table in which a virtual table keeps its data, and
  it can't have a zero byte.
- No full-text index is built from the table, and no foreign key leads to it, even if one has its name.
- `check` only takes the named table for the reasons if it has just those two columns and no foreign key,
  and doesn't mind if it's missing. In a source, it's a table like any other.

### Virtual tables
- The lines for tables that aren't rebuilt follow the counts and any "finds no rows" lines, in order of
  name, with capitals first.
- A build fails if a full-text index has to be rebuilt from a table or from columns that are gone.
- An ordinary table is kept even if it's named like a virtual table's own, as docs_content is beside
  a full-text index called docs.

### What's copied
- The fixture keeps the source's indexes, views, triggers, rowids, AUTOINCREMENT counters, text encoding,
  user_version and application_id. Triggers don't fire on the copied rows, and a row that breaks a CHECK is
  copied as it is. A trigger keeps its text, even if that names its table as `shop.t` because the source was
  once attached as shop.
- If a row that's needed has a value that its own table wouldn't store, the build exits with 2, and
  names one such value by its row and column. Old rows have one after `ADD COLUMN flag TEXT DEFAULT
  TRUE`, as does a NULL whose column was made NOT NULL by editing the schema. `plan` fails too if SQLite
  would refuse the value, whatever the ON CONFLICT clause, but not if it would convert it. A conversion
  that breaks a reference is reported as a broken reference in the fixture, with 1.

### Reading files
- The recipe, the source and the fixture are directly in the folder.
- The source is read as one snapshot, which holds off its writers unless it's in WAL mode. A WAL
  source that nobody has open is read without locks, and the run fails if it changes meanwhile.
- A file is cut short if it ends before the last page that its header counts, even if no needed row is
  lost. An empty one is a database with no tables, and bytes after the last page are ignored. A WAL file
  may lack whole pages that its log has yet to copy to it.
- A source that a crash left with a rollback journal is refused, since recovering it would change it.
  So is such a fixture, by `check`. The message names the journal, which is beside the file that a link
  leads to, and says how to recover. It never advises deleting it. A journal that SQLite ignores, such
  as an empty one, doesn't stop a database from being read.

### Writing files
- A fixture can't have the recipe's name, or one that ends in -journal, -wal or -shm, and isn't
  written while such a file is beside it.
- Its permissions go by the source's as the build starts, and never by those of a fixture that it replaces.
- A failed build leaves an older fixture as it was, unless it only failed to sync the new one's name
  or to print its report. One that's killed may leave a draft-….tmp.
