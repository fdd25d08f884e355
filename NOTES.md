# Notes

## Open questions about the spec
- **Does a broken reference in the source stop the build?** The spec says that she's told where it
  is, and that a finished fixture has none. So it does, if the fixture would hold the row with that
  reference. Nothing is invented, dropped or set to NULL, and the rest of the source isn't searched.
- **Is the size budget in rows or in bytes?** Either or both. A recipe has to give at least one.

## Rules that must always hold
1. Every reference in a finished fixture leads to a row that's there.
2. If a row that I need has a broken reference in the source, I'm told which row and which columns.
3. A row only comes along if I asked for it, or a row that came along refers to it. Bringing in a
   customer never drags in that customer's other orders.
4. A finished fixture is never larger than my budget.
5. The source database is never changed, and nothing outside the folder is touched.
6. The fixture has the source's tables, and every row that I asked for, exactly as the source has it.
