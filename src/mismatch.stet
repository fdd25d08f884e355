// Says where a draft differs from its plan, once it's known that it does.
import ./masked_rows { Masked }
import ./recheck { Fixture }
import ./schema { shown }
import ./values { Row }

// Names one value that SQLite changed. It's none if the draft only differs in some other way.
pub fn changed_value(draft: Fixture, masked: Masked) -> Text? {
  schema = masked.schema
  if draft.schema != schema { return none }
  for table, rows in draft.rows {
    columns = schema.tables[table].columns
    positions = schema.positions(table, masked.expected[table])
    for stored in rows {
      position = positions.get(schema.identity(table, stored))
        else find_by_key(masked, table, stored)
        else continue
      planned = masked.expected[table][position]
      if planned[..] == stored[..] { continue }

      // A generated column may only differ because another one does.
      changed = List.filled_by(columns.size, at => at).filter(at => planned[at] != stored[at])
      at = changed.first_where(each => not columns[each].is_generated) else changed[0]
      return "{schema.row_name(table, masked.real[table][position])} has {shown(columns[at].name)}"
        + " = {planned[at].literal()}, which came out as {stored[at].literal()}"
    }
  }

  none
}

// In a table with no rowid, the key itself may have been converted. It still matches.
fn find_by_key(masked: Masked, table: Size, stored: Row) -> Size? {
  end = masked.schema.primary_key(table)
  key = try end.key(stored)
  masked.expected[table].find_where(row => end.key(row) == key)
}
