// Says where a draft differs from its plan, once it's known that it does.
import ./recheck { Fixture }
import ./schema { shown }
import ./selection { Selection }
import ./values { Row }

// Names one value that SQLite changed. It's none if the draft only differs in some other way.
pub fn changed_value(draft: Fixture, selection: Selection) -> Text? {
  schema = selection.schema
  if draft.schema != schema { return none }
  for table, rows in draft.rows {
    columns = schema.tables[table].columns
    for stored in rows {
      planned = planned_row(selection, table, stored) else continue
      if planned == stored { continue }

      // A generated column may only differ because another one does.
      changed = List.filled_by(columns.size, at => at).filter(at => planned[at] != stored[at])
      at = changed.first_where(each => not columns[each].is_generated) else changed[0]
      return "{schema.row_name(table, planned)} has {shown(columns[at].name)}"
        + " = {planned[at].literal()}, which came out as {stored[at].literal()}"
    }
  }

  none
}

// Returns the row that this one was meant to be a copy of.
fn planned_row(selection: Selection, table: Size, stored: Row) -> Row? {
  schema = selection.schema
  if selection.rows.get((table, schema.identity(table, stored))) is some(at) {
    return copy selection.steps[at].row[..]
  }

  // In a table with no rowid, the key itself may have been converted. It still matches.
  end = schema.primary_key(table)
  key = try end.key(stored)
  step = try selection.steps.first_where(each => each.table == table and end.key(each.row) == key)
  copy step.row[..]
}
