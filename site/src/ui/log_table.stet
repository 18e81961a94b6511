// A table of things that happened, newest first.
import fields
import locale
import extra/data_table { Column, FilterOption, Query }
import ./date_search { dates_in, falls_on }
import ./log_row { Dated, newest_first, worded_cell }

const rows_a_page = 10

// No two rows of a log say just the same.
fn row_id<T: fields.Fields>(row: T) -> Text { fields.values(row).map(it => it.text).join("|") }

fn has_dates<T: Dated>(row: T, dates: [Text]) -> Bool {
  dates.all(date => row.hours().any(hour => falls_on(hour, date)))
}

// Each text that these rows have in a field, or in the list that it holds.
fn choices<T: fields.Fields>(rows: [T], field: Str) -> List<FilterOption> {
  texts = fields
    .map_values(rows, [field], values => values.filter(it => it.value is :text(_)))
    .flat_map(values => values.map(it => it.text))
  var options = Set.of(texts).map(text => FilterOption { value: text, label: text })
  locale.sort_by(edit options, it => it.label)
  options
}

// A compact table has no toolbar, and keeps its columns on a phone.
pub view LogTable<T: Dated + fields.Fields + Owned + Copy>(
  rows: List<T>,
  columns: [Column],
  label: Str,
  empty: Str,
  is_compact: Bool = false,
) {
  var query = Query { page_size: rows_a_page }
  live dates = dates_in(@query.search)

  // The table is only given the rows of those dates, but a filter keeps the whole log's choices.
  live full_columns = columns.map(column => {
    if @dates.is_empty() or not column.filter { return column }
    Column { ..column, options: choices(rows, column.field) }
  })

  live table = data_table.table(
    rows.filter(row => has_dates(row, @dates)),
    row => row_id(row),
    @full_columns,
    @query,
    default_sort: newest_first,
    on.query: @query = value,
  )

  if not is_compact and not rows.is_empty() { <data_table.Toolbar table={@table}/> }
  <data_table.Table table={@table} label={label} empty={empty} cards={not is_compact}>
    view cell(row, field) {
      "{worded_cell(row, field) else @table.cell_text(row, field)}"
    }
  </data_table.Table>
  if rows.size > rows_a_page {
    <data_table.Footer table={@table} label="Pages of {label}"/>
  }
}
