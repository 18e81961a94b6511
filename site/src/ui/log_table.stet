// A table of things that happened, newest first. Its rows have an `hour`, which is shown as a date.
// A field named `pence` is shown as money, and one named `change` with its sign.
import fields
import extra/data_table { Column, Query }
import ../calendar
import ./date_search { dates_in }
import ./words

const rows_a_page = 10

pub fn when_column(label: Str) -> Column {
  data_table.column("hour", label, width: 140, searchable: false)
}

// A row, with its dates, prices and changes as they're drawn, for the search to read.
data Line<T> { row: T, worded: Text }
Line<T: fields.Fields> is fields.Fields

// Returns none for a field that's shown as it is.
fn worded(field: fields.NamedValue) -> Text? {
  :int(number) = field.value else return none
  match field.name {
    "hour" => calendar.date_and_time(number)
    "pence" => words.money(number)
    "change" => words.signed(number)
    else => none
  }
}

fn line_for<T: fields.Fields + Owned + Copy>(row: T) -> Line<T> {
  Line { row, worded: fields.values(row).filter_map(worded).join(" ") }
}

fn shows_dates<T: fields.Fields>(row: T, dates: [Text]) -> Bool {
  dates.all(
    date => fields.values(row).any(field => dates_in(worded(field) else field.text).has(date))
  )
}

fn line_column(column: Column) -> Column {
  Column { ..column, field: "row.{column.field}", also_shows: ["worded"] }
}

// No two rows of a log say just the same.
fn row_id<T: fields.Fields>(row: T) -> Text { fields.values(row).map(it => it.text).join("|") }

// A compact table has no toolbar, and keeps its columns on a phone.
pub view LogTable<T: fields.Fields + Owned + Copy>(
  rows: List<T>,
  columns: [Column],
  label: Str,
  empty: Str,
  is_compact: Bool = false,
) {
  var query = Query { page_size: rows_a_page }
  live dates = dates_in(@query.search)
  live lines = rows.map(row => line_for(row))
  live line_columns = columns.map(line_column)

  // A filter keeps the whole log's choices while a date narrows the rows, as in any other search.
  live whole = data_table.table(@lines, line => row_id(line.row), @line_columns)
  live dated_columns = @line_columns.map(column => {
    if @dates.is_empty() or not column.filter { return column }
    Column { ..column, options: @whole.filter_options(column) }
  })

  live table = data_table.table(
    @lines.filter(line => shows_dates(line.row, @dates)),
    line => row_id(line.row),
    @dated_columns,
    @query,
    default_sort: "-row.hour",
    on.query: @query = value,
  )

  if not is_compact and not rows.is_empty() { <data_table.Toolbar table={@table}/> }
  <data_table.Table table={@table} label={label} empty={empty} cards={not is_compact}>
    view cell(line, name) {
      field = fields.values(line.row).first_where(it => "row.{it.name}" == name)
        else panic("no such field")
      "{worded(field) else @table.cell_text(line, name)}"
    }
  </data_table.Table>
  if rows.size > rows_a_page {
    <data_table.Footer table={@table} label="Pages of {label}"/>
  }
}
