// A table of things that happened, newest first. Its rows have an `hour`, which is shown as a date.
// A field named `pence` is shown as money, and one named `change` with its sign.
import fields
import extra/data_table { Column, Query }
import ../calendar
import ./words

const rows_a_page = 10

pub fn when_column(label: Str) -> Column {
  data_table.column("hour", label, width: 140, searchable: false)
}

fn number_in<T: fields.Fields>(row: T, field: Str) -> Int {
  some(:int(number)) =
    fields.values(row).first_where(it => it.name == field)?.value else panic("not a number")
  number
}

// No two rows of a log say just the same.
fn row_id<T: fields.Fields>(row: T) -> Text { fields.values(row).map(it => it.text).join("|") }

// A compact table has no toolbar, and keeps its columns on a phone.
pub view LogTable<T: fields.Fields + Owned + Copy>(
  rows: List<T>,
  columns: [Column],
  label: Str,
  empty: Str,
  is_compact: Bool = false,
) {
  var query = Query { page_size: rows_a_page }
  live table = data_table.table(
    rows,
    row => row_id(row),
    columns,
    @query,
    default_sort: "-hour",
    on.query: @query = value,
  )

  if not is_compact and not rows.is_empty() { <data_table.Toolbar table={@table}/> }
  <data_table.Table table={@table} label={label} empty={empty} cards={not is_compact}>
    view cell(row, field) {
      match field {
        "hour" => "{calendar.date_and_time(number_in(row, field))}"
        "pence" => "{words.money(number_in(row, field))}"
        "change" => "{words.signed(number_in(row, field))}"
        else => "{@table.cell_text(row, field)}"
      }
    }
  </data_table.Table>
  if rows.size > rows_a_page {
    <data_table.Footer table={@table} label="Pages of {label}"/>
  }
}
