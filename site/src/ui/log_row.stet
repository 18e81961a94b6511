// What the rows of every log are made of, in the books and on a bin's sheet.
import fields
import extra/data_table { Column, column }
import ../calendar
import ./words

// A number that's sorted by its value, but shown as its text.
pub data Worded { value: Int, text: Text }
pub Worded is fields.Fields

pub fn when(hour: Int) -> Worded { Worded { value: hour, text: calendar.date_and_time(hour) } }
pub fn money(pence: Int) -> Worded { Worded { value: pence, text: words.money(pence) } }
pub fn signed(change: Int) -> Worded { Worded { value: change, text: words.signed(change) } }

pub fn worded_column(field: Str, label: Str) -> Column {
  column("{field}.value", label, also_shows: ["{field}.text"])
}

// Every row has a `when`. Its value means nothing to the manager, so a search doesn't read that.
pub fn when_column(label: Str) -> Column {
  Column { ..worded_column("when", label), width: 140, searchable: false }
}

pub const newest_first = "-when.value"

// What a cell of a `worded_column` shows. It's none for any other column's field.
pub fn worded_cell<T: fields.Fields>(row: T, field: Str) -> Text? {
  name = try field.strip_suffix(".value")
  fields.values(row).first_where(it => it.name == "{name}.text")?.text
}

pub trait Dated {
  // Every hour whose date the row shows, in any column.
  hours(self) -> List<Int> uses nothing
}
