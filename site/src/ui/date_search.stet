// A table matches each word of a search by itself, so the 1 of "Mon wk 1" would match any time or
// price. A day or a week has to be matched whole.
import text_search
import ../calendar

const weekdays = List.filled_by(
  calendar.days_a_week,
  day => text_search.fold(calendar.short_weekday(day * calendar.hours_a_day)),
)

// The weeks and days that a search names as the books write them. A day also gives its week.
pub fn dates_in(search: Str) -> List<Text> {
  folded = text_search.fold(search)
  words = folded.words().list()
  var dates = List<Text>()
  for i in 1..words.size {
    week = words[i].strip_suffix(",") else words[i]
    if words[i - 1] != "wk" or not week.bytes.all(it => it.is_digit()) or week.is_empty() {
      continue
    }

    dates.push("wk {week}")
    if i >= 2 and weekdays.has(words[i - 2]) { dates.push("{words[i - 2]} wk {week}") }
  }

  dates
}

// Whether an hour is in the week or on the day that `dates_in` found.
pub fn falls_on(hour: Int, date: Str) -> Bool {
  date == "wk {calendar.week_of(hour)}" or date.equals_no_case_ascii(calendar.date(hour))
}

expect dates_in("Due Thu wk 3, 06:00") == ["wk 3", "thu wk 3"]
expect dates_in("  WK   12 walked MON wk 1") == ["wk 12", "wk 1", "mon wk 1"]
expect dates_in("Simon wk 3") == ["wk 3"]
expect dates_in(each("", "wk", "Mon wk", "Mon 3", "wk ,", "wk 06:00")).is_empty()
expect falls_on(131, each("wk 3", "mon wk 3"))
expect not falls_on(131, each("wk 2", "wk 03", "wk 30", "tue wk 3", "mon wk 4"))
