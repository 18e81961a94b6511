// Time is counted in trading hours from the start of the season, so nights and weekends take none.

pub const hours_a_day = 12
pub const days_a_week = 5
pub const hours_a_week = hours_a_day * days_a_week
pub const weeks = 8

// The branch trades unwatched until this hour, when the manager takes over.
pub const handover = 2 * hours_a_week
pub const season_end = weeks * hours_a_week

const opening_time = 6
const weekdays: List<Text> = ["Monday", "Tuesday", "Wednesday", "Thursday", "Friday"]

pub fn day_of(hour: Int) -> Int { hour / hours_a_day }
pub fn week_of(hour: Int) -> Int { hour / hours_a_week + 1 }
pub fn is_morning(hour: Int) -> Bool { hour % hours_a_day == 0 }
pub fn is_today(hour: Int, now: Int) -> Bool { day_of(hour) == day_of(now) }

pub fn weekday(hour: Int) -> Text { weekdays[day_of(hour).floor_mod(days_a_week)] }
pub fn short_weekday(hour: Int) -> Text { weekday(hour).first_bytes(3) }
pub fn clock(hour: Int) -> Text { "{(opening_time + hour % hours_a_day).zero_pad(2)}:00" }
pub fn date(hour: Int) -> Text { "{short_weekday(hour)} wk {week_of(hour)}" }
pub fn date_and_time(hour: Int) -> Text { "{date(hour)}, {clock(hour)}" }

expect date_and_time(0) == "Mon wk 1, 06:00"
expect date_and_time(59) == "Fri wk 1, 17:00"
expect date_and_time(60) == "Mon wk 2, 06:00"
expect date_and_time(handover + 15) == "Tue wk 3, 09:00"
expect is_morning(24) and not is_morning(23) and not is_morning(25)
expect is_today(12, 23) and not is_today(11, 12) and not is_today(24, 23)
