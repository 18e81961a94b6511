// How figures and findings are put to the manager.
import ../calendar
import ../office/card { Card, Count }
import ../office/watch { Reading }
import ../season/score { Score }
import ../season/season { Refusal }

pub fn money(pence: Int) -> Text {
  sign = if pence < 0 { "−" } else { "" }
  "{sign}£{(pence.abs() / 100).with_commas()}.{(pence.abs() % 100).zero_pad(2)}"
}

pub fn fee(pence: Int) -> Text { money(pence).replace(".00", "") }

pub fn signed(change: Int) -> Text {
  if change < 0 { "−{-change}" } else if change > 0 { "+{change}" } else { "0" }
}

fn odds(one_in: F64) -> Text {
  if one_in > 1000.0 { "under 1 in 1,000" } else { "1 in {one_in.to_fixed(0)}" }
}

pub fn reason(reading: Reading) -> Text {
  match reading.concern {
    :silent | :quiet =>
      "None sold to the last {reading.silent_hours} plumbers, with {reading.recorded} on record. "
        + "The chance of that is {odds(reading.odds())}."
    :below_zero => "The record says {signed(reading.recorded)}, which no shelf can hold."
    :routine =>
      "Handled {reading.uncounted_moves.with_noun("time", "times")} since it was last counted."
  }
}

pub fn finding(count: Count) -> Text {
  if count.correction == 0 { return "Found {count.found()}, just as recorded." }
  found = if count.found() == 0 { "Bin empty" } else { "Found {count.found()}" }
  "{found}. Record corrected by {signed(count.correction)}."
}

pub fn coming(card: Card, now: Int) -> Text {
  has_next_morning = now + calendar.hours_a_day < calendar.season_end
  due = card.next_due() else {
    return if card.is_short() and has_next_morning {
      "It will be reordered next morning."
    } else {
      "Nothing is on order."
    }
  }

  "{card.on_order()} on order, {if card.awaited.size > 1 { "the first " } else { "" }}due {calendar.weekday(due)} {calendar.clock(due)}."
}

pub fn errands(score: Score) -> Text {
  "{score.counts.with_noun("count", "counts")}, {score.transfers.with_noun("transfer", "transfers")}"
}

pub table refusal(why: Refusal) -> Str {
  :season_over     => "The season is over"
  :counted_today   => "Counted today"
  :van_on_the_road => "Van on the road"
  :too_late        => "Too late to arrive"
  :none_left_today => "None left today"
}

expect money(123_405) == "£1,234.05" and money(-7) == "−£0.07" and fee(1500) == "£15"
expect finding(Count { hour: 0, recorded: 9, correction: 0 }) == "Found 9, just as recorded."
