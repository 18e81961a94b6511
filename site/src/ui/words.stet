// How figures and findings are put to the manager.
import ../calendar
import ../catalogue { Fitting }
import ../floor/visit { Visit }
import ../office/card { Card, Count }
import ../office/lead { Suspicion, whole_point }
import ../office/watch { Reading }
import ../season/score { Score }
import ../season/season { Decision, Refusal }

pub fn money(pence: Int) -> Text {
  sign = if pence < 0 { "−" } else { "" }
  "{sign}£{(pence.abs() / 100).with_commas()}.{(pence.abs() % 100).zero_pad(2)}"
}

pub fn fee(pence: Int) -> Text { money(pence).replace(".00", "") }

pub fn signed(change: Int) -> Text {
  if change < 0 { "−{-change}" } else if change > 0 { "+{change}" } else { "0" }
}

pub fn plumber_and_job(visit: Visit) -> Text { "{visit.plumber} · {visit.job}" }
pub fn units(quantity: Int, fitting: Fitting) -> Text { "{quantity} × {fitting.label}" }

fn odds(one_in: F64) -> Text {
  if one_in > 1000.0 { "under 1 in 1,000" } else { "1 in {one_in.to_fixed(0)}" }
}

const sixths: List<Text> = ["", "⅙", "⅓", "½", "⅔", "⅚"]

// No job has more than three essentials, so a share is normally a number of sixths.
pub fn points(parts: Int) -> Text {
  (whole, rest) = (parts / whole_point, parts % whole_point)
  figure = if rest * 6 % whole_point == 0 {
    (if whole > 0 { "{whole}" } else { "" }) + sixths[rest * 6 / whole_point]
  } else {
    (F64(parts) / F64(whole_point)).to_fixed(2)
  }

  "{figure} {if parts > whole_point { "points" } else { "point" }}"
}

pub fn walk_outs(suspicion: Suspicion) -> Text {
  which = if suspicion.walk_outs == 1 {
    "1 walk-out,"
  } else {
    "{suspicion.walk_outs} walk-outs, the latest"
  }

  "{points(suspicion.parts)}, from {which} {suspicion.latest}'s."
}

// A suspect's card is only mentioned if that's a concern too.
pub fn reason(reading: Reading) -> Text {
  suspicion = reading.suspicion else return card_reason(reading)
  if reading.card_concern == :routine { return walk_outs(suspicion) }
  "{walk_outs(suspicion)} {card_reason(reading)}"
}

fn card_reason(reading: Reading) -> Text {
  match reading.card_concern {
    :silent | :quiet =>
      "None sold to the last {reading.silent_hours} plumbers, with {reading.recorded} on record. "
        + "The chance of that is {odds(reading.odds())}."
    :below_zero => "The record says {signed(reading.recorded)}, which no shelf can hold."
    else =>
      "Handled {reading.uncounted_moves.with_noun("time", "times")} since it was last counted."
  }
}

pub fn finding(count: Count) -> Text {
  if count.correction == 0 { return "Found {count.found()}, just as recorded." }
  found = if count.found() == 0 { "Bin empty" } else { "Found {count.found()}" }
  "{found}. Record corrected by {signed(count.correction)}."
}

pub fn coming(card: Card, now: Int) -> Text {
  has_next_morning = now + calendar.hours_a_day < calendar.season_end
  due = card.next_due() else {
    return if card.is_short() and has_next_morning {
      "It will be reordered next morning."
    } else {
      "Nothing is on order."
    }
  }

  "{card.on_order()} on order, {if card.awaited.size > 1 { "the first " } else { "" }}due {calendar.weekday(due)} {calendar.clock(due)}."
}

pub fn errands(score: Score) -> Text {
  "{score.counts.with_noun("count", "counts")}, {score.transfers.with_noun("transfer", "transfers")}"
    + if score.own_orders > 0 { ", {score.own_orders.with_noun("order", "orders")}" } else { "" }
}

pub fn cancelled(decision: Decision) -> Text {
  "The {decision.errand.name} of {decision.fitting.label} on {calendar.date_and_time(decision.hour)} "
    + "was cancelled, because another window acted at the same moment. It cost nothing."
}

pub table refusal(why: Refusal) -> Str {
  :season_over      => "The season is over"
  :counted_today    => "Counted today"
  :van_on_the_road  => "Van on the road"
  :enough_on_record => "Enough on record"
  :too_late         => "Too late to arrive"
  :none_left_today  => "None left today"
  :already_on_order => "Already on order"
}

expect money(123_405) == "£1,234.05" and money(-7) == "−£0.07" and fee(1500) == "£15"
expect finding(Count { hour: 0, recorded: 9, correction: 0 }) == "Found 9, just as recorded."

expect [4, 6, 9, 12, 18, 34, 48].map(twelfths => points(whole_point * twelfths / 12))
  == ["⅓ point", "½ point", "0.75 point", "1 point", "1½ points", "2⅚ points", "4 points"]
