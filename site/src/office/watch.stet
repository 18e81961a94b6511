// The stock watch reads the cards and the leads, and says which bins are worth counting.
//
// A plumber who finds a bin empty leaves nothing on the till, so the record stops moving and never
// falls to its reorder point. The card's only sign is a silence that's too long for that fitting.
import ../calendar
import ../catalogue { Fitting }
import ./card { Card, van_hours }
import ./lead { Lead, Suspicion, suspicion_of }

pub const most_suggestions = 3

// A silence is measured in the sales that would usually have come in it, in hundredths.
pub const quiet_from = 250
pub const suspicious_from = 400

// The most pressing comes first. Each has its words for a bin's sheet, the day's list and the wall.
pub table Concern | is_flagged: Bool | on_sheet: Str         | on_list: Str          | on_wall: Str? {
  suspected       | true             | "Suspected"           | "Suspected"           | "Suspected"
  silent          | true             | "Suspiciously silent" | "Suspiciously silent" | "Silent"
  below_zero      | true             | "Record below zero"   | "Record below zero"   | "Below zero"
  quiet           | false            | "Going quiet"         | "Going quiet"         | "Quiet"
  routine         | false            | "No concern"          | "Routine"             | none
}

pub data Reading {
  key fitting: Fitting,
  concern: Concern,
  // What the concern would be if no lead pointed to the bin.
  card_concern: Concern,
  recorded: Int,
  // One plumber comes each hour, so this is also how many have come and gone.
  silent_hours: Int,
  // Each sale or delivery since the last count was a chance for a slip.
  uncounted_moves: Int,
  suspicion: Suspicion?,
}

pub fn Reading.missed_sales(self) -> Int { @silent_hours * @fitting.percent_buying }

// A stocked bin would be this silent by chance once in this many times.
pub fn Reading.odds(self) -> F64 {
  (100.0 / F64(100 - @fitting.percent_buying)).pow(F64(@silent_hours))
}

// A delivery or a count ends a silence too, since what came before it says little about the shelf
// now. A sale takes up its hour, and the other entries are made as an hour begins.
fn silent_hours(card: Card, now: Int) -> Int {
  last = card.ledger.last() else return now
  now - last.hour - (if last.movement == :sale { 1 } else { 0 })
}

fn uncounted_moves(card: Card) -> Int {
  card.ledger.size - 1 - (card.ledger.find_last_where(entry => entry.movement == :count) else 0)
}

fn concern(recorded: Int, missed_sales: Int) -> Concern {
  if recorded < 0 { return :below_zero }

  // It's no secret that a bin is empty if its record says so.
  if recorded == 0 or missed_sales < quiet_from { return :routine }
  if missed_sales < suspicious_from { :quiet } else { :silent }
}

pub fn assess(card: Card, leads: [Lead], now: Int) -> Reading {
  spec is_suspect = any lead in leads { lead.points_to(card.fitting) }
  claim result.fitting == card.fitting
  claim (result.concern == :suspected) == is_suspect
  claim (result.concern == :silent)
    == (not is_suspect and card.recorded > 0 and result.missed_sales() >= suspicious_from)

  // An impossible record is always flagged, and a bin that's known to be empty only as a suspect.
  claim result.concern.is_flagged == (is_suspect or card.recorded < 0 or result.concern == :silent)

  // A bin isn't called silent just after a sale or a count, and no silence goes unnoticed for long.
  claim if card.ledger.last() is some(line) and line.hour >= now - calendar.hours_a_day {
    result.concern != :silent
  }

  claim if card.recorded > 0
      and every line in card.ledger { line.hour <= now - 3 * calendar.hours_a_day } {
    result.concern.is_flagged
  }

  hours = silent_hours(card, now)
  card_concern = concern(card.recorded, hours * card.fitting.percent_buying)
  suspicion = suspicion_of(card.fitting, leads)
  Reading {
    fitting: card.fitting,
    concern: if suspicion is none { card_concern } else { :suspected },
    card_concern,
    recorded: card.recorded,
    silent_hours: hours,
    uncounted_moves: uncounted_moves(card),
    suspicion,
  }
}

fn Reading.points(self) -> Int { @suspicion?.parts else 0 }

fn Reading.weight(self) -> Int {
  match @concern {
    :suspected | :silent | :quiet => @missed_sales()
    :below_zero | :routine => @uncounted_moves
  }
}

// Every bin, with the one that most needs a count first. Ties keep the order of the cards.
fn ranked(cards: [Card], leads: [Lead], now: Int) -> List<Reading> {
  claim is_permutation(result, cards.map(card => assess(card, leads, now)))

  claim has_suspects_first(result)

  // A flagged bin never loses its place to one that isn't.
  claim every i in 1..result.size {
    if result[i].concern.is_flagged { result[i - 1].concern.is_flagged }
  }

  cards
    .map(card => assess(card, leads, now))
    .sorted_by(it => (Int(it.concern), -it.points(), -it.weight()))
}

// Suspects come first, by their points and then by their missed sales.
pub spec fn has_suspects_first(readings: [Reading]) -> Bool {
  every i, below in readings {
    below.concern != :suspected or every j in 0..i {
      above = readings[j]
      above.concern == :suspected
        and above.points() >= below.points()
        and (above.points() > below.points() or above.missed_sales() >= below.missed_sales())
    }
  }
}

pub fn suspects(cards: [Card], leads: [Lead], now: Int) -> List<Reading> {
  claim has_suspects_first(result)

  ranked(cards, leads, now).filter(it => it.concern == :suspected)
}

pub fn suggest(cards: [Card], leads: [Lead], now: Int) -> List<Reading> {
  claim result == ranked(cards, leads, now)[..min(cards.size, most_suggestions)]

  // A flagged bin is only left off a list that's full of flagged bins.
  claim result.count(it => it.concern.is_flagged) == min(
    most_suggestions,
    cards.map(card => assess(card, leads, now)).count(it => it.concern.is_flagged),
  )

  var readings = ranked(cards, leads, now)
  readings.truncate(most_suggestions)
  readings
}

// A transfer is worth its fee if the record shows less than half a day's sales, and nothing is due
// for a day or more.
pub fn needs_transfer(card: Card, now: Int) -> Bool {
  // A bin that's known to be empty isn't left with nothing coming, and no van races a delivery.
  claim if card.recorded <= 0 and card.awaited.is_empty() { result }
  claim if result {
    every shipment in card.awaited { shipment.due > now + van_hours }
  }

  is_nearly_out = card.recorded * 2 * calendar.days_a_week < card.fitting.weekly_units
  is_nearly_out and card.awaited.all(shipment => shipment.due >= now + calendar.hours_a_day)
}
