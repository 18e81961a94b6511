// All the advice that's given beside the day's list. The page and the routines take theirs from
// here, where it's proved to ignore the shelves.
import ../calendar
import ../catalogue { Fitting }
import ../office/lead { Lead }
import ../office/watch { Reading }
import ./season { Season }

pub fn leads(season: Season) -> [Lead] { season.leads }

// The lead that the latest plumber opened, if any.
pub fn new_lead(season: Season) -> read Lead? {
  latest = try season.leads.last()
  if latest.hour == season.now() - 1 { latest } else { none }
}

spec fn is_suspect(season: Season, fitting: Fitting) -> Bool {
  any followed in season.leads { followed.points_to(fitting) }
}

// What the watch makes of this bin now, for its flag on the wall and the verdict on its sheet.
pub fn reading(season: Season, fitting: Fitting) -> Reading {
  spec card = season.branch.bin(fitting).card
  spec is_stalled = card.recorded > 0
    and every line in card.ledger { line.hour <= season.now() - 3 * calendar.hours_a_day }
  claim result.fitting == fitting
  claim (result.concern == :suspected) == is_suspect(season, fitting)
  claim if card.recorded < 0 or is_stalled { result.concern.is_flagged }

  watch.assess(season.branch.bin(fitting).card, season.leads, season.now())
}

// Every bin that's suspected now, with the highest-ranked first.
pub fn suspects(season: Season) -> List<Reading> {
  claim every fitting in Fitting.all {
    result.has(reading(season, fitting)) == is_suspect(season, fitting)
  }

  claim watch.has_suspects_first(result)

  watch.suspects(season.branch.bins.map(bin => bin.card), season.leads, season.now())
}

pub fn is_listed(season: Season, fitting: Fitting) -> Bool {
  season.suggestions.any(it => it.fitting == fitting)
}

pub fn unlisted_suspects(season: Season) -> List<Reading> {
  // Every suspect is offered once: on the list, or else here.
  claim every fitting in Fitting.all {
    result.has(reading(season, fitting))
      == (is_suspect(season, fitting) and not is_listed(season, fitting))
  }

  suspects(season).filter(it => not is_listed(season, it.fitting))
}

// Whether a bin on the list was a suspect this morning or since, and isn't now.
fn is_let_off(season: Season, listed: Reading) -> Bool {
  now = season.now()
  was_suspected = listed.concern == :suspected
    or season.leads.any(it => calendar.is_today(it.hour, now) and it.wanted(listed.fitting))
  was_suspected and reading(season, listed.fitting).concern != :suspected
}

// What a listed bin's row says of why it's there.
pub type Grounds =
  | reason(Reading)
  // It's no longer suspected, though it may still be silent or below zero.
  | let_off(still_flagged: Reading?)
  // A count has dealt with the morning's reason, and there's no new one.
  | counted

spec fn Grounds.reason_given(self) -> Reading? {
  match self {
    :reason(given) => given
    :let_off(still_flagged) => still_flagged
    :counted => none
  }
}

// The list stands all day, but a bin's row follows its count, its sales and any suspicion.
pub data Row { grounds: Grounds, is_counted: Bool, has_sold_today: Bool }

pub fn row(season: Season, listed: Reading) -> Row {
  spec latest = reading(season, listed.fitting)
  spec given = result.grounds.reason_given()
  spec has_count = any decision in season.decisions {
    decision.errand == :count
      and decision.fitting == listed.fitting
      and calendar.day_of(decision.hour) == calendar.day_of(season.now())
  }

  // Once a bin is counted, its row warns just when the wall does, and never of what's out of date.
  claim if has_count {
    if latest.concern.is_flagged { given == latest } else { given is none }
  }

  // Nothing but a count, or the end of a suspicion, takes a row's reason away.
  claim if not has_count and not is_let_off(season, listed) {
    given == if is_suspect(season, listed.fitting) { latest } else { listed }
  }

  is_counted = season.done_today(:count).has(listed.fitting)
  (ledger, now) = (season.branch.bin(listed.fitting).card.ledger, season.now())
  Row {
    grounds: grounds(season, listed, is_counted),
    is_counted,
    has_sold_today: ledger.any(it => it.movement == :sale and calendar.is_today(it.hour, now)),
  }
}

fn grounds(season: Season, listed: Reading, is_counted: Bool) -> Grounds {
  current = reading(season, listed.fitting)
  is_flagged = current.concern.is_flagged
  if is_let_off(season, listed) {
    return :let_off(if is_flagged { current } else { none })
  }

  if is_counted {
    return if is_flagged { :reason(current) } else { :counted }
  }

  :reason(if current.concern == :suspected { current } else { listed })
}

fn may_count(season: Season, suspect: Reading) -> Bool {
  season.refusal(:count, suspect.fitting) is none
}

// The highest-ranked suspect that may still be counted today.
pub fn next_suspect(season: Season) -> Fitting? {
  suspects(season).first_where(it => may_count(season, it))?.fitting
}

fn is_still_flagged(season: Season, listed: Reading) -> Bool {
  listed.concern.is_flagged and reading(season, listed.fitting).concern.is_flagged
}

// The flagged bins on the day's list that are still flagged.
pub fn to_count(season: Season) -> List<Fitting> {
  claim every listed in season.suggestions {
    if listed.concern.is_flagged and reading(season, listed.fitting).concern.is_flagged {
      result.has(listed.fitting)
    }
  }

  season.suggestions.filter(it => is_still_flagged(season, it)).map(it => it.fitting)
}

spec fn has_run_out(season: Season, fitting: Fitting) -> Bool {
  card = season.branch.bin(fitting).card
  card.recorded <= 0 and card.awaited.is_empty()
}

fn needs_transfer(season: Season, fitting: Fitting) -> Bool {
  watch.needs_transfer(season.branch.bin(fitting).card, season.now())
}

pub fn to_transfer(season: Season) -> List<Fitting> {
  claim every fitting in Fitting.all {
    if has_run_out(season, fitting) { result.has(fitting) }
  }

  Fitting.all.filter(it => needs_transfer(season, it))
}

// The offer stays while its van is on the road, so that no other slides under the pointer.
pub fn offers_transfer(season: Season, fitting: Fitting) -> Bool {
  claim if has_run_out(season, fitting) { result }

  season.branch.bin(fitting).card.awaits_van() or needs_transfer(season, fitting)
}

// This leaves out a suggested bin, which has its offer in its own row.
fn is_running_out(season: Season, fitting: Fitting) -> Bool {
  offers_transfer(season, fitting) and not is_listed(season, fitting)
}

pub fn running_out(season: Season) -> List<Fitting> {
  claim every fitting in Fitting.all {
    if has_run_out(season, fitting) {
      result.has(fitting) or any listed in season.suggestions { listed.fitting == fitting }
    }
  }

  Fitting.all.filter(it => is_running_out(season, it))
}

// Whether two seasons look alike from the office. Their shelves, slips, twins and luck may differ.
pub spec fn look_alike(one: Season, other: Season) -> Bool {
  one.branch.has_same_cards(other.branch)
    and one.now() == other.now()
    and one.leads == other.leads
    and one.suggestions == other.suggestions
}

pub proof fn advice_ignores_the_shelves(one: Season, other: Season, fitting: Fitting) {
  require look_alike(one, other)
  claim reading(one, fitting) == reading(other, fitting)
  claim new_lead(one) == new_lead(other)
  claim suspects(one) == suspects(other)
  claim unlisted_suspects(one) == unlisted_suspects(other)
  claim every listed in one.suggestions { is_let_off(one, listed) == is_let_off(other, listed) }
  claim if one.decisions == other.decisions {
    every listed in one.suggestions { row(one, listed) == row(other, listed) }
  }

  claim if one.decisions == other.decisions and one.is_over() == other.is_over() {
    next_suspect(one) == next_suspect(other)
  }

  claim to_count(one) == to_count(other)
  claim to_transfer(one) == to_transfer(other)
  claim offers_transfer(one, fitting) == offers_transfer(other, fitting)
  claim running_out(one) == running_out(other)

  filter_same(
    suspects(one),
    it => not is_listed(one, it.fitting),
    it => not is_listed(other, it.fitting),
  )
  filter_same(one.suggestions, it => is_still_flagged(one, it), it => is_still_flagged(other, it))
  filter_same(Fitting.all, it => needs_transfer(one, it), it => needs_transfer(other, it))
  filter_same(Fitting.all, it => is_running_out(one, it), it => is_running_out(other, it))
}

// The "Order now" button gives no shelf away, in what it offers or in why it's disabled.
pub proof fn orders_ignore_the_shelves(one: Season, other: Season, fitting: Fitting) {
  require look_alike(one, other) and one.decisions == other.decisions
  require one.script.visits.size == other.script.visits.size
  claim one.refusal(:order, fitting) == other.refusal(:order, fitting)
  claim one.branch.bin(fitting).card.cartons_short()
    == other.branch.bin(fitting).card.cartons_short()
}
