// All the advice on the screen, against a plain model that's given nothing but cards and leads.
import test_tabs { BrowserTab, css }
import ../floor/peek
import ../office/card { Card }
import ../office/lead { Lead }
import ../season/fixtures { left_alone }
import ../season/routine { Routine }
import ../season/season { Errand, Season }
import ./steps { open_season }

with test_tabs

// These are in hundredths.
fn missed_sales(card: Card, now: Int) -> Int {
  ends = card.ledger.map(line => if line.movement == :sale { line.hour + 1 } else { line.hour })
  (now - (ends.max() else 0)) * card.fitting.percent_buying
}

fn verdict(card: Card, leads: [Lead], now: Int) -> Text {
  if leads.any(lead => lead.suspects.any(it => it.fitting == card.fitting)) { return "Suspected" }
  if card.recorded < 0 { return "Record below zero" }
  if card.recorded > 0 and missed_sales(card, now) >= 400 { return "Suspiciously silent" }
  if card.recorded > 0 and missed_sales(card, now) >= 250 { "Going quiet" } else { "No concern" }
}

fn is_flagged(card: Card, leads: [Lead], now: Int) -> Bool {
  verdict(card, leads, now) is "Suspected" | "Record below zero" | "Suspiciously silent"
}

fn is_offered(card: Card, now: Int) -> Bool {
  if card.awaited.any(it => it.source == :van) { return true }
  card.recorded * 10 < card.fitting.weekly_units and not card.awaited.any(it => it.due - now < 12)
}

// These are in sixths.
fn points(card: Card, leads: [Lead]) -> Int {
  leads.sum(
    lead => lead.suspects.filter(it => it.fitting == card.fitting).sum(_ => 6 / lead.suspects.size)
  )
}

// The ways in which a shelf could tempt the advice away from the record.
type Lure =
  | offered_with_more
  | offered_with_less
  | unoffered_but_bare
  | flagged_but_stocked
  | unflagged_but_bare
  | below_zero

fn is_lure(lure: Lure, card: Card, leads: [Lead], shelf: Int, now: Int) -> Bool {
  match lure {
    :offered_with_more => is_offered(card, now) and not card.awaits_van() and shelf > card.recorded
    :offered_with_less => is_offered(card, now) and not card.awaits_van() and shelf < card.recorded
    :unoffered_but_bare => not is_offered(card, now) and shelf == 0 and card.awaited.is_empty()
    :flagged_but_stocked => is_flagged(card, leads, now) and shelf >= card.recorded > 0
    :unflagged_but_bare => not is_flagged(card, leads, now) and shelf == 0 and card.recorded > 0
    :below_zero => card.recorded < 0
  }
}

// Plays seasons from this seed on, until some bin is such a lure. The deputy does his morning
// rounds in them, but doesn't follow up the leads that open during the day.
fn find_lure(lure: Lure, first_seed: Int) -> (Season, Card) {
  for seed in first_seed..first_seed + 100 {
    var season = Season.at_handover(seed)
    while not season.is_over() {
      for bin in season.branch.bins {
        if is_lure(lure, bin.card, advice.leads(season), peek.shelf(bin), season.now()) {
          return (season, bin.card)
        }
      }

      if season.now() % 12 == 0 { Routine.deputy.do_rounds(edit season) }
      season.advance()
    }
  }

  panic("no season has such a bin")
}

fn expect_advice(tab: BrowserTab, season: Season, opened: Card) {
  (cards, now) = (season.branch.bins.map(bin => bin.card), season.now())
  expect tab.texts(css(".flagged .name"))
    == cards.filter(it => is_flagged(it, advice.leads(season), now)).map(it => "{it.fitting.label}")
  expect tab.texts(css("#suggestions h3")) == season.suggestions.map(it => "{it.fitting.label}")
  expect tab.texts(css(".rounds li:has(.shortage) h3")).sorted()
    == cards.filter(it => is_offered(it, now)).map(it => "{it.fitting.label}").sorted()

  leads = advice.leads(season)
  expect tab.texts(css("#suspects h3"))
    == cards
      .filter(
        card => points(card, leads) > 0 and season.suggestions.all(it => it.fitting != card.fitting)
      )
      .sorted_by(it => (-points(it, leads), -missed_sales(it, now), Int(it.fitting)))
      .map(it => "{it.fitting.label}")

  tab.click(css("[data-bin={opened.fitting.name}]"))
  expect tab.texts(css("#verdict .badge")) == [verdict(opened, advice.leads(season), now)]
  expect tab.count(css("dialog .row button:disabled"))
    == Errand.all.count(it => season.refusal(it, opened.fitting) is not none)
  tab.click("Close")
}

test "the flags, offers and verdicts follow the records where a shelf disagrees, even on a peek" {
  set_time_limit(120s)
  (season, card) = find_lure(Lure.all[each(0..Lure.all.size)], each(0, 100, 200))
  tab = open_season(season)
  expect_advice(tab, season, card)
  tab.click("Peek at the real shelves")
  expect_advice(tab, season, card)
}

test "a record below zero is mended by the count that's charged for" {
  (season, card) = find_lure(:below_zero, 0)
  shelf = peek.shelf(season.branch.bin(card.fitting))
  tab = open_season(season)
  tab.click(css("[data-bin={card.fitting.name}]"))
  tab.click(css("dialog [aria-label^=Count]"))
  expect tab.texts(css("dialog dd"))[0] == "{shelf}"
  expect tab.texts(css("#ledger td"))[1..3] == ["Count", "+{shelf - card.recorded}"]
}

test "a neglected branch's many suspects are ranked as the model has them" {
  season = left_alone(479, seed: each(4, 41))
  expect_advice(open_season(season), season, season.branch.bin(:solder).card)
}
