import ../floor/peek
import ../floor/plumbers { wanting }
import ../floor/stockroom { Stocktake }
import ../floor/visit { Need }
import ./fixtures { Pause, left_alone, with_flux, with_lockshields, without_flux }

test "left alone, a secretly empty bin is never reordered, and every sale is lost" {
  var season = without_flux()
  season.run_until(1000)
  expect season.calls.count(call => call.fate() == :lost) == 60
  expect season.branch.bin(:flux).card.ledger.size == 1
}

test "a count brings an order next morning, and its carton of 15 saves 15 whole sales" {
  var season = without_flux()
  season.run_errand(:count, :flux)
  season.run_until(60)
  saved = season.calls.filter(call => call.fate() == :saved)
  expect (saved.size, saved[0].hour, saved[0].here.pence) == (15, 36, 3090)
}

test "a count mends a record below zero, and the next review goes by what it found" {
  (real, correction, on_order) = each((4, 3, 15), (40, 39, 0))
  var season = with_flux(Stocktake { recorded: 1, real })
  season.run_until(4)
  expect season.branch.bin(:flux).card.recorded == -3
  season.run_errand(:count, :flux)
  expect season.branch.bin(:flux).card.counts().map(it => (it.hour, it.correction))
    == [(4, correction)]
  season.run_until(12)
  expect season.branch.bin(:flux).card.on_order() == on_order
}

test "a transfer comes in two hours, and the shortage that it covers isn't ordered again" {
  var season = without_flux()
  season.run_until(11)
  season.run_errand(:count, :flux)
  season.run_errand(:transfer, :flux)
  season.run_until(14)
  expect season.calls[11..].map(call => call.fate()) == [:lost, :lost, :saved]
  expect season.branch.bin(:flux).card.on_order() == 0
}

test "the day's list stands through a count and a delivery, and is renewed next morning" {
  var season = without_flux()
  season.run_until(36)
  morning_list = season.suggestions
  season.run_errand(:count, morning_list[0].fitting)
  season.run_errand(:transfer, morning_list[1].fitting)
  season.run_until(47)
  expect season.suggestions == morning_list
  expect morning_list.map(it => it.fitting) == [:solder, :flux, :isolator]
  season.advance()
  expect season.suggestions.map(it => it.fitting) == [:flux, :isolator, :ptfe_tape]
}

test "a day has four counts and two transfers, and no bin gets the same one twice" {
  var season = without_flux()
  for fitting in Fitting.all[..4] { season.run_errand(:count, fitting) }
  for fitting in Fitting.all[..2] { season.run_errand(:transfer, fitting) }
  expect season.refusal(:count, :elbow_15) == :counted_today
  expect season.refusal(:transfer, :elbow_15) == :van_on_the_road
  season.run_until(11)
  expect [Errand.count, :transfer].all(errand => season.refusal(errand, :flux) == :none_left_today)
  season.run_until(12)
  expect [Errand.count, :transfer].all(errand => season.refusal(errand, :elbow_15) is none)
  season.run_until(60)
  expect season.refusal(:count, :flux) == :season_over
}

test "a day has two orders, apart from its counts and transfers" {
  opening = Stockroom(_ => Stocktake { recorded: 500, real: 0 })
  var season = Season(Script { seed: 0, opening, visits: without_flux().script.visits })
  for fitting in Fitting.all[..3] { season.run_errand(:count, fitting) }
  for fitting in Fitting.all[..2] { season.run_errand(:order, fitting) }
  expect Errand.all.map(errand => season.left_today(errand)) == [1, 2, 0]
  season.run_until(11)
  expect season.refusal(:order, :tee_15) == :none_left_today
  expect season.refusal(:order, :flux) == :enough_on_record
  season.run_until(12)
  for fitting in [Fitting.flux, :solder, :fill_valve] { season.run_errand(:count, fitting) }
  for fitting in [Fitting.flux, :solder] { season.run_errand(:order, fitting) }

  // Fill valves take four days, and this season has five.
  expect season.refusal(:order, :fill_valve) == :too_late
}

test "a shortage that an order or a van covers isn't ordered again, by her or next morning" {
  var season = without_flux()
  season.run_until(11)
  season.run_errand(:count, :flux)
  season.run_errand(each(Errand.order, :transfer), :flux)
  expect season.run_errand(:order, :flux) fails Refusal.already_on_order
  season.advance()
  expect season.run_errand(:order, :flux) fails Refusal.already_on_order
  expect season.branch.bin(:flux).card.on_order() == 15 and season.decisions.size == 2
}

test "an order is for just the part of a shortage that isn't on order yet" {
  var season = with_flux(Stocktake { recorded: 1, real: 40 })
  has_ordered = each(false, true)
  if has_ordered { season.run_errand(:order, :flux) }

  // The record falls to −5, which is 16 short of the reorder point. A carton holds 15.
  season.run_until(6)
  season.run_errand(:order, :flux)
  cartons: List<Int> = if has_ordered { [1, 1] } else { [2] }
  expect season.branch.bin(:flux).card.awaited.map(it => Int(it.cartons)) == cartons
}

test "whatever the manager does, the supplier is only asked to cover a new shortage" (
  seed: u16,
  steps: List<(Pause, Errand, Fitting)>,
) {
  var season = Season.at_handover(seed)
  for (pause, errand, fitting) in steps {
    season.run_until(season.now() + pause)
    if season.refusal(errand, fitting) is none { season.run_errand(errand, fitting) }
  }

  for bin in season.branch.bins {
    (point, carton) = (reorder_point(bin.card.fitting), bin.card.fitting.carton)
    shipments = bin.card.received + bin.card.awaited

    // Her own orders may follow others in the same hour, so the next test checks each as it's
    // placed.
    for order in shipments.filter(it => not it.is_errand) {
      coming =
        shipments.filter(it => it.placed < order.placed < it.due).sum(it => it.cartons * carton)
      expect order.on_order == coming
      expect point <= order.recorded + coming + order.cartons * carton < point + carton
    }
  }
}

type ShortPause = Int where 0 <= it <= 8

test "whatever came before, an order is refused or placed as the rules say" (
  seed: u16,
  steps: List<(ShortPause, u8, List<Errand>)>,
) {
  var season = left_alone(each(120, 420), seed: seed)
  for (pause, choice, errands) in steps {
    season.run_until(min(season.now() + pause, 479))

    // This falls on one of the lowest shelves, where a count is likely to uncover a shortage.
    lowest =
      Fitting.all.sorted_by(it => 100 * peek.shelf(season.branch.bin(it)) / reorder_point(it))
    fitting = lowest[Int(choice) % 6]
    for errand in errands {
      if errand == :order { expect_order(season, fitting) }
      if season.refusal(errand, fitting) is none { season.run_errand(errand, fitting) }
    }
  }
}

fn expect_order(season: Season, fitting: Fitting) {
  (card, now, point) = (season.branch.bin(fitting).card, season.now(), reorder_point(fitting))
  due = now + fitting.lead_days * 12
  var cartons = 0
  while card.recorded + (card.awaited.sum(it => it.cartons) + cartons) * fitting.carton < point {
    cartons += 1
  }

  today = season.decisions.count(it => it.errand == :order and it.hour / 12 == now / 12)
  reasons: List<(Bool, Refusal)> = [
    (card.recorded >= point, :enough_on_record),
    (due > 479, :too_late),
    (today == 2, :none_left_today),
    (cartons == 0, :already_on_order),
  ]
  reason = reasons.first_where(it => it.0).map(it => it.1)
  expect season.refusal(:order, fitting) == reason
  if reason is not none { return }

  var later = copy season
  later.run_errand(:order, fitting)
  placed = later.branch.bin(fitting).card.awaited[card.awaited.size..]
  expect placed.map(it => (it.source == :supplier, Int(it.cartons), it.placed, it.due))
    == [(true, cartons, now, due)]
}

test "a van that would come after the season's last plumber isn't charged for" {
  var season = without_flux()
  season.run_until(57)
  season.run_errand(:transfer, :flux)
  season.advance()
  expect season.run_errand(:transfer, :solder) fails _
  season.run_until(60)
  expect season.calls[59].fate() == :saved and season.decisions.size == 1
}

fn suspects_of(followed: Lead) -> List<Fitting> { followed.suspects.map(it => it.fitting) }

test "a walk-out that the records explain opens no lead, whatever is on order" {
  var season =
    with_lockshields(Stocktake { recorded: 3, real: 3 }, [wanting([(:lockshield, Need(4))])])
  season.run_errand(:transfer, :lockshield)

  // The van is booked in just after the second plumber has left.
  season.run_until(2)
  expect season.calls.all(call => not call.here.is_sold)
  expect season.branch.bin(:lockshield).card.recorded == 33 and season.leads == []
}

test "with just enough on record a lead opens, and suspects the essentials alone" {
  var season = with_lockshields(Stocktake { recorded: 4, real: 3 }, [])
  season.advance()
  expect season.leads.map(suspects_of) == [[:lockshield, :radiator_valve]]
}

test "a sale clears a suspect unless a van came after the walk-out, even in the sale's own hour" {
  (flux, valve) = (wanting([(:flux, Need(1))]), wanting([(:radiator_valve, Need(1))]))
  both = wanting([(:lockshield, Need(4)), (:radiator_valve, Need(1))])
  is_second_lead = each(false, true)
  later: List<Visit> = if is_second_lead { [flux, both, valve] } else { [flux, valve] }
  var season = with_lockshields(Stocktake { recorded: 4, real: 3 }, later)
  season.run_errand(:transfer, :radiator_valve)
  season.run_until(4)
  expect suspects_of(season.leads[0]) == [:lockshield, :radiator_valve]

  // This plumber came in the van's hour, but after it.
  if is_second_lead { expect suspects_of(season.leads[1]) == [:lockshield] }
}

test "the first season is handed over with nine open leads and two cold ones" {
  leads = Season.at_handover(4).leads
  expect leads.map(it => it.state())
    == List.filled(2, lead.State.cold) + List.filled(9, lead.State.open)
  expect leads[..2].all(it => calendar.date(it.hour) == "Fri wk 1")

  found = leads.map(it => (calendar.date_and_time(it.hour), it.plumber, suspects_of(it)))
  expect found.has(("Mon wk 2, 13:00", "Lorna", [:solder]))
  expect found.has(("Wed wk 2, 16:00", "Kwame", [:appliance_valve, :tee_15]))
}

// A plain model, which works a lead out afterwards by reading back through the ledgers.
data Story { hour: Int, suspects: List<Fitting> = [], solved_by: (Int, Fitting)? = none }

fn story_of(season: Season, hour: Int) -> Story? {
  var suspects = List<Fitting>(), solutions = List<(Int, Fitting)>()
  for fitting, need in season.visit(hour).list {
    if not need.is_essential { continue }
    ledger = season.branch.bin(fitting).card.ledger
    recorded = ledger.filter(it => it.hour <= hour).sum(it => it.change)
    if recorded < need.quantity { return none }

    var is_restocked = false, is_suspect = true
    for line in ledger.filter(it => hour < it.hour < hour + 60) {
      if line.movement is :delivery | :transfer { is_restocked = true }
      if line.movement == :sale and -line.change >= need.quantity and not is_restocked {
        is_suspect = false
      }

      if line.movement == :count {
        if is_suspect and recorded + line.change < need.quantity {
          solutions.push((line.hour, fitting))
        }

        is_suspect = false
      }
    }

    if is_suspect and season.now() < hour + 60 { suspects.push(fitting) }
  }

  first =
    season.decisions.first_where(it => it.errand == :count and solutions.has((it.hour, it.fitting)))
  if first is some(count) {
    return Story { hour, solved_by: (count.hour, count.fitting) }
  }

  Story { hour, suspects }
}

fn expect_stories(season: Season) {
  told = season.leads.map(it => Story {
    hour: it.hour,
    suspects: suspects_of(it),
    solved_by: it.solved_by.map(count => (count.hour, count.fitting)),
  })

  expect told
    == season.calls.filter(it => not it.here.is_sold).filter_map(it => story_of(season, it.hour))
}

test "whatever the manager does, the leads match the model, and no sale clears a bin that was short" (
  seed: u16,
  steps: List<(Pause, Errand, u8)>,
) {
  var season = Season.at_handover(seed)
  for (pause, errand, choice) in steps {
    season.run_until(season.now() + pause)

    // A small choice falls on a suspect.
    bins = season.leads.flat_map(suspects_of) + Fitting.all
    fitting = bins[Int(choice) % bins.size]
    if season.refusal(errand, fitting) is none { season.run_errand(errand, fitting) }
    expect_stories(season)

    for recent in season.leads.filter(it => it.solved_by is none and season.now() < it.hour + 60) {
      for short in peek.missing(season.calls[recent.hour].here) {
        is_counted = season.branch.bin(short).card.counts().any(it => it.hour > recent.hour)
        expect recent.points_to(short) or is_counted
      }
    }
  }
}
