import ../floor/stockroom { Stocktake }
import ../office/card { reorder_point }
import ./fixtures { with_flux, without_flux }

test "left alone, a secretly empty bin is never reordered, and every sale is lost" {
  var season = without_flux()
  season.run_until(1000)
  expect season.calls.count(call => call.verdict() == :lost) == 60
  expect season.branch.bin(:flux).card.ledger.size == 1
}

test "a count brings an order next morning, and its carton of 15 saves 15 whole sales" {
  var season = without_flux()
  season.order(:count, :flux)
  season.run_until(60)
  saved = season.calls.filter(call => call.verdict() == :saved)
  expect (saved.size, saved[0].hour, saved[0].here.pence) == (15, 36, 3090)
}

test "a count mends a record below zero, and the next review goes by what it found" {
  (real, correction, on_order) = each((4, 3, 15), (40, 39, 0))
  var season = with_flux(Stocktake { recorded: 1, real })
  season.run_until(4)
  expect season.branch.bin(:flux).card.recorded == -3
  season.order(:count, :flux)
  expect season.branch.bin(:flux).card.counts().map(it => (it.hour, it.correction))
    == [(4, correction)]
  season.run_until(12)
  expect season.branch.bin(:flux).card.on_order() == on_order
}

test "a transfer comes in two hours, and the shortage that it covers isn't ordered again" {
  var season = without_flux()
  season.run_until(11)
  season.order(:count, :flux)
  season.order(:transfer, :flux)
  season.run_until(14)
  expect season.calls[11..].map(call => call.verdict()) == [:lost, :lost, :saved]
  expect season.branch.bin(:flux).card.on_order() == 0
}

test "the day's list stands through a count and a delivery, and is renewed next morning" {
  var season = without_flux()
  season.run_until(36)
  morning_list = season.suggestions
  season.order(:count, morning_list[0].fitting)
  season.order(:transfer, morning_list[1].fitting)
  season.run_until(47)
  expect season.suggestions == morning_list
  expect morning_list.map(it => it.fitting) == [:isolator, :ptfe_tape, :elbow_15]
  season.advance()
  expect season.suggestions.map(it => it.fitting) == [:elbow_15, :basin_flexi, :p_trap]
}

test "a day has four counts and two transfers, and no bin gets the same one twice" {
  var season = without_flux()
  for fitting in Fitting.all[..4] { season.order(:count, fitting) }
  for fitting in Fitting.all[..2] { season.order(:transfer, fitting) }
  expect season.refusal(:count, :elbow_15) == :counted_today
  expect season.refusal(:transfer, :elbow_15) == :van_on_the_road
  season.run_until(11)
  expect Errand.all.all(errand => season.refusal(errand, :flux) == :none_left_today)
  season.run_until(12)
  expect Errand.all.all(errand => season.refusal(errand, :elbow_15) is none)
  season.run_until(60)
  expect season.refusal(:count, :flux) == :season_over
}

type Pause = Int where 0 <= it <= 40

test "whatever the manager does, the supplier is only asked to cover a new shortage" (
  seed: u16,
  steps: List<(Pause, Errand, Fitting)>,
) {
  var season = Season.at_handover(seed)
  for (pause, errand, fitting) in steps {
    season.run_until(season.now() + pause)
    if season.refusal(errand, fitting) is none { season.order(errand, fitting) }
  }

  for bin in season.branch.bins {
    (point, carton) = (reorder_point(bin.card.fitting), bin.card.fitting.carton)
    orders = bin.card.received + bin.card.awaited
    for order in orders.filter(it => it.source == :supplier) {
      coming = orders.filter(it => it.placed < order.placed < it.due).sum(it => it.cartons * carton)
      expect order.on_order == coming
      expect point <= order.recorded + coming + order.cartons * carton < point + carton
    }
  }
}

test "a van that would come after the season's last plumber isn't charged for" {
  var season = without_flux()
  season.run_until(57)
  season.order(:transfer, :flux)
  season.advance()
  expect season.order(:transfer, :solder) fails _
  season.run_until(60)
  expect season.calls[59].verdict() == :saved and season.decisions.size == 1
}
