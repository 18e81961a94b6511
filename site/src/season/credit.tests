import ../catalogue { Fitting }
import ../floor/stockroom { Stocktake }
import ./diary { Diary }
import ./fixtures { with_flux, without_flux }
import ./routine { Routine }
import ./season { Errand }

test "the van has the credit from when it arrives until the supplier could have, and then the count" {
  var season = without_flux()
  season.run_errand(:count, :flux)
  season.run_errand(:transfer, :flux)
  season.run_until(60)
  card = season.branch.bin(:flux).card
  expect remedy(card, 1) is none
  expect [2, 35, 36].filter_map(hour => remedy(card, hour)?.errand)
    == [:transfer, :transfer, :count]
}

test "a count has no credit if it came later, or was of a bin that the twin had stock in" {
  var season = without_flux()
  season.run_errand(:count, :solder)
  season.run_until(5)
  season.run_errand(:count, :flux)
  expect decision_behind(season, season.calls[4]) is none
}

test "a count has the credit for the order that it led to, even in the same hour" {
  var season = without_flux()
  season.run_errand(:count, :flux)
  placed = each(0, 5)
  season.run_until(placed)
  season.run_errand(:order, :flux)
  season.run_until(60)
  saved = season.calls.filter(it => it.fate() == :saved)
  count = Decision { hour: 0, errand: :count, fitting: :flux }
  expect saved[0].hour == placed + 24 and saved.all(it => decision_behind(season, it) == count)
  expect remedy(season.branch.bin(:flux).card, placed + 23) is none
}

test "a count has no credit for an order that came first in its hour, whoever placed it" {
  var season = with_flux(Stocktake { recorded: 5, real: 0 })
  if each(true, false) { season.run_errand(:order, :flux) } else { season.run_until(12) }
  due = season.now() + 24
  season.run_errand(:count, :flux)
  season.run_until(60)
  expect season.calls[due].here.is_sold
  expect remedy(season.branch.bin(:flux).card, due) is none
}

// The couplers were counted at hour 408, so the supplier could bring none for that before 444.
test "a count has no credit for a sale that was made before its order came" {
  errands: List<(Int, Errand, Fitting)> = [
    (120, :count, :coupler_15), (120, :count, :appliance_valve), (120, :count, :coupler_22),
    (120, :transfer, :appliance_valve), (156, :count, :fill_valve), (156, :transfer, :fill_valve),
    (216, :count, :coupler_15), (216, :transfer, :flux), (228, :count, :gate_valve),
    (252, :count, :elbow_15), (252, :count, :cement), (252, :transfer, :elbow_15),
    (252, :transfer, :cement), (264, :transfer, :gate_valve), (276, :count, :tee_15),
    (288, :count, :cement), (360, :count, :coupler_15), (372, :count, :solder),
    (372, :count, :flux), (408, :count, :coupler_22), (420, :count, :appliance_valve),
    (432, :transfer, :coupler_22),
  ]
  decisions = errands.map(((hour, errand, fitting)) => Decision { hour, errand, fitting })
  season = Diary { seed: 7, now: 480, decisions }.replay() else panic("it was dropped")
  expect season.calls[426].fate() == :saved
  expect decision_behind(season, season.calls[426])?.hour != 408
}

test "whatever has the credit was really decided, and had brought stock in by the time of the sale" {
  set_time_limit(120s)
  season = each(Routine.rota, :deputy).play(each(0..10))
  for call in season.calls.filter(it => it.fate() == :saved) {
    decision = decision_behind(season, call) else continue
    expect season.decisions.has(decision)
    brought = season.branch.bin(decision.fitting).card.received.filter(it => match decision.errand {
      :count => it.source == :supplier and it.placed > decision.hour
      :transfer => it.source == :van and it.placed == decision.hour
      :order => false
    })

    expect brought.any(it => it.due <= call.hour)
  }
}

test "her order has the credit from when it's booked in, and the morning's order never has" {
  var season = with_flux(Stocktake { recorded: 5, real: 0 })
  is_hers = each(true, false)
  if is_hers { season.run_errand(:order, :flux) }
  season.run_until(60)
  card = season.branch.bin(:flux).card
  order: Decision? = if is_hers {
    Decision { hour: 0, errand: :order, fitting: :flux }
  } else {
    none
  }

  expect latest_own_order(card, 23) is none and not card.received.is_empty()
  expect [24, 59].all(hour => latest_own_order(card, hour) == order)
}
