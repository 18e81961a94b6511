import ../floor/stockroom { Stocktake }
import ../office/lead { whole_point }
import ./fixtures { after_the_first_counts, with_flux, with_lockshields }

// Flux sells 2.2 a day, so a record of one is under half a day's sales.
test "a transfer is offered by the record, whether the shelf is bare or full" {
  real = each(0, 1, 2, 500)
  expect running_out(with_flux(Stocktake { recorded: 1, real })) == [:flux]
  expect running_out(with_flux(Stocktake { recorded: 2, real })) == []
}

test "an offer stays while its van is on the road, though no second van is advised" {
  var season = with_flux(Stocktake { recorded: 0, real: 0 })
  expect to_transfer(season) == [:flux]
  season.run_errand(:transfer, :flux)
  expect running_out(season) == [:flux] and to_transfer(season) == []
  season.run_until(2)
  expect running_out(season) == []
}

// Each suspect, with its points in halves.
fn halves(season: Season) -> List<(Fitting, Int)> {
  suspects(season).map(it => (it.fitting, (it.suspicion?.parts else 0) * 2 / whole_point))
}

fn listed(season: Season) -> List<Fitting> { season.suggestions.map(it => it.fitting) }

fn open_leads(season: Season) -> List<Text> {
  season.leads.filter(it => it.state() == :open).map(it => it.plumber)
}

fn solved_leads(season: Season) -> Int { season.leads.count(it => it.state() is :solved(_)) }

test "two suspects have half a point each, and a tie goes by shelf order" {
  var season = with_lockshields(Stocktake { recorded: 4, real: 3 }, [])
  season.advance()
  expect halves(season) == [(:radiator_valve, 1), (:lockshield, 1)]
}

test "each count moves the points, and the morning's list stands" {
  var season = Season.at_handover(4)
  expect halves(season) == [
    (:solder, 8), (:isolator, 3), (:bend_32, 3), (:coupler_15, 2), (:tee_15, 1),
    (:appliance_valve, 1),
  ]
  expect listed(season) == [:solder, :isolator, :bend_32]

  season.run_errand(:count, :bend_32)
  expect open_leads(season).size == 9 and halves(season)[1] == (:isolator, 6)
  season.run_errand(:count, :solder)
  expect solved_leads(season) == 5
  expect halves(season) == [(:isolator, 6), (:tee_15, 1), (:appliance_valve, 1)]
  season.run_errand(:count, :isolator)
  expect solved_leads(season) == 8 and open_leads(season) == ["Kwame"]
  expect listed(season) == [:solder, :isolator, :bend_32]
}

test "Kwame's lead goes cold a week to the hour after he left" {
  var season = after_the_first_counts(153)
  expect calendar.date_and_time(season.now()) == "Wed wk 3, 15:00"
    and open_leads(season) == ["Kwame"]
  season.advance()
  expect open_leads(season) == [] and solved_leads(season) == 8 and suspects(season) == []
}

test "Friday's last walk-out makes Monday's list, and is solved by a bin that isn't empty" {
  var season = after_the_first_counts(240)
  expect season.leads[11..].map(it => "{it.plumber}, {calendar.date_and_time(it.hour)}")
    == ["Owen, Fri wk 4, 17:00"]
  expect listed(season) == [:tee_22, :elbow_22, :gate_valve]
  season.run_errand(:count, :elbow_22)
  expect season.branch.bin(:elbow_22).card.counts().map(it => (it.recorded, it.found()))
    == [(26, 5)]
  expect solved_leads(season) == 9 and suspects(season) == []
}
