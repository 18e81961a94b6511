import ../floor/plumbers { wanting }
import ../floor/script { Script }
import ../floor/stockroom { Stockroom, Stocktake }
import ../floor/visit { Need }
import ./fixtures { with_lockshields, without_flux }

test "the deputy counts nothing until a bin is flagged" {
  var season = without_flux()
  Routine.deputy.do_rounds(edit season)
  expect season.decisions == []
}

test "the deputy sends for a bin that's known to be empty, and only once" {
  var season = without_flux()
  season.run_errand(:count, :flux)
  Routine.deputy.do_rounds(edit season)
  Routine.deputy.do_rounds(edit season)
  expect season.done_today(:transfer) == [:flux]
}

test "when more bins need a van than the day allows, the shelves don't choose among them" {
  bare = each(Fitting.elbow_15, :elbow_22, :cement)
  opening = Stockroom(it => Stocktake { recorded: 0, real: if it == bare { 0 } else { 50 } })
  var season = Season(Script { seed: 0, opening, visits: without_flux().script.visits })
  Routine.deputy.do_rounds(edit season)
  expect season.done_today(:transfer) == [:elbow_15, :elbow_22]
}

test "the rota works along the shelves" {
  var season = without_flux()
  season.run_until(12)
  Routine.rota.do_rounds(edit season)
  expect season.done_today(:count) == [:tee_15, :tee_22]
}

test "over ten seasons, following the flags saves more sales than a rota, with fewer counts" {
  flags = List.filled_by(10, seed => Routine.deputy.score(seed))
  rota = List.filled_by(10, seed => Routine.rota.score(seed))
  expect flags.sum(it => it.saved) > rota.sum(it => it.saved)
  expect flags.sum(it => it.counts) < rota.sum(it => it.counts)
  expect flags.all(it => it.profit() > 0)
}

fn errands_at(season: Season, hour: Int) -> Text {
  season.decisions
    .filter(it => it.hour == hour)
    .map(it => "{it.errand.name} {it.fitting.name}")
    .join(", ")
}

test "the deputy ranks again after each count, and follows a lead up before the next plumber" {
  season = Routine.deputy.play(4)
  expect errands_at(season, 120)
    == "count solder, count isolator, count tee_15, count appliance_valve, transfer isolator, transfer solder"
  expect calendar.date_and_time(246) == "Mon wk 5, 12:00"
  expect errands_at(season, 246) == "count fill_valve, transfer fill_valve"

  (deputy, rota) = (Routine.deputy.score(4), Routine.rota.score(4))
  expect (deputy.counts, deputy.transfers, deputy.saved, deputy.walked) == (19, 9, 134, 11)
  expect (deputy.profit(), rota.saved, rota.profit()) == (283_244, 109, 221_392)
}

test "the deputy passes over a suspect that was counted today, and the rota ignores a lead" {
  var season = with_lockshields(Stocktake { recorded: 4, real: 0 }, [])
  season.run_errand(:count, :radiator_valve)
  season.advance()
  Routine.rota.begin_hour(edit season)
  expect errands_at(season, 1) == "" and advice.suspects(season)[0].fitting == :radiator_valve
  Routine.deputy.begin_hour(edit season)
  expect errands_at(season, 1) == "count lockshield, transfer lockshield, transfer ptfe_tape"
}

test "a lead doesn't send the deputy down the list, and switching him on does" {
  var season = without_flux()
  season.run_until(37)
  Routine.deputy.begin_hour(edit season)
  expect season.done_today(:count) == [:solder, :flux]
  Routine.deputy.do_rounds(edit season)
  expect season.done_today(:count) == [:solder, :flux, :isolator]
}

test "a listed bin that's no longer suspected is only counted if it's also silent" {
  opening = Stockroom(it => Stocktake { recorded: 500, real: if it == :tee_15 { 0 } else { 500 } })
  visits = List.filled(60, wanting([(:tee_15, Need(1)), (:flux, Need(1))]))
  (hour, is_silent) = each((12, false), (36, true))
  var season = Season(Script { seed: 0, opening, visits })
  season.run_until(hour)
  expect season.suggestions[1].fitting == :flux
  Routine.deputy.begin_hour(edit season)
  expect season.done_today(:count).has(:flux) == is_silent
}
