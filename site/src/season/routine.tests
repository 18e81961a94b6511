import ../floor/script { Script }
import ../floor/stockroom { Stockroom, Stocktake }
import ./fixtures { without_flux }

test "the deputy counts nothing until a bin is flagged" {
  var season = without_flux()
  Routine.deputy.do_rounds(edit season)
  expect season.decisions == []
}

test "the deputy sends for a bin that's known to be empty, and only once" {
  var season = without_flux()
  season.order(:count, :flux)
  Routine.deputy.do_rounds(edit season)
  Routine.deputy.do_rounds(edit season)
  expect season.done_today(:transfer) == [:flux]
}

test "when more bins need a van than the day allows, the shelves don't choose among them" {
  bare = each(Fitting.elbow_15, :elbow_22, :cement)
  opening = Stockroom(it => Stocktake { recorded: 0, real: if it == bare { 0 } else { 50 } })
  var season = Season(Script { seed: 0, opening, visits: without_flux().script.visits })
  Routine.deputy.do_rounds(edit season)
  expect season.done_today(:transfer) == [:elbow_15, :elbow_22]
}

test "the rota works along the shelves" {
  var season = without_flux()
  season.run_until(12)
  Routine.rota.do_rounds(edit season)
  expect season.done_today(:count) == [:tee_15, :tee_22]
}

test "over ten seasons, following the flags saves more sales than a rota, with fewer counts" {
  flags = List.filled_by(10, seed => Routine.deputy.score(seed))
  rota = List.filled_by(10, seed => Routine.rota.score(seed))
  expect flags.sum(it => it.saved) > rota.sum(it => it.saved)
  expect flags.sum(it => it.counts) < rota.sum(it => it.counts)
  expect flags.all(it => it.profit() > 0)
}
