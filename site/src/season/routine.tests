import ./fixtures { without_flux }

test "the deputy counts nothing until a bin is flagged" {
  var season = without_flux()
  Routine.deputy.do_rounds(edit season)
  expect season.decisions == []
}

test "the deputy sends for a bin that's known to be empty, and only once" {
  var season = without_flux()
  season.order(:count, :flux)
  Routine.deputy.do_rounds(edit season)
  Routine.deputy.do_rounds(edit season)
  expect season.done_today(:transfer) == [:flux]
}

test "the rota works along the shelves" {
  var season = without_flux()
  season.run_until(12)
  Routine.rota.do_rounds(edit season)
  expect season.done_today(:count) == [:tee_15, :tee_22]
}

test "over ten seasons, following the flags saves more sales than a rota, with fewer counts" {
  flags = List.filled_by(10, seed => Routine.deputy.score(seed))
  rota = List.filled_by(10, seed => Routine.rota.score(seed))
  expect flags.sum(it => it.saved) > rota.sum(it => it.saved)
  expect flags.sum(it => it.counts) < rota.sum(it => it.counts)
  expect flags.all(it => it.profit() > 0)
}
