import ./fixtures { without_flux }

test "profit is the margin on the extra takings, less the errands" {
  var season = without_flux()
  season.order(:count, :flux)
  season.order(:transfer, :flux)
  season.run_until(12)

  // Two plumbers leave before the van comes, and the other ten spend £30.90 each.
  score = Score(season, 0)
  expect (score.saved, score.saved_pence, score.walked, score.twin_walked) == (10, 30900, 2, 12)
  expect (score.margin(), score.spent(), score.profit()) == (12360, 1900, 10460)
  expect Score(season, 5).saved == 7
}

test "a manager who does nothing gets just what the twin does" {
  var season = Season.at_handover(each(1..4))
  season.run_until(1000)
  expect season.branch == season.twin
  score = Score(season, 0)
  expect (score.saved, score.knock_on, score.profit()) == (0, 0, 0)
}
