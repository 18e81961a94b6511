import ../floor/plumbers { wanting }
import ../floor/script { Script }
import ../floor/visit { Need }
import ./fixtures { left_alone, without_flux }

test "profit is the margin on the extra takings, less the errands" {
  var season = without_flux()
  season.run_errand(:count, :flux)
  season.run_errand(:transfer, :flux)
  season.run_until(12)

  // Two plumbers leave before the van comes, and the other ten spend £30.90 each.
  score = Score(season, 0)
  expect (score.saved, score.saved_pence, score.walked, score.twin_walked) == (10, 30900, 2, 12)
  expect (score.margin(), score.spent(), score.profit()) == (12360, 1900, 10460)
  expect Score(season, 5).saved == 7
}

test "a manager who does nothing gets just what the twin does" {
  season = left_alone(1000, seed: each(1..4))
  expect season.branch == season.twin
  score = Score(season, 0)
  expect (score.saved, score.knock_on, score.profit()) == (0, 0, 0)
}

test "a saved sale that leaves too little for a later one is charged with that loss" {
  fixture = without_flux()
  solder_only = wanting([(:solder, Need(500))])
  var season = Season(Script {
    seed: 0,
    opening: fixture.branch,
    visits: fixture.script.visits[..3] + [solder_only],
  })

  season.run_errand(:transfer, :flux)
  season.run_until(4)
  score = Score(season, 0)
  expect (score.saved, score.knock_on, score.knock_on_pence) == (1, 1, 500 * 2150)
  expect (score.extra_takings, score.extras_pence()) == (3090 - 500 * 2150, 0)
}
