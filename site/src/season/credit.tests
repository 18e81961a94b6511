import ./fixtures { without_flux }

test "the van has the credit from when it arrives until the supplier could have, and then the count" {
  var season = without_flux()
  season.order(:count, :flux)
  season.order(:transfer, :flux)
  season.run_until(60)
  card = season.branch.bin(:flux).card
  expect [1, 2, 35, 36].filter_map(hour => remedy(card, hour)?.errand)
    == [:count, :transfer, :transfer, :count]
}

test "a count has no credit if it came later, or was of a bin that the twin had stock in" {
  var season = without_flux()
  season.order(:count, :solder)
  season.run_until(5)
  season.order(:count, :flux)
  expect decision_behind(season, season.calls[4]) is none
}
