import ../floor/stockroom { Stocktake }
import ./fixtures { with_flux }

// Flux sells 2.2 a day, so a record of one is under half a day's sales.
test "a transfer is offered by the record, whether the shelf is bare or full" {
  real = each(0, 1, 2, 500)
  expect running_out(with_flux(Stocktake { recorded: 1, real })) == [:flux]
  expect running_out(with_flux(Stocktake { recorded: 2, real })) == []
}

test "an offer stays while its van is on the road, though no second van is advised" {
  var season = with_flux(Stocktake { recorded: 0, real: 0 })
  expect to_transfer(season) == [:flux]
  season.order(:transfer, :flux)
  expect running_out(season) == [:flux] and to_transfer(season) == []
  season.run_until(2)
  expect running_out(season) == []
}
