import ../floor/script { Script }
import ../floor/stockroom { Stockroom, Stocktake }
import ../floor/visit { Need, Visit }
import ./season { Season }
import ../catalogue { Fitting }

// For five days, every plumber needs a reel of solder at £21.50 and a tin of flux at £9.40. The
// flux's record says 500, and its shelf is bare.
pub fn without_flux() -> Season {
  list = Map.of([Fitting.solder, :flux], fitting => (fitting, Need { quantity: 1 }))
  Season(Script {
    seed: 0,
    opening: Stockroom(fitting => Stocktake {
      recorded: 500,
      real: if fitting == :flux { 0 } else { 500 },
    }),
    visits: List.filled(60, Visit { plumber: "Ann", job: "Test", list }),
  })
}
