import ../floor/script { Script }
import ../floor/stockroom { Stockroom, Stocktake }
import ../floor/visit { Need, Visit }
import ./season { Season }
import ../catalogue { Fitting }

// The flux's record says 500, and its shelf is bare.
pub fn without_flux() -> Season { with_flux(Stocktake { recorded: 500, real: 0 }) }

// For five days, every plumber needs a reel of solder at £21.50 and a tin of flux at £9.40. Every
// other bin has 500, as recorded.
pub fn with_flux(flux: Stocktake) -> Season {
  list = Map.of([Fitting.solder, :flux], fitting => (fitting, Need(1)))
  Season(Script {
    seed: 0,
    opening: Stockroom(fitting => if fitting == :flux {
      flux
    } else {
      Stocktake { recorded: 500, real: 500 }
    }),
    visits: List.filled(60, Visit { plumber: "Ann", job: "Test", list }),
  })
}
