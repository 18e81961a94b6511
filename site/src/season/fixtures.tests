import ../catalogue { Fitting }
import ../floor/plumbers { wanting }
import ../floor/script { Script }
import ../floor/stockroom { Stockroom, Stocktake }
import ../floor/visit { Need, Visit }
import ./season { Season }

// How many hours pass between two errands, in a generated season.
pub type Pause = Int where 0 <= it <= 40

// The flux's record says 500, and its shelf is bare.
pub fn without_flux() -> Season { with_flux(Stocktake { recorded: 500, real: 0 }) }

// For five days, every plumber needs a reel of solder at £21.50 and a tin of flux at £9.40. Every
// other bin has 500, as recorded.
pub fn with_flux(flux: Stocktake) -> Season {
  Season(Script {
    seed: 0,
    opening: Stockroom(fitting => if fitting == :flux {
      flux
    } else {
      Stocktake { recorded: 500, real: 500 }
    }),
    visits: List.filled(60, wanting([(:solder, Need(1)), (:flux, Need(1))])),
  })
}

// The first plumber needs 4 lockshields and a TRV, and would like some tape, of which there's none.
// The `later` ones follow, and then for a week they only buy flux. Every other bin has 20.
pub fn with_lockshields(lockshields: Stocktake, later: [Visit]) -> Season {
  tape = Need(1, is_essential: false)
  first = wanting([(:lockshield, Need(4)), (:radiator_valve, Need(1)), (:ptfe_tape, tape)])
  opening = Stockroom(fitting => match fitting {
    :lockshield => lockshields
    :ptfe_tape => Stocktake { recorded: 0, real: 0 }
    else => Stocktake { recorded: 20, real: 20 }
  })

  Season(Script {
    seed: 0,
    opening,
    visits: [first] + later + List.filled(70, wanting([(:flux, Need(1))])),
  })
}

// A season at this hour, if the manager has only let time pass. Seed 4 is the page's first season.
pub fn left_alone(hour: Int, seed: Int = 4) -> Season {
  var season = Season.at_handover(seed)
  season.run_until(hour)
  season
}

// The first season at this hour, if the manager counts her first list, sends for its two empty
// bins, and then only lets time pass.
pub fn after_the_first_counts(hour: Int) -> Season {
  var season = Season.at_handover(4)
  for fitting in [Fitting.bend_32, :solder, :isolator] { season.run_errand(:count, fitting) }
  for fitting in [Fitting.solder, :isolator] { season.run_errand(:transfer, fitting) }
  season.run_until(hour)
  season
}
