import ../floor/script { Script }
import ../floor/stockroom { Stockroom, Stocktake }
import ../floor/visit { Need, Quantity, Visit }
import ./season { Season }
import ../catalogue { Fitting }

// The flux's record says 500, and its shelf is bare.
pub fn without_flux() -> Season { with_flux(Stocktake { recorded: 500, real: 0 }) }

// For five days, every plumber needs a reel of solder at £21.50 and a tin of flux at £9.40. Every
// other bin has 500, as recorded.
pub fn with_flux(flux: Stocktake) -> Season {
  list = Map.of([Fitting.solder, :flux], fitting => (fitting, Need(1)))
  Season(Script {
    seed: 0,
    opening: Stockroom(fitting => if fitting == :flux {
      flux
    } else {
      Stocktake { recorded: 500, real: 500 }
    }),
    visits: List.filled(60, Visit { plumber: "Ann", job: "Test", list }),
  })
}

// A plumber who must have all of these.
pub fn wanting(lines: [(Fitting, Quantity)]) -> Visit {
  Visit { plumber: "Ann", job: "Test", list: Map.of(lines, line => (line.0, Need(line.1))) }
}

// The first plumber needs 4 lockshields and a TRV, and would like some tape, of which there's none.
// The `later` ones follow, and then for a week they only buy flux. Every other bin has 20.
pub fn with_lockshields(lockshields: Stocktake, later: [Visit]) -> Season {
  var first = wanting([(:lockshield, 4), (:radiator_valve, 1)])
  first.list[:ptfe_tape] = Need(1, is_essential: false)
  opening = Stockroom(fitting => match fitting {
    :lockshield => lockshields
    :ptfe_tape => Stocktake { recorded: 0, real: 0 }
    else => Stocktake { recorded: 20, real: 20 }
  })

  Season(Script {
    seed: 0,
    opening,
    visits: [first] + later + List.filled(70, wanting([(:flux, 1)])),
  })
}

// The first season at this hour, if the manager has only let time pass.
pub fn left_alone(hour: Int) -> Season {
  var season = Season.at_handover(4)
  season.run_until(hour)
  season
}

// The first season at this hour, if the manager counts her first list, sends for its two empty
// bins, and then only lets time pass.
pub fn after_the_first_counts(hour: Int) -> Season {
  var season = Season.at_handover(4)
  for fitting in [Fitting.bend_32, :solder, :isolator] { season.order(:count, fitting) }
  for fitting in [Fitting.solder, :isolator] { season.order(:transfer, fitting) }
  season.run_until(hour)
  season
}
