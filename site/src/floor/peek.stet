// All that the office isn't told. Outside this folder it can only be read through here, and
// package.stet lists who may do that.
import ../catalogue { Fitting }
import ./bin { Bin, Level, Slip }
import ./visit { Outcome }

pub fn shelf(bin: Bin) -> Int { bin.shelf }
pub fn slips(bin: Bin) -> [Slip] { bin.slips }
pub fn is_secretly_empty(bin: Bin) -> Bool { bin.is_secretly_empty() }
pub fn real_history(bin: Bin) -> List<Level> { bin.real_history() }
pub fn missing(outcome: Outcome) -> [Fitting] { outcome.missing }
