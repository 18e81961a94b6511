import ../catalogue { Fitting }
import ./visit { Need, Visit }

// A plumber with this list.
pub fn wanting(lines: [(Fitting, Need)]) -> Visit {
  Visit { plumber: "Ann", job: "Test", list: Map.of(lines, line => line) }
}
