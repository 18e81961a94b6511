// If a plumber walks away though the records show enough of everything, a record is wrong. A lead
// follows that up, from the plumber's list and the cards alone.
import ../calendar
import ../catalogue { Fitting }
import ./card { Card }

// A line of the plumber's list, with what its card said at the walk-out. `deliveries` is how many
// had been booked in by then, including transfers.
pub data Essential { fitting: Fitting, quantity: Int, recorded: Int, deliveries: Int }

pub fn Essential.new(card: Card, quantity: Int) -> Essential {
  Essential {
    fitting: card.fitting,
    quantity,
    recorded: card.recorded,
    deliveries: card.received.size,
  }
}

// A line on the till, with how many deliveries its bin had had by then.
pub data Sale { fitting: Fitting, quantity: Int, deliveries: Int }

// Returns none unless the card's latest line is a sale at this hour.
pub fn just_sold(card: Card, hour: Int) -> Sale? {
  line = try card.ledger.last()
  if line.movement != :sale or line.hour != hour { return none }
  Sale { fitting: card.fitting, quantity: -line.change, deliveries: card.received.size }
}

// Only a delivery adds to a shelf, so without one, whatever is sold was there at the walk-out.
fn Sale.clears(self, suspect: Essential) -> Bool {
  @fitting == suspect.fitting
    and @quantity >= suspect.quantity
    and @deliveries == suspect.deliveries
}

// What a count did to one bin's record.
pub data Correction { hour: Int, fitting: Fitting, change: Int }

fn Correction.convicts(self, suspect: Essential) -> Bool {
  @fitting == suspect.fitting and suspect.recorded + @change < suspect.quantity
}

pub type Lead {
  pub readonly hour: Int,
  pub readonly plumber: Text,
  pub readonly essentials: List<Essential>,
  pub readonly suspects: List<Essential>,
  pub readonly solved_by: Correction? = none,
}

pub type State = open | solved(Correction) | cold

pub fn Lead.state(self) -> State {
  if @solved_by is some(count) { return :solved(count) }
  if @suspects.is_empty() { :cold } else { :open }
}

pub fn Lead.wanted(self, fitting: Fitting) -> Bool { @essentials.any(it => it.fitting == fitting) }
pub fn Lead.points_to(self, fitting: Fitting) -> Bool { @suspects.any(it => it.fitting == fitting) }

// Returns none if the records already explain the walk-out.
pub fn open(hour: Int, plumber: Str, essentials: [Essential]) -> Lead? {
  if essentials.any(it => it.recorded < it.quantity) { return none }
  Lead { hour, plumber, essentials, suspects: essentials }
}

// Takes in an hour's sales, after which the clock shows `now`.
pub fn Lead.pass_hour(edit self, sales: [Sale], now: Int) {
  if now >= @hour + calendar.hours_a_week {
    @suspects.clear()
  } else {
    @suspects.retain(suspect => not sales.any(sale => sale.clears(suspect)))
  }
}

pub fn Lead.hear_count(edit self, count: Correction) {
  if @suspects.any(suspect => count.convicts(suspect)) {
    @suspects.clear()
    @solved_by = count
  } else {
    @suspects.retain(suspect => suspect.fitting != count.fitting)
  }
}

// Suspicion is measured in parts of a point. Any number of suspects divides this exactly, so that
// three thirds tie with two halves.
pub const whole_point = 5_354_228_880

// `latest` is the plumber of the last walk-out that points to the bin.
pub data Suspicion { parts: Int, walk_outs: Int, latest: Text }

// Returns none if no lead suspects this bin. The leads are oldest first.
pub fn suspicion_of(fitting: Fitting, leads: [Lead]) -> Suspicion? {
  pointing = leads.filter(it => it.points_to(fitting))
  latest = try pointing.last()
  Suspicion {
    parts: pointing.sum(it => whole_point / it.suspects.size),
    walk_outs: pointing.size,
    latest: latest.plumber,
  }
}
