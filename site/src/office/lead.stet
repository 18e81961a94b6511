// If a plumber walks away though the records show enough of everything, a record is wrong. A lead
// follows that up, from the plumber's list and the cards alone.
import ../calendar
import ../catalogue { Fitting }
import ./card { Card }

// A line of the plumber's list, with what its card said at the walk-out. `deliveries` is how many
// had been booked in by then, including transfers.
pub data Essential { fitting: Fitting, quantity: Int, recorded: Int, deliveries: Int }

pub fn Essential.new(card: Card, quantity: Int) -> Essential {
  Essential {
    fitting: card.fitting,
    quantity,
    recorded: card.recorded,
    deliveries: card.received.size,
  }
}

// How many of a fitting one plumber bought, if any, and how many deliveries its bin had had by
// then.
pub data Sale { fitting: Fitting, quantity: Int, deliveries: Int }

// What the till has taken off a card since its record said `earlier`.
pub fn Sale.new(card: Card, earlier: Int) -> Sale {
  Sale { fitting: card.fitting, quantity: earlier - card.recorded, deliveries: card.received.size }
}

// Only a delivery adds to a shelf, so without one, whatever is sold was there at the walk-out.
pub fn Sale.clears(self, suspect: Essential) -> Bool {
  @fitting == suspect.fitting
    and @quantity >= suspect.quantity
    and @deliveries == suspect.deliveries
}

pub spec fn is_cleared_by(suspect: Essential, sales: [Sale]) -> Bool {
  any sale in sales { sale.clears(suspect) }
}

// What a count did to one bin's record.
pub data Correction { hour: Int, fitting: Fitting, change: Int }

fn Correction.convicts(self, suspect: Essential) -> Bool {
  @fitting == suspect.fitting and suspect.recorded + @change < suspect.quantity
}

pub type Lead {
  pub readonly hour: Int,
  pub readonly plumber: Text,
  pub readonly essentials: List<Essential>,
  pub readonly suspects: List<Essential>,
  pub readonly solved_by: Correction? = none,
}
  // Only an essential is ever suspected, and a solved lead suspects nothing.
  claim every suspect in @suspects { @essentials.has(suspect) }
  claim @solved_by is none or @suspects.is_empty()

pub type State = open | solved(Correction) | cold

pub fn Lead.state(self) -> State {
  if @solved_by is some(count) { return :solved(count) }
  if @suspects.is_empty() { :cold } else { :open }
}

pub fn Lead.wanted(self, fitting: Fitting) -> Bool { @essentials.any(it => it.fitting == fitting) }
pub fn Lead.points_to(self, fitting: Fitting) -> Bool { @suspects.any(it => it.fitting == fitting) }

// Returns none if the records already explain the walk-out.
pub fn open(hour: Int, plumber: Str, essentials: [Essential]) -> Lead? {
  if essentials.any(it => it.recorded < it.quantity) { return none }
  Lead { hour, plumber, essentials, suspects: essentials }
}

// Whether this is the same lead with no new suspect, so that a closed one hasn't reopened.
pub spec fn Lead.narrows(self, before: Lead) -> Bool {
  @hour == before.hour
    and @plumber == before.plumber
    and @essentials == before.essentials
    and every suspect in @suspects { before.suspects.has(suspect) }
}

// Whether the lead has lost just the suspects that a sale cleared, or all of them after a week.
pub spec fn Lead.has_passed_hour(self, before: Lead, sales: [Sale], now: Int) -> Bool {
  @narrows(before) and @solved_by == before.solved_by and every suspect in before.suspects {
    @suspects.has(suspect)
      == (now < @hour + calendar.hours_a_week and not is_cleared_by(suspect, sales))
  }
}

// Takes in an hour's sales, after which the clock shows `now`.
pub fn Lead.pass_hour(edit self, sales: [Sale], now: Int) {
  claim @has_passed_hour(old self, sales, now)

  if now >= @hour + calendar.hours_a_week {
    @suspects.clear()
  } else {
    @suspects.retain(suspect => not sales.any(sale => sale.clears(suspect)))
  }
}

// A count solves a lead if it shows that a suspect had too little, and otherwise drops that bin.
pub spec fn Lead.has_heard(self, before: Lead, count: Correction) -> Bool {
  was_short = any suspect in before.suspects {
    suspect.fitting == count.fitting and suspect.recorded + count.change < suspect.quantity
  }

  @narrows(before)
    and if was_short {
      @solved_by == count
    } else {
      @solved_by == before.solved_by
        and @suspects == before.suspects.filter(suspect => suspect.fitting != count.fitting)
    }
}

pub fn Lead.hear_count(edit self, count: Correction) {
  claim @has_heard(old self, count)

  if @suspects.any(suspect => count.convicts(suspect)) {
    @suspects.clear()
    @solved_by = count
  } else {
    @suspects.retain(suspect => suspect.fitting != count.fitting)
  }
}

// Suspicion is measured in parts of a point. Any number of suspects divides this exactly, so that
// three thirds tie with two halves.
pub const whole_point = 5_354_228_880
claim every suspects in 1..=Fitting.all.size { whole_point % suspects == 0 }

// `latest` is the plumber of the last walk-out that points to the bin.
pub data Suspicion { parts: Int, walk_outs: Int, latest: Text }

// Returns none if no lead suspects this bin. The leads are oldest first.
pub fn suspicion_of(fitting: Fitting, leads: [Lead]) -> Suspicion? {
  pointing = leads.filter(it => it.points_to(fitting))
  latest = try pointing.last()
  Suspicion {
    parts: pointing.sum(it => whole_point / it.suspects.size),
    walk_outs: pointing.size,
    latest: latest.plumber,
  }
}
