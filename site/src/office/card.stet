// A stock card is everything that the office knows about one fitting. It never sees the shelf.
import ../calendar
import ../catalogue { Fitting }

// The reorder point covers the supplier's lead time, and this many days more.
const safety_days = 3
pub const van_hours = 2

pub table Movement | label: Str {
  opening          | "Opening stock"
  sale             | "Sale"
  delivery         | "Delivery"
  transfer         | "Transfer"
  count            | "Count"
}

pub data Entry { hour: Int, movement: Movement, change: Int }

// `recorded` is what the card said before the count.
pub data Count { hour: Int, recorded: Int, correction: Int }

pub fn Count.found(self) -> Int { @recorded + @correction }

pub table Source | label: Str        | movement: Movement {
  supplier       | "Supplier"        | :delivery
  van            | "Urgent transfer" | :transfer
}

pub type Cartons = Int where it >= 1

// Stock that's been sent for: an order from the supplier, or a van from another branch. Both count
// as stock on order. `recorded` and `on_order` are what the card said just before it was sent for.
pub data Shipment {
  source: Source,
  // This is true for a van and for the manager's own order. It's false for the orders that the
  // office places by itself each morning, which are free.
  is_errand: Bool,
  cartons: Cartons,
  placed: Int,
  due: Int,
  recorded: Int,
  on_order: Int,
}

pub type Card {
  pub readonly fitting: Fitting,
  // This goes below zero if the till sells stock that the office didn't know it had.
  pub readonly recorded: Int,
  pub readonly ledger: List<Entry>,
  pub readonly awaited: List<Shipment> = [],
  pub readonly received: List<Shipment> = [],
}
  // The record never changes without a line in the ledger.
  claim @recorded == @ledger.sum(entry => entry.change)
  // A bin never has two vans on the road.
  claim @awaited.count(it => it.source == :van) <= 1

pub fn Card.new(fitting: Fitting, recorded: Int) -> Card {
  Card { fitting, recorded, ledger: [Entry { hour: 0, movement: :opening, change: recorded }] }
}

pub fn reorder_point(fitting: Fitting) -> Int {
  // A record of zero is always a shortage, and at the usual rate of sale the stock outlasts the
  // wait.
  claim result > 0
    and result * calendar.days_a_week > fitting.weekly_units * (fitting.lead_days + 1)

  (fitting.weekly_units * (fitting.lead_days + safety_days)).ceil_div(calendar.days_a_week)
}

pub fn supplier_hours(fitting: Fitting) -> Int { fitting.lead_days * calendar.hours_a_day }

spec fn units_in(shipments: [Shipment], fitting: Fitting) -> Int {
  shipments.sum(it => it.cartons) * fitting.carton
}

// How far the record and these shipments fall short of the reorder point.
pub spec fn Card.shortage(self, shipments: [Shipment]) -> Int {
  reorder_point(@fitting) - @recorded - units_in(shipments, @fitting)
}

pub fn Card.on_order(self) -> Int {
  claim result == units_in(@awaited, @fitting)
  claim result % @fitting.carton == 0
  claim (result == 0) == @awaited.is_empty()

  @awaited.sum(it => it.cartons) * @fitting.carton
}

// The stock that the office can count on: what's recorded, and what's on its way.
pub fn Card.position(self) -> Int { @recorded + @on_order() }

pub fn Card.is_short(self) -> Bool { @position() < reorder_point(@fitting) }
pub fn Card.awaits_van(self) -> Bool { @awaited.any(it => it.source == :van) }
pub fn Card.next_due(self) -> Int? { @awaited.map(it => it.due).min() }

// How many cartons an order would be for, if the bin is short.
pub fn Card.cartons_short(self) -> Int {
  (reorder_point(@fitting) - @position()).ceil_div(@fitting.carton)
}

pub spec fn Card.counts_made(self) -> Int { @ledger.count(entry => entry.movement == :count) }

pub spec fn Card.vans_sent(self) -> Int {
  @received.count(it => it.source == :van) + @awaited.count(it => it.source == :van)
}

pub spec fn Card.own_orders_placed(self) -> Int {
  @received.count(it => it.source == :supplier and it.is_errand)
    + @awaited.count(it => it.source == :supplier and it.is_errand)
}

pub spec fn Card.has_same_errands(self, before: Card) -> Bool {
  @counts_made() == before.counts_made()
    and @vans_sent() == before.vans_sent()
    and @own_orders_placed() == before.own_orders_placed()
}

fn Card.post(edit self, hour: Int, movement: Movement, change: Int) {
  @ledger.push(Entry { hour, movement, change })
  @recorded += change
}

fn Card.place(edit self, source: Source, cartons: Cartons, placed: Int, due: Int, is_errand: Bool) {
  // Every shipment is placed here, so no code can order what's already on its way.
  proved require if source == :supplier { @shortage(@awaited) > 0 } else { not @awaits_van() }

  shipment = Shipment {
    source,
    is_errand,
    cartons,
    placed,
    due,
    recorded: @recorded,
    on_order: @on_order(),
  }

  @awaited.push(shipment)
}

// Whether a sale of this many at this hour is all that has changed. A sale of none leaves no line.
pub spec fn Card.has_sold(self, before: Card, hour: Int, quantity: Int) -> Bool {
  if quantity == 0 { return identical(self, before) }
  line = @ledger.last() else return false
  @ledger == before.ledger + [line]
    and line.hour == hour
    and line.movement == :sale
    and line.change == -quantity
    and @has_same_shipments(before)
}

pub spec fn Card.has_same_shipments(self, before: Card) -> Bool {
  @awaited == before.awaited and @received == before.received
}

pub fn Card.sell(edit self, hour: Int, quantity: Int) { @post(hour, :sale, -quantity) }

// Corrects the record to what a count found, and returns the correction.
pub fn Card.count(edit self, hour: Int, found: Int) -> Int {
  claim @recorded == found and result == found - old @recorded
  claim @ledger == old @ledger + [Entry { hour, movement: :count, change: result }]
  claim @awaited == old @awaited

  correction = found - @recorded
  @post(hour, :count, correction)
  correction
}

// Every count in the ledger, oldest first.
pub fn Card.counts(self) -> List<Count> {
  claim result.map(it => (it.hour, it.correction))
    == @ledger.filter(it => it.movement == :count).map(it => (it.hour, it.change))

  // Each gives the record as it stood just before its line.
  claim every i, line in @ledger {
    if line.movement == :count {
      result[@ledger[..i].count(it => it.movement == :count)].recorded
        == @ledger[..i].sum(it => it.change)
    }
  }

  var counts = List<Count>(), balance = 0
  for done, entry in @ledger {
    invariant balance == @ledger[..done].sum(it => it.change)

    if entry.movement == :count {
      counts.push(Count { hour: entry.hour, recorded: balance, correction: entry.change })
    }

    balance += entry.change
  }

  counts
}

// Whether a shipment's line in the order book says truly when and why it was placed.
spec fn Card.is_noted_on(self, shipment: Shipment, earlier: [Shipment], hour: Int) -> Bool {
  shipment.placed == hour
    and shipment.recorded == @recorded
    and shipment.on_order == units_in(earlier, @fitting)
}

// Whether a review at this hour added just what it should to the `earlier` shipments. That's
// nothing unless there was a shortage, and then one order to the supplier, of the fewest cartons
// that cover it. Every caller up to the season claims this, so that none can add another order.
pub spec fn Card.is_reviewed(self, earlier: [Shipment], hour: Int, is_errand: Bool) -> Bool {
  shortage = @shortage(earlier)
  if shortage <= 0 { return @awaited == earlier }
  order = @awaited.last() else return false
  @awaited == earlier + [order]
    and order.source == :supplier
    and order.is_errand == is_errand
    and shortage <= order.cartons * @fitting.carton < shortage + @fitting.carton
    and @is_noted_on(order, earlier, hour)
    and order.due == hour + @fitting.lead_days * calendar.hours_a_day
}

// A review leaves no shortage, and does nothing without one, so none can be ordered twice.
pub fn Card.reorder(edit self, hour: Int, is_errand: Bool = false) {
  // This is the rule.
  claim @is_reviewed(old @awaited, hour, is_errand: is_errand)

  // The rule speaks only of what's awaited, and nothing else changes.
  claim @ledger == old @ledger and @fitting == old @fitting and @received == old @received

  // These three are a separate check on `is_reviewed`, so that a slip in it can't go unnoticed by
  // every caller that claims it. Without a shortage nothing is ordered. With one, a single order
  // covers it, and a carton fewer wouldn't have.
  claim if old @shortage(@awaited) <= 0 { identical(self, old self) }
  claim @shortage(@awaited) <= 0
  claim if old @shortage(@awaited) > 0 {
    @awaited.size == old @awaited.size + 1 and @shortage(@awaited) + @fitting.carton > 0
  }

  if not @is_short() { return }
  @place(:supplier, @cartons_short(), hour, hour + supplier_hours(@fitting), is_errand)
}

// Whether one van, with one carton, was added at this hour to the `earlier` shipments.
pub spec fn Card.has_new_van(self, earlier: [Shipment], hour: Int) -> Bool {
  van = @awaited.last() else return false
  @awaited == earlier + [van]
    and van.source == :van
    and van.cartons == 1
    and @is_noted_on(van, earlier, hour)
    and van.due == hour + van_hours
}

// Sends for one carton from another branch, unless one is already on the road.
pub fn Card.send_van(edit self, hour: Int) {
  claim @awaits_van()
  claim if old @awaits_van() {
    identical(self, old self)
  } else {
    units_in(@awaited, @fitting) == units_in(old @awaited, @fitting) + @fitting.carton
      and @has_new_van(old @awaited, hour)
  }

  if not @awaits_van() { @place(:van, 1, hour, hour + van_hours, is_errand: true) }
}

pub spec fn Card.due_by(self, hour: Int) -> [Shipment] { @awaited.filter(it => it.due <= hour) }

pub spec fn Card.due_after(self, hour: Int) -> [Shipment] { @awaited.filter(it => it.due > hour) }

// Whether these shipments have been booked in at this hour, each by one line with the quantity on
// its paperwork, and the ledger has gained nothing else.
pub spec fn Card.has_booked_in(self, before: Card, shipments: [Shipment], hour: Int) -> Bool {
  start = before.ledger.size
  @received == before.received + shipments
    and @ledger.size == start + shipments.size
    and @ledger[..start] == before.ledger
    and every i, shipment in shipments {
      @ledger[start + i].hour == hour
        and @ledger[start + i].movement == shipment.source.movement
        and @ledger[start + i].change == shipment.cartons * @fitting.carton
    }
}

// Books in one shipment that's due, at the quantity on its paperwork, and returns it.
pub fn Card.receive(edit self, hour: Int) -> Shipment? {
  // The stock moves from "on order" to the record in one step, so no shortage appears between.
  claim @shortage(@awaited) == old @shortage(@awaited)
  claim (result is none) == (every shipment in old @awaited { shipment.due > hour })
  claim @due_after(hour) == old @due_after(hour)
  claim if result is some(shipment) { old @due_by(hour) == [shipment] + @due_by(hour) }

  shipment = @awaited.remove(try @awaited.find_where(it => it.due <= hour))
  @post(hour, shipment.source.movement, shipment.cartons * @fitting.carton)
  @received.push(shipment)
  shipment
}
