// A bin is a real shelf, together with the card that's meant to describe it.
import ../catalogue { Fitting }
import ../office/card { Card, Entry, Shipment }

// The ways in which a shelf changes without the office knowing.
pub table Mistake | label: Str {
  bad_stocktake   | "Miscounted at the last stocktake"
  short_delivery  | "A carton was booked in but never came"
  taken_in_error  | "Picked in place of its neighbour"
  left_in_error   | "Its neighbour was picked instead"
  too_many        | "Miscounted into a plumber's box"
}

pub data Slip { hour: Int, mistake: Mistake, change: Int }

pub type Bin {
  pub readonly card: Card,
  internal readonly shelf: Int,
  internal readonly slips: List<Slip> = [],
}
  // Real stock never goes negative.
  claim @shelf >= 0
  // Every unit on the shelf is explained by the paperwork or by a slip. A count moves none.
  claim @shelf == @card.ledger.sum(units_moved) + @slips.sum(slip => slip.change)

fn units_moved(entry: Entry) -> Int {
  if entry.movement == :count { 0 } else { entry.change }
}

internal fn Bin.new(fitting: Fitting, recorded: Size, real: Size) -> Bin {
  claim result.card.fitting == fitting

  var bin = Bin { card: Card(fitting, recorded), shelf: recorded }
  bin.slip(0, :bad_stocktake, real - recorded)
  bin
}

// The shelf is bare, though the record says that there's stock.
internal fn Bin.is_secretly_empty(self) -> Bool { @shelf == 0 and @card.recorded > 0 }

internal fn Bin.slip(edit self, hour: Int, mistake: Mistake, change: Int) {
  proved require @shelf + change >= 0
  claim identical(@card, old @card)

  if change == 0 { return }
  @shelf += change
  @slips.push(Slip { hour, mistake, change })
}

internal fn Bin.sell(edit self, hour: Int, quantity: Int) {
  proved require 0 < quantity <= @shelf
  claim @shelf == old @shelf - quantity and @card.recorded == old @card.recorded - quantity
  claim @card.fitting == old @card.fitting

  @card.sell(hour, quantity)
  @shelf -= quantity
}

// Whether the bin was counted at this hour, and nothing else was done to it. Its record is then
// what the shelf held, by one new line in the ledger.
pub spec fn Bin.is_counted(self, before: Bin, hour: Int) -> Bool {
  line = @card.ledger.last() else return false
  @card.recorded == before.shelf
    and @card.ledger == before.card.ledger + [line]
    and line.hour == hour
    and line.movement == :count
    and line.change == before.shelf - before.card.recorded
    and @shelf == before.shelf
    and @slips == before.slips
    and @card.has_same_shipments(before.card)
}

// Returns the correction that was logged.
internal fn Bin.count(edit self, hour: Int) -> Int {
  // This is the rule.
  claim @is_counted(old self, hour)

  // The rule doesn't say what's returned. It's the correction, and the very one in the ledger.
  claim result == @shelf - old @card.recorded
  claim @card.ledger == old @card.ledger + [Entry { hour, movement: :count, change: result }]

  // This is a step in the proof that a stockroom's bins keep their places.
  claim @card.fitting == old @card.fitting

  @card.count(hour, @shelf)
}

// Sending for stock moves none, on the shelf or on paper.
pub spec fn Bin.has_same_stock(self, before: Bin) -> Bool {
  @shelf == before.shelf
    and @slips == before.slips
    and @card.ledger == before.card.ledger
    and @card.received == before.card.received
}

internal fn Bin.reorder(edit self, hour: Int, is_errand: Bool = false) {
  claim @card.is_reviewed(old @card.awaited, hour, is_errand: is_errand)
    and @has_same_stock(old self)

  @card.reorder(hour, is_errand: is_errand)
}

internal fn Bin.send_van(edit self, hour: Int) { @card.send_van(hour) }

// Whether these shipments really reached the shelf. A van's always does, and a supplier's lacks at
// most a carton, and none unless some delivery was to be short.
pub spec fn Bin.has_put_away(self, before: Bin, shipments: [Shipment], short: [Int]) -> Bool {
  lacking = before.shelf + shipments.sum(it => it.cartons) * @card.fitting.carton - @shelf
  most_short = if short.is_empty() { 0 } else { shipments.count(it => it.source == :supplier) }
  0 <= lacking <= most_short * @card.fitting.carton
}

// Puts away whatever is due. `short` says which of the supplier's deliveries lack a carton,
// counting from one.
internal fn Bin.receive(edit self, hour: Int, short: [Int]) {
  claim @card.fitting == old @card.fitting

  // The card goes by the paperwork, so it's the same whether or not a carton was missing.
  claim @card.has_booked_in(old @card, old @card.due_by(hour), hour)
  claim @card.awaited == old @card.due_after(hour)
  claim @card.has_same_errands(old @card)
  claim @has_put_away(old self, old @card.due_by(hour), short)

  spec var booked: [Shipment] = []
  while @card.receive(hour) is some(shipment) {
    invariant @card.fitting == old @card.fitting and @card.has_same_errands(old @card)
    invariant @card.has_booked_in(old @card, booked, hour)
    invariant @has_put_away(old self, booked, short)
    invariant booked + @card.due_by(hour) == old @card.due_by(hour)
    invariant @card.due_after(hour) == old @card.due_after(hour)

    spec booked = booked + [shipment]
    @shelf += shipment.cartons * @card.fitting.carton
    if shipment.source == :supplier
        and short.has(@card.received.count(it => it.source == :supplier)) {
      @slip(hour, :short_delivery, -@card.fitting.carton)
    }
  }
}

pub data Level { hour: Int, units: Int }

pub fn Bin.recorded_history(self) -> List<Level> {
  running_totals(@card.ledger.map(entry => (entry.hour, entry.change)))
}

internal fn Bin.real_history(self) -> List<Level> {
  booked = @card.ledger.map(entry => (entry.hour, units_moved(entry)))
  running_totals(booked + @slips.map(slip => (slip.hour, slip.change)))
}

// The level at the end of each hour that had a change.
fn running_totals(changes: [(Int, Int)]) -> List<Level> {
  var levels = List<Level>(), units = 0
  for (hour, change) in changes.sorted() {
    units += change
    if levels.last()?.hour == hour { _ = levels.pop() }
    levels.push(Level { hour, units })
  }

  levels
}
