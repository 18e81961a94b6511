// Which of the manager's decisions lies behind a saved sale. The twin settles whether a sale was
// saved, but several decisions may have helped, so this is a best guess at the main one.
import ../calendar
import ../catalogue { Fitting }
import ../floor/peek
import ../office/card { Card, Count, Shipment, supplier_hours }
import ./call { Call }
import ./season { Decision, Season }

// Her own orders of this fitting that had been booked in by this hour.
spec fn own_orders(season: Season, fitting: Fitting, hour: Int) -> [Shipment] {
  season.branch.bin(fitting).card.received
    .filter(it => it.is_errand and it.source == :supplier and it.due <= hour)
}

// Returns none if she has mended none of the bins that the twin was short of.
pub fn decision_behind(season: Season, call: Call) -> Decision? {
  spec lacking = peek.missing(call.twin)
  spec has_remedy = any fitting in lacking {
    remedy(season.branch.bin(fitting).card, call.hour) is not none
  }

  // A count or a transfer always comes first.
  claim has_remedy == (result is some(decision) and decision.errand != :order)

  // Otherwise no order of hers is passed over, for nothing or for an earlier one.
  claim has_remedy or every fitting in lacking {
    every order in own_orders(season, fitting, call.hour) {
      result is some(decision) and decision.hour >= order.placed
    }
  }

  // She's never thanked for an order that wasn't hers, came too late, or was for something else.
  claim if result is some(decision) and decision.errand == :order {
    lacking.has(decision.fitting) and any order in own_orders(season, decision.fitting, call.hour) {
      order.placed == decision.hour
    }
  }

  missing = peek.missing(call.twin)
  remedies = missing.filter_map(fitting => remedy(season.branch.bin(fitting).card, call.hour))
  if not remedies.is_empty() { return remedies.max_by(it => it.hour) }
  missing
    .filter_map(fitting => latest_own_order(season.branch.bin(fitting).card, call.hour))
    .max_by(it => it.hour)
}

fn latest_own_order(card: Card, hour: Int) -> Decision? {
  order = try card.received
    .filter(it => it.source == :supplier and it.is_errand and it.due <= hour)
    .max_by(it => it.placed)
  Decision { hour: order.placed, errand: :order, fitting: card.fitting }
}

// A transfer has the credit for a day, by when the office has reordered, and then for as long as
// the supplier takes. After that it goes to the count that wrote off most, since that's what got
// the fitting reordered.
fn remedy(card: Card, hour: Int) -> Decision? {
  transfer = latest_transfer(card, hour) else return largest_write_off(card, hour)
  credit_ends = transfer.hour + calendar.hours_a_day + supplier_hours(card.fitting)
  if hour < credit_ends { transfer } else { largest_write_off(card, hour) else transfer }
}

fn latest_transfer(card: Card, hour: Int) -> Decision? {
  van = try card.received.last_where(it => it.source == :van and it.due <= hour)
  Decision { hour: van.placed, errand: :transfer, fitting: card.fitting }
}

// A count moves no stock, so it only helps once an order that was placed after it has come.
fn largest_write_off(card: Card, hour: Int) -> Decision? {
  order = try card.received.last_where(it => it.source == :supplier and it.due <= hour)
  count = try card.counts()
    .filter(it => it.correction < 0 and came_before(it, order))
    .min_by(it => it.correction)
  Decision { hour: count.hour, errand: :count, fitting: card.fitting }
}

// Within an hour only a count changes the record, so an order that followed a write-off is one that
// noted what it found.
fn came_before(write_off: Count, order: Shipment) -> Bool {
  write_off.hour < order.placed
    or (write_off.hour == order.placed and order.recorded == write_off.found())
}
