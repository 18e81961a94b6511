// One branch's bins, and how a plumber is served from them.
import ../catalogue { Fitting }
import ../office/lead { Lead }
import ../office/watch { Reading }
import ./bin { Bin }
import ./visit { Need, Outcome, Visit }

pub type Stockroom { pub readonly bins: List<Bin> }
  claim @bins.size == Fitting.all.size
  claim every i in 0..@bins.size { @bins[i].card.fitting == Fitting.all[i] }

// What the last stocktake wrote down for a bin, and what was really there.
pub data Stocktake { recorded: Size, real: Size }

pub fn Stockroom.new(stocktake: fn(Fitting) -> Stocktake) -> Stockroom {
  bins = Fitting.all.map(fitting => {
    found = stocktake(fitting)
    Bin(fitting, found.recorded, found.real)
  })

  Stockroom { bins }
}

pub fn Stockroom.bin(self, fitting: Fitting) -> read Bin { @bins[Int(fitting)] }

pub spec fn Stockroom.has_same_cards(self, other: Stockroom) -> Bool {
  every i in 0..@bins.size { identical(@bins[i].card, other.bins[i].card) }
}

fn Stockroom.lacks(self, fitting: Fitting, need: Need) -> Bool {
  @bin(fitting).shelf < need.quantity
}

// How many of a fitting a buyer gets: all that were asked for, or none.
pub spec fn Stockroom.supply(self, visit: Visit, fitting: Fitting) -> Int {
  need = visit.list.get(fitting) else return 0
  if @bin(fitting).shelf >= need.quantity { need.quantity } else { 0 }
}

pub spec fn Stockroom.price(self, visit: Visit) -> Int {
  visit.list.keys().sum(it => @supply(visit, it) * it.pence)
}

pub spec fn Stockroom.has_essentials(self, visit: Visit) -> Bool {
  every fitting, need in visit.list {
    if need.is_essential { @bins[Int(fitting)].shelf >= need.quantity }
  }
}

// Whether the cards have learnt what this plumber bought, and nothing else.
pub spec fn Stockroom.has_served(
  self,
  before: Stockroom,
  hour: Int,
  visit: Visit,
  is_sold: Bool,
) -> Bool {
  every i, bin in before.bins {
    @bins[i].card.has_sold(
      bin.card,
      hour,
      if is_sold { before.supply(visit, Fitting.all[i]) } else { 0 },
    )
  }
}

pub fn Stockroom.serve(edit self, hour: Int, visit: Visit) -> Outcome {
  // The plumber buys exactly when every essential is really on the shelf.
  claim result.is_sold == (old self).has_essentials(visit)

  // One who walks away takes nothing, and leaves no trace in the records.
  claim if not result.is_sold { result.pence == 0 and identical(self, old self) }

  claim if not result.is_sold {
    every fitting, need in visit.list {
      result.missing.has(fitting) == (need.is_essential and @bin(fitting).shelf < need.quantity)
    }
  }

  // No shelf gains by a sale, even if its neighbour is picked instead.
  claim @gains_only_by_delivery(old self)

  // The records hear of no slip, and of no empty shelf.
  claim @has_served(old self, hour, visit, result.is_sold)

  // A buyer pays for just what was supplied.
  claim if result.is_sold { result.pence == (old self).price(visit) }

  // Unless the picker makes a mistake, just that leaves the shelves.
  claim if result.is_sold and every _, need in visit.list { need.pick == :right } {
    every i, before in old @bins {
      @bins[i].shelf == before.shelf - (old self).supply(visit, Fitting.all[i])
    }
  }

  missing = @missing_essentials(visit)
  if not missing.is_empty() { return Outcome { is_sold: false, pence: 0, missing } }

  // Slips come after the whole list is picked, so that one can't take a later line's stock.
  outcome = @ring_up(hour, visit)
  for fitting, need in visit.list {
    invariant every i, before in old @bins {
      @bins[i].shelf
        <= before.shelf
          - (if _rest.has(Fitting.all[i]) { (old self).supply(visit, Fitting.all[i]) } else { 0 })
    }

    if not outcome.missing.has(fitting) { @mispick(hour, fitting, need) }
  }

  outcome
}

fn Stockroom.missing_essentials(self, visit: Visit) -> List<Fitting> {
  visit.list.filter((fitting, need) => need.is_essential and @lacks(fitting, need)).keys()
}

fn Stockroom.ring_up(edit self, hour: Int, visit: Visit) -> Outcome {
  claim @has_served(old self, hour, visit, true)
  claim result.pence == (old self).price(visit)
  claim every i, before in old @bins {
    @bins[i].shelf == before.shelf - (old self).supply(visit, Fitting.all[i])
  }

  claim every fitting, _ in visit.list {
    result.missing.has(fitting) == ((old self).supply(visit, fitting) == 0)
  }

  var pence = 0, missing = List<Fitting>()
  for fitting, need in visit.list {
    invariant every i, before in old @bins {
      if _rest.has(Fitting.all[i]) {
        identical(@bins[i], before)
      } else {
        @bins[i].card.has_sold(before.card, hour, (old self).supply(visit, Fitting.all[i]))
          and @bins[i].shelf == before.shelf - (old self).supply(visit, Fitting.all[i])
      }
    }

    invariant pence == visit.list.keys()[..visit.list.size - _rest.size()]
      .sum(it => (old self).supply(visit, it) * it.pence)

    if @lacks(fitting, need) {
      missing.push(fitting)
    } else {
      @bins[Int(fitting)].sell(hour, need.quantity)
      pence += need.quantity * fitting.pence
    }
  }

  Outcome { is_sold: true, pence, missing }
}

fn Stockroom.mispick(edit self, hour: Int, fitting: Fitting, need: Need) {
  // A wrong pick only swaps one fitting for another, and a miscount loses at most one.
  spec stock = (old @bins).sum(bin => bin.shelf)
  claim 0 <= stock - @bins.sum(bin => bin.shelf) <= (if need.pick == :one_too_many { 1 } else { 0 })
  claim if need.pick == :right { identical(self, old self) }
  claim every i, before in old @bins {
    @bins[i].shelf <= before.shelf + (if Fitting.all[i] == fitting { need.quantity } else { 0 })
  }

  match need.pick {
    :wrong_bin if not @lacks(fitting.neighbour(), need) => {
      @bins[Int(fitting.neighbour())].slip(hour, :taken_in_error, -need.quantity)
      @bins[Int(fitting)].slip(hour, :left_in_error, need.quantity)
    }
    :one_too_many if @bin(fitting).shelf > 0 => @bins[Int(fitting)].slip(hour, :too_many, -1)
    else => {}
  }
}

pub spec fn Stockroom.differs_only_in(self, fitting: Fitting, before: Stockroom) -> Bool {
  every i, bin in before.bins { i == Int(fitting) or identical(@bins[i], bin) }
}

pub fn Stockroom.count(edit self, hour: Int, fitting: Fitting) -> Int {
  // This is the rule.
  claim @bin(fitting).is_counted(old @bin(fitting), hour) and @differs_only_in(fitting, old self)

  // The rule doesn't say what's returned, which is the correction.
  claim result == @bin(fitting).shelf - old @bin(fitting).card.recorded

  @bins[Int(fitting)].count(hour)
}

pub fn Stockroom.send_van(edit self, hour: Int, fitting: Fitting) {
  spec before = old @bin(fitting)
  claim before.card.awaits_van() or @bin(fitting).card.has_new_van(before.card.awaited, hour)
  claim @bin(fitting).has_same_stock(before) and @differs_only_in(fitting, old self)

  @bins[Int(fitting)].send_van(hour)
}

// The manager's own order gives one bin the review that it would otherwise wait until morning for.
pub fn Stockroom.place_own_order(edit self, hour: Int, fitting: Fitting) {
  spec before = old @bin(fitting)
  claim @bin(fitting).card.is_reviewed(before.card.awaited, hour, is_errand: true)
  claim @bin(fitting).has_same_stock(before) and @differs_only_in(fitting, old self)

  @bins[Int(fitting)].reorder(hour, is_errand: true)
}

pub fn Stockroom.reorder(edit self, hour: Int) {
  // This is the rule: each bin that's short gets one order, of the fewest cartons, and no van.
  claim every i, before in old @bins {
    @bins[i].card.is_reviewed(before.card.awaited, hour, is_errand: false)
  }

  // The rule speaks only of what's awaited, and no stock moves either.
  claim every i, before in old @bins { @bins[i].has_same_stock(before) }

  // This is a separate check on `is_reviewed` and `has_same_stock`, which it doesn't use: a bin
  // whose shortage is already on order is left wholly alone.
  claim every i, before in old @bins {
    if before.card.shortage(before.card.awaited) <= 0 { identical(@bins[i], before) }
  }

  // This is a step in the proof that a sale never clears a bin that was short.
  claim @gains_only_by_delivery(old self)

  for edit bin in @bins { bin.reorder(hour) }
}

// Whether no shelf has gained stock, unless a delivery was booked into it.
pub spec fn Stockroom.gains_only_by_delivery(self, before: Stockroom) -> Bool {
  every i, bin in before.bins {
    @bins[i].card.received.size >= bin.card.received.size
      and (@bins[i].shelf <= bin.shelf or @bins[i].card.received.size > bin.card.received.size)
  }
}

pub fn Stockroom.receive(edit self, hour: Int, short_deliveries: Map<Fitting, List<Int>>) {
  claim @gains_only_by_delivery(old self)
  claim every i, before in old @bins {
    @bins[i].card.has_booked_in(before.card, before.card.due_by(hour), hour)
      and @bins[i].card.awaited == before.card.due_after(hour)
      and @bins[i].card.has_same_errands(before.card)
  }

  claim every i, before in old @bins {
    @bins[i].has_put_away(
      before,
      before.card.due_by(hour),
      short_deliveries.get(before.card.fitting) else [],
    )
  }

  for edit bin in @bins {
    bin.receive(hour, short_deliveries.get(bin.card.fitting) else [])
  }
}

pub fn Stockroom.records(self) -> List<Int> { @bins.map(bin => bin.card.recorded) }

pub fn Stockroom.suggestions(self, leads: [Lead], now: Int) -> List<Reading> {
  watch.suggest(@bins.map(bin => bin.card), leads, now)
}

// Two stockrooms with the same records and leads get the same suggestions, whatever they hold.
pub proof fn suggestions_ignore_the_shelves(
  one: Stockroom,
  other: Stockroom,
  leads: [Lead],
  now: Int,
) {
  require every i in 0..one.bins.size { identical(one.bins[i].card, other.bins[i].card) }
  claim one.suggestions(leads, now) == other.suggestions(leads, now)
}
