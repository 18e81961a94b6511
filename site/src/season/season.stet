// A season runs one script twice: in the manager's branch, and in a twin where nobody ever runs an
// errand. That's how it can tell which sales she saved.
import json { Json }
import ../calendar
import ../catalogue { Fitting }
import ../floor/script { Script }
import ../floor/stockroom { Stockroom }
import ../floor/visit { Outcome, Visit }
import ../floor/walk_outs { follow_up, has_followed_up, stays_short, was_short }
import ../office/card { reorder_point, supplier_hours, van_hours }
import ../office/lead { Correction, Lead }
import ../office/watch { Reading }
import ./call { Call }

// What the manager can pay for. Saves spell these names, so `order` keeps its own. It's her "Order
// now", which is called her own order everywhere else, to tell it from the office's morning orders.
pub table Errand | most_a_day: Int | pence: Int {
  count          | 4               | 400
  transfer       | 2               | 1500
  order          | 2               | 300
}

pub data Decision { hour: Int, errand: Errand, fitting: Fitting }

pub Errand is Json
pub Decision is Json

pub type Refusal =
  | season_over
  | counted_today
  | van_on_the_road
  | enough_on_record
  | too_late
  | none_left_today
  | already_on_order

pub type Season {
  // The script's mistakes and the twin's records hint at the shelves, so no view can read them.
  internal readonly script: Frozen<Script>,
  internal readonly twin: Stockroom,
  pub readonly branch: Stockroom,
  pub readonly calls: List<Call> = [],
  pub readonly decisions: List<Decision> = [],
  // These are the branch's, oldest first. A view takes them from season/advice.
  internal readonly leads: List<Lead> = [],
  // These are chosen each morning, and stand for the day.
  pub readonly suggestions: List<Reading>,
}
  // The counts, vans and own orders on the cards are exactly those that have been charged for.
  claim every errand: Errand {
    every fitting: Fitting {
      errands_run(@branch, errand, fitting)
        == errands_run(@script.opening, errand, fitting)
          + @decisions.count(it => it.errand == errand and it.fitting == fitting)
    }
  }
  // Every van or order that's charged for is due while there's still a plumber to serve.
  claim every decision in @decisions {
    decision.hour + hours_taken(decision.errand, decision.fitting) < @script.visits.size
  }
  // The twin has the same luck, so the two only ever differ because of a decision.
  claim if @decisions.is_empty() {
    identical(@branch, @twin) and every call in @calls { identical(call.here, call.twin) }
  }
  // Only a delivery can make up what a plumber found missing, which is why a sale can clear a bin.
  claim every earlier in @leads {
    0 <= earlier.hour < @calls.size and stays_short(earlier, @calls[earlier.hour].here, @branch)
  }
  // No day goes over its allowance.
  claim every errand: Errand {
    every day: Int {
      @decisions.count(it => it.errand == errand and calendar.day_of(it.hour) == day)
        <= errand.most_a_day
    }
  }

spec fn errands_run(room: Stockroom, errand: Errand, fitting: Fitting) -> Int {
  card = room.bin(fitting).card
  match errand {
    :count => card.counts_made()
    :transfer => card.vans_sent()
    :order => card.own_orders_placed()
  }
}

spec fn hours_taken(errand: Errand, fitting: Fitting) -> Int {
  match errand {
    :count => 0
    :transfer => van_hours
    :order => fitting.lead_days * calendar.hours_a_day
  }
}

pub fn Season.new(script: Script) -> Season {
  claim result.suggestions == result.branch.suggestions([], 0)

  Season {
    script: Frozen.of(script),
    branch: script.opening,
    twin: script.opening,
    suggestions: script.opening.suggestions([], 0),
  }
}

// The season as the manager finds it, after its unwatched first weeks.
pub fn Season.at_handover(seed: Int) -> Season {
  var season = Season(Script(seed))
  season.run_until(calendar.handover)
  season
}

pub fn Season.seed(self) -> Int { @script.seed }
pub fn Season.visit(self, hour: Int) -> read Visit { @script.visits[hour] }

// The hour that's about to begin.
pub fn Season.now(self) -> Int { @calls.size }
pub fn Season.is_over(self) -> Bool { not @lasts_until(@now()) }

// Whether a plumber is still to come at this hour.
fn Season.lasts_until(self, hour: Int) -> Bool { hour < @script.visits.size }

// As an hour begins, the office books in what's due, and in the morning it then reviews every card.
// It does nothing else, and none of that depends on a shelf.
spec fn has_begun(room: Stockroom, before: Stockroom, hour: Int) -> Bool {
  every i, bin in before.bins {
    room.bins[i].card.has_booked_in(bin.card, bin.card.due_by(hour), hour)
      and if calendar.is_morning(hour) {
        room.bins[i].card.is_reviewed(bin.card.due_after(hour), hour, is_errand: false)
      } else {
        room.bins[i].card.awaited == bin.card.due_after(hour)
      }
  }
}

// Whether this is what became of the latest plumber, and all that the hour has done to the cards.
spec fn Season.has_traded(self, room: Stockroom, before: Stockroom, outcome: Outcome) -> Bool {
  hour = @now() - 1
  visit = @script.visits[hour]
  outcome.is_sold == before.has_essentials(visit)
    and outcome.pence == (if outcome.is_sold { before.price(visit) } else { 0 })
    and any served: Stockroom {
      served.has_served(before, hour, visit, outcome.is_sold)
        and if @is_over() { identical(room, served) } else { has_begun(room, served, @now()) }
    }
}

// Serves this hour's plumber, and gets ready for the next.
pub fn Season.advance(edit self) {
  // The day's list only ever comes from the watch, and only the clock decides when it's renewed.
  claim @suggestions
    == if calendar.is_morning(@now()) and not @is_over() {
      @branch.suggestions(@leads, @now())
    } else {
      old @suggestions
    }

  // Both branches meet the same plumber, and keep their cards by the same rules.
  claim if old @is_over() {
    identical(self, old self)
  } else {
    @calls.last() is some(call)
      and @calls == old @calls + [call]
      and call.hour == old @now()
      and @has_traded(@branch, old @branch, call.here)
      and @has_traded(@twin, old @twin, call.twin)
  }

  claim @decisions == old @decisions and identical(@script, old @script)

  // The leads go by the plumber's list, what was sold and the cards, and by nothing else.
  claim if not old @is_over() and @calls.last() is some(call) {
    has_followed_up(
      @leads,
      old @leads,
      old @branch,
      call.hour,
      @visit(call.hour),
      call.here.is_sold,
    )
  }

  // A sale never clears a bin that really was short for that plumber.
  claim every i, earlier in old @leads {
    every suspect in earlier.suspects {
      if was_short(suspect, @calls[earlier.hour].here)
          and @now() < earlier.hour + calendar.hours_a_week {
        @leads[i].suspects.has(suspect)
      }
    }
  }

  // Both branches meet the same mistakes, whatever the manager has done.
  claim before Stockroom.serve(_, _, wanted) { identical(wanted, (old @script).visits[old @now()]) }
  claim before Stockroom.receive(_, _, short) { identical(short, (old @script).short_deliveries) }

  hour = @now()
  visit = @script.visits.get(hour) else return
  records = @branch.records()
  here = @branch.serve(hour, visit)

  // This comes before the next hour's deliveries, so a lead goes by the records at the walk-out.
  follow_up(edit @leads, @branch, records, hour, visit, here.is_sold)
  @calls.push(Call { hour, here, twin: @twin.serve(hour, visit) })
  if not @is_over() { @begin_hour(hour + 1) }
}

fn begin_hour_in(edit room: Stockroom, hour: Int, short_deliveries: Map<Fitting, List<Int>>) {
  claim has_begun(room, old room, hour) and room.gains_only_by_delivery(old room)
  claim every i, bin in (old room).bins { room.bins[i].card.has_same_errands(bin.card) }

  room.receive(hour, short_deliveries)
  if calendar.is_morning(hour) { room.reorder(hour) }
}

fn Season.begin_hour(edit self, hour: Int) {
  claim has_begun(@branch, old @branch, hour) and has_begun(@twin, old @twin, hour)
  claim @suggestions
    == if calendar.is_morning(hour) { @branch.suggestions(@leads, hour) } else { old @suggestions }

  begin_hour_in(edit @branch, hour, @script.short_deliveries)
  begin_hour_in(edit @twin, hour, @script.short_deliveries)
  if calendar.is_morning(hour) { @suggestions = @branch.suggestions(@leads, hour) }

  prove every earlier in @leads { stays_short(earlier, @calls[earlier.hour].here, @branch) } by {
    walk_outs.only_a_delivery_helps(earlier, @calls[earlier.hour].here, @branch, old @branch)
  }
}

pub fn Season.run_until(edit self, hour: Int) {
  claim @now() == max(old @now(), min(hour, @script.visits.size))
  claim @decisions == old @decisions
  claim if calendar.day_of(@now()) == calendar.day_of(old @now()) {
    @suggestions == old @suggestions
  } else if calendar.is_morning(@now()) and not @is_over() {
    @suggestions == @branch.suggestions(@leads, @now())
  }

  while @now() < hour and not @is_over() { @advance() }
}

// The bins that this errand has been run for today.
pub fn Season.done_today(self, errand: Errand) -> List<Fitting> {
  now = @now()
  @decisions
    .filter(it => it.errand == errand and calendar.is_today(it.hour, now))
    .map(it => it.fitting)
}

pub fn Season.left_today(self, errand: Errand) -> Int {
  errand.most_a_day - @done_today(errand).size
}

// Why an errand can't be run now, or none if it can. Several reasons may apply, and the sequence in
// which each errand tries them matters: the first is what its button says, and `Diary.replay`
// forgives a van only if that's `:too_late`.
pub fn Season.refusal(self, errand: Errand, fitting: Fitting) -> Refusal? {
  // An errand is allowed unless it's too late, the day's are used up, or it would be a repeat. For
  // an order, that's whenever the record and the stock on order leave no shortage.
  spec card = @branch.bin(fitting).card
  spec done_at = @now() + hours_taken(errand, fitting)
  spec today = @decisions.filter(
    it => it.errand == errand and calendar.day_of(it.hour) == calendar.day_of(@now())
  )
  spec is_repeat = match errand {
    :count => any decision in today { decision.fitting == fitting }
    :transfer => any shipment in card.awaited { shipment.source == :van }
    :order => card.shortage(card.awaited) <= 0
  }

  claim (result is none)
    == (done_at < @script.visits.size and today.size < errand.most_a_day and not is_repeat)

  if @is_over() { return :season_over }
  match errand {
    :count => @count_refusal(fitting)
    :transfer => @transfer_refusal(fitting)
    :order => @own_order_refusal(fitting)
  }
}

fn Season.count_refusal(self, fitting: Fitting) -> Refusal? {
  if @done_today(:count).has(fitting) { return :counted_today }
  if @left_today(:count) <= 0 { return :none_left_today }
  none
}

fn Season.transfer_refusal(self, fitting: Fitting) -> Refusal? {
  if @branch.bin(fitting).card.awaits_van() { return :van_on_the_road }
  if not @lasts_until(@now() + van_hours) { return :too_late }
  if @left_today(:transfer) <= 0 { return :none_left_today }
  none
}

fn Season.own_order_refusal(self, fitting: Fitting) -> Refusal? {
  card = @branch.bin(fitting).card
  if card.recorded >= reorder_point(fitting) { return :enough_on_record }
  if not @lasts_until(@now() + supplier_hours(fitting)) { return :too_late }
  if @left_today(:order) <= 0 { return :none_left_today }
  if not card.is_short() { return :already_on_order }
  none
}

pub fn Season.run_errand(edit self, errand: Errand, fitting: Fitting) {
  claim fails == (old @refusal(errand, fitting) is not none)
  claim if fails { identical(self, old self) }
  claim if succeeds {
    @decisions == old @decisions + [Decision { hour: @now(), errand, fitting }]
  }

  // The errand that she pays for is really run, on that bin alone.
  spec before = old @branch.bin(fitting)
  claim if succeeds and errand == :count { @branch.bin(fitting).is_counted(before, @now()) }
  claim if succeeds and errand == :transfer {
    @branch.bin(fitting).card.has_new_van(before.card.awaited, @now())
      and @branch.bin(fitting).has_same_stock(before)
  }

  claim if succeeds and errand == :order {
    @branch.bin(fitting).card.is_reviewed(before.card.awaited, @now(), is_errand: true)
      and @branch.bin(fitting).has_same_stock(before)
  }

  // She never pays the supplier for nothing, for what's coming anyway, or for what nobody can buy.
  claim if succeeds and errand == :order {
    @branch.bin(fitting).card.awaited.get(before.card.awaited.size) is some(placed)
      and before.card.shortage(before.card.awaited) > 0
      and @now() < placed.due < @script.visits.size
  }

  claim @branch.differs_only_in(fitting, old @branch)

  // One count acts on every lead, by the correction that was logged, and other errands on none.
  claim @leads.size == old @leads.size
  claim if errand != :count { identical(@leads, old @leads) }
  claim if succeeds and errand == :count and @branch.bin(fitting).card.ledger.last() is some(line) {
    every i, earlier in old @leads {
      @leads[i].has_heard(earlier, Correction { hour: @now(), fitting, change: line.change })
    }
  }

  // Nothing that the manager does reaches the twin, the clock or the day's list.
  claim identical(self, Season {
    ..old self,
    branch: @branch,
    decisions: @decisions,
    leads: @leads,
  })

  if @refusal(errand, fitting) is some(reason) { fail reason }
  hour = @now()
  match errand {
    :count => {
      count = Correction { hour, fitting, change: @branch.count(hour, fitting) }
      for edit earlier in @leads { earlier.hear_count(count) }
    }
    :transfer => @branch.send_van(hour, fitting)
    :order => @branch.place_own_order(hour, fitting)
  }

  @decisions.push(Decision { hour, errand, fitting })
}
