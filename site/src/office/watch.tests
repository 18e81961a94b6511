import ./lead { Essential }

// 20 plumbers in a hundred buy a P-trap, so four sales go missing in 20 hours.
test "a silence turns quiet, and then suspicious" {
  card = Card(:p_trap, 30)
  concerns = [12, 13, 19, 20].map(now => assess(card, [], now).concern)
  expect concerns == [:routine, :quiet, :quiet, :silent]
  expect assess(card, [], 20).odds().round() == 87.0
}

test "a slower seller may be silent for longer" {
  expect assess(Card(:stopcock, 30), [], 28).concern == :quiet
  expect assess(Card(:stopcock, 30), [], 29).concern == :silent
}

test "a sale, a count or a delivery ends a silence" {
  var card = Card(:p_trap, 30)
  card.sell(40, 1)
  expect assess(card, [], 41).silent_hours == 0
  _ = card.count(70, 0)
  expect assess(card, [], 71).silent_hours == 1
  card.send_van(80)
  _ = card.receive(82)
  expect (assess(card, [], 85).silent_hours, assess(card, [], 85).uncounted_moves) == (3, 1)
}

test "a record of zero explains a silence, and one below zero is flagged at once" {
  expect assess(Card(:p_trap, 0), [], 400).concern == :routine
  expect assess(Card(:p_trap, -1), [], 0).concern == :below_zero
}

test "the least likely silence is suggested first, and then an impossible record" {
  cards = [Card(:flux, 0), Card(:solder, -2), Card(:stopcock, 9), Card(:p_trap, 9)]
  expect suggest(cards, [], 30).map(it => it.fitting) == [:p_trap, :stopcock, :solder]
}

test "with nothing amiss, the bins that were handled most since a count are suggested" {
  var busy = Card(:flux, 9), counted = Card(:solder, 9)
  busy.sell(0, 1)
  counted.sell(0, 1)
  counted.sell(1, 1)
  _ = counted.count(2, 7)
  expect suggest([counted, busy], [], 2).map(it => it.fitting) == [:flux, :solder]
  expect suggest([], [], 2) == []
}

// P-traps sell 3.2 a day, and take three days to come.
test "a transfer is advised for a bin that's nearly out, unless stock is about to come" {
  expect not needs_transfer(Card(:p_trap, 2), 0)
  var card = Card(:p_trap, 1)
  expect needs_transfer(card, 0)
  card.reorder(0)
  expect needs_transfer(card, 24) and not needs_transfer(card, 25)
  card.send_van(0)
  expect not needs_transfer(card, 0)
}

fn lead_for(fittings: [Fitting]) -> Lead {
  lead.open(0, "Ann", fittings.map(it => Essential(Card(it, 9), 1))) else panic("no lead opened")
}

test "a suspect comes before any silence, whatever its own record" {
  cards = [Card(:p_trap, 9), Card(:solder, -2), Card(:flux, each(-1, 0, 9))]
  expect suggest(cards, [lead_for([:flux, :cement])], 30).map(it => (it.fitting, it.concern))
    == [(:flux, :suspected), (:p_trap, :silent), (:solder, :below_zero)]
}

test "three thirds tie with two halves, and then the bin that has missed more sales is first" {
  (thirds, halves) = each((Fitting.flux, Fitting.p_trap), (Fitting.p_trap, Fitting.flux))
  leads = List.filled(3, lead_for([thirds, :tee_15, :tee_22]))
    + List.filled(2, lead_for([halves, :cement]))
  expect suggest([Card(:flux, 9), Card(:p_trap, 9)], leads, 1).map(it => it.fitting)
    == [:p_trap, :flux]
}
