import ./plumbers { wanting }

// Every record says 10. The flux has secretly run out, and there are only two 22 mm tees.
fn stockroom() -> Stockroom {
  Stockroom(fitting => Stocktake {
    recorded: 10,
    real: match fitting {
      :flux => 0
      :tee_22 => 2
      else => 10
    },
  })
}

fn record_and_shelf(room: Stockroom, fitting: Fitting) -> (Int, Int) {
  (room.bin(fitting).card.recorded, room.bin(fitting).shelf)
}

test "one missing essential loses the whole sale" {
  var room = stockroom()
  outcome =
    room.serve(0, wanting([(:solder, Need { quantity: 1 }), (:tee_22, Need { quantity: 3 })]))
  expect outcome == Outcome { is_sold: false, pence: 0, missing: [:tee_22] }
  expect room == stockroom()
}

test "a missing extra is left off the ticket" {
  var room = stockroom()
  extra = Need { quantity: 1, is_essential: false, pick: :wrong_bin }
  outcome = room.serve(0, wanting([(:tee_22, Need { quantity: 2 }), (:flux, extra)]))
  expect outcome == Outcome { is_sold: true, pence: 720, missing: [:flux] }
  expect record_and_shelf(room, :tee_22) == (8, 0)
  expect record_and_shelf(room, :flux) == (10, 0)
}

test "a wrong pick takes from the neighbour, while the till rings up what was asked for" {
  var room = stockroom()
  _ = room.serve(0, wanting([(:elbow_15, Need { quantity: 4, pick: :wrong_bin })]))
  expect record_and_shelf(room, :elbow_15) == (6, 10)
  expect record_and_shelf(room, :elbow_22) == (10, 6)
}

test "a miscounted pick takes one more than the till rings up" {
  var room = stockroom()
  _ = room.serve(0, wanting([(:elbow_15, Need { quantity: 4, pick: :one_too_many })]))
  expect record_and_shelf(room, :elbow_15) == (6, 5)
}

test "a slip can't take stock that isn't there, or that the same list needs" {
  var room = stockroom()
  visit = wanting([
    (:tee_15, Need { quantity: 2, pick: :wrong_bin }),
    (:tee_22, Need { quantity: 2, pick: :one_too_many }),
  ])
  expect room.serve(0, visit) == Outcome { is_sold: true, pence: 1080, missing: [] }
  expect record_and_shelf(room, :tee_15) == (8, 8)
  expect record_and_shelf(room, :tee_22) == (8, 0)
}

// Flux comes in cartons of 15, and is reordered below 11.
test "a record below zero gets one order from the supplier, and no van" {
  var room = Stockroom(_ => Stocktake { recorded: 1, real: 10 })
  _ = room.serve(0, wanting([(:flux, Need { quantity: 6 })]))
  expect record_and_shelf(room, :flux) == (-5, 4)
  room.reorder(12)
  room.reorder(24)
  expect room.bin(:flux).card.awaited.map(it => (it.source.label, Int(it.cartons), it.due))
    == [("Supplier", 2, 36)]
}
