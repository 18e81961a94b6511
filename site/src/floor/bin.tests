test "a short delivery is booked in full, and then nothing reorders the empty shelf" {
  var bin = Bin(:bath_flexi, 0, 0)
  bin.reorder(0)
  bin.receive(24, [1])
  bin.reorder(24)
  expect (bin.card.recorded, bin.shelf, bin.card.on_order()) == (25, 0, 0)
  expect bin.is_secretly_empty()

  expect bin.count(30) == -25
  bin.reorder(36)
  bin.receive(60, [1])
  expect (bin.card.recorded, bin.shelf) == (25, 25)
}

test "a transfer is never short, and is put away with a delivery that comes in the same hour" {
  var bin = Bin(:bath_flexi, 0, 0)
  bin.reorder(0)
  bin.send_van(22)
  bin.receive(24, [0, 1])
  expect (bin.card.recorded, bin.shelf, bin.card.on_order()) == (50, 25, 0)
}

test "a bad stocktake is a slip, and a good one isn't" {
  expect Bin(:flux, 20, 5).slips == [Slip { hour: 0, mistake: :bad_stocktake, change: -15 }]
  expect Bin(:flux, 20, 20).slips == []
  expect not Bin(:flux, 0, 0).is_secretly_empty()
}

test "the two histories part at a slip, and meet again at a count" {
  var bin = Bin(:bath_flexi, 5, 5)
  bin.reorder(0)
  bin.receive(24, [1])
  bin.sell(24, 2)
  _ = bin.count(30)
  expect bin.recorded_history().map(it => (it.hour, it.units)) == [(0, 5), (24, 28), (30, 3)]
  expect bin.real_history().map(it => (it.hour, it.units)) == [(0, 5), (24, 3), (30, 3)]
}
