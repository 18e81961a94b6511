// Bath flexis come in cartons of 25, take two days, and are reordered below 16.
expect reorder_point(:bath_flexi) == 16

fn cartons_ordered(recorded: Int) -> List<Int> {
  var card = Card(:bath_flexi, recorded)
  card.reorder(0)
  card.awaited.map(shipment => Int(shipment.cartons))
}

test "a shortage is covered by the fewest whole cartons" {
  expect cartons_ordered(16) == []
  expect cartons_ordered(15) == [1]
  expect cartons_ordered(-9) == [1]
  expect cartons_ordered(-10) == [2]
}

test "a shortage isn't ordered again while its delivery is on the way, or once it has come" {
  var card = Card(:bath_flexi, 3)
  card.reorder(0)
  card.reorder(12)
  expect card.on_order() == 25
  expect card.receive(23) is none
  expect card.receive(24) is not none
  card.reorder(24)
  expect (card.recorded, card.on_order(), card.received.size) == (28, 0, 1)
}

test "a transfer on the road counts as stock on order, and isn't sent twice" {
  var card = Card(:bath_flexi, 0)
  card.send_van(11)
  card.send_van(11)
  card.reorder(12)
  expect card.awaited.map(shipment => (shipment.source, shipment.due)) == [(Source.van, 13)]
}

test "a count is logged even when the record was right" {
  var card = Card(:bath_flexi, 30)
  card.sell(1, 4)
  expect card.count(2, 0) == -26
  expect card.count(3, 0) == 0
  expect card.ledger.map(entry => entry.change) == [30, -4, -26, 0]
  expect card.counts().map(it => (it.hour, it.recorded, it.found())) == [(2, 26, 0), (3, 0, 0)]
}
