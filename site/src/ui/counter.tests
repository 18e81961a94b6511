import test_tabs { css, open_tab, wait }

with test_tabs

test "a ticket charges for what was supplied, and those bins show the sale" {
  tab = open_tab("/")
  tab.click("Play")
  wait(1600ms)
  expect tab.texts(css("#ticket h2")) == ["Owen · Toilet repair"]
  expect tab.texts(css("#ticket li")) == [
    "2 × Fill valve £26.80",
    "1 × Flush valve £19.80",
    "1 × Isolating valve",
    "1 × Basin flexi £4.80",
  ]
  expect tab.texts(css("#ticket .total")) == ["Sold £51.40"]
  expect tab.texts(css(".just-sold")) == ["−2", "−1", "−1"]
}

test "a plumber walks away without saying why, and only a peek shows it" {
  tab = open_tab("/")
  tab.click("Play")
  wait(4600ms)
  expect tab.texts(css("#ticket .total")) == ["Walked away £0.00"]
  expect tab.texts(css(".plumber:not(.leaving) .bubble")) == ["I'll go elsewhere"]
  expect tab.texts(css("#ticket .essential")) == ["2 × Isolating valve", "4 × 32 mm bend"]
  tab.click("Peek at the real shelves")
  expect tab.texts(css("#ticket .essential")) == ["2 × Isolating valve short", "4 × 32 mm bend"]
}

test "the supplier's van comes with the day's deliveries" {
  tab = open_tab("/")
  expect tab.texts(css("#goods-in, .vehicle.here")) == ["Booked in today: nothing"]
  tab.click("Next morning")
  expect tab.texts(css(".vehicle.here")) == ["SUPPLIER"]
  expect tab.texts(css("#goods-in"))
    == ["Booked in today: 40 × 22 mm tee, 30 × Radiator TRV, 30 × Lockshield"]
}
