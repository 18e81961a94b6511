import ../season/fixtures { left_alone }

test "a short bin is promised an order next morning exactly when it then gets one" {
  season = left_alone(each(130, 299, 467, 475, 479, 480), seed: each(0..4))
  morning = (calendar.day_of(season.now()) + 1) * calendar.hours_a_day
  var later = copy season
  later.run_until(morning)
  for bin in season.branch.bins.filter(it => it.card.is_short() and it.card.awaited.is_empty()) {
    is_ordered = later.branch.bin(bin.card.fitting).card.awaited.any(it => it.placed == morning)
    expect coming(bin.card, season.now()).contains("next morning") == is_ordered
  }
}
