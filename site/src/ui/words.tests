import ../season/season { Season }

test "a short bin is promised an order next morning exactly when it then gets one" {
  var season = Season.at_handover(each(0..4))
  season.run_until(each(130, 299, 467, 475, 479, 480))
  morning = (calendar.day_of(season.now()) + 1) * calendar.hours_a_day
  var later = copy season
  later.run_until(morning)
  for bin in season.branch.bins.filter(it => it.card.is_short() and it.card.awaited.is_empty()) {
    is_ordered = later.branch.bin(bin.card.fitting).card.awaited.any(it => it.placed == morning)
    expect coming(bin.card, season.now()).contains("next morning") == is_ordered
  }
}
