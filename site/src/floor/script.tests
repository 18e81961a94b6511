test "a seed always gives the same season, and another gives a different one" {
  expect Script(7) == Script(7)
  expect Script(7).visits != Script(8).visits
}

// The watch judges a silence by these figures, so it would cry wolf if they were wrong.
test "last year's sales in the catalogue are within a tenth of what plumbers ask for" {
  weeks = 100
  var rng = random.new(1)
  visits = List.filled_by(weeks * calendar.hours_a_week, _ => draw_visit(edit rng))
  for fitting in Fitting.all {
    quantities = visits.filter_map(visit => visit.list.get(fitting)?.quantity)
    usual_buyers = fitting.percent_buying * visits.size / 100
    usual_units = fitting.weekly_units * weeks
    expect (quantities.size - usual_buyers).abs() * 10 <= usual_buyers
    expect (quantities.sum() - usual_units).abs() * 10 <= usual_units
  }
}
