// At hour 5, Ann wanted 4 lockshields, of just 4 on record, and one of 20 TRVs.
fn anns_lead() -> Lead {
  essentials = [Essential(Card(:lockshield, 4), 4), Essential(Card(:radiator_valve, 20), 1)]
  open(5, "Ann", essentials) else panic("no lead opened")
}

fn lockshields(quantity: Int, deliveries: Int = 0) -> List<Sale> {
  [Sale { fitting: :lockshield, quantity, deliveries }]
}

test "one sale of all that was asked clears a suspect, and two halves don't" {
  var lead = anns_lead()
  lead.pass_hour(lockshields(2), 7)
  lead.pass_hour(lockshields(2), 8)
  expect lead == anns_lead()
  lead.pass_hour(lockshields(4), 9)
  expect lead.suspects.map(it => it.fitting) == [:radiator_valve]
}

test "a sale after a delivery clears nothing" {
  var lead = anns_lead()
  lead.pass_hour(lockshields(9, deliveries: 1), 7)
  expect lead == anns_lead()
}

test "a lead goes cold once each suspect is counted as recorded, and no later count solves it" {
  var lead = anns_lead()
  lead.hear_count(Correction { hour: 6, fitting: :lockshield, change: 0 })
  expect lead.state() == :open and not lead.points_to(:lockshield)
  lead.hear_count(Correction { hour: 6, fitting: :radiator_valve, change: 0 })
  expect lead.state() == :cold
  lead.hear_count(Correction { hour: 12, fitting: :lockshield, change: -4 })
  expect lead.state() == :cold
}

test "a count that leaves one too few solves a lead for good" {
  var lead = anns_lead()
  count = Correction { hour: 6, fitting: :lockshield, change: -1 }
  lead.hear_count(count)
  expect lead.suspects == []
  lead.hear_count(Correction { hour: 6, fitting: :radiator_valve, change: -20 })
  lead.pass_hour([], 65)
  expect lead.state() == :solved(count)
}

test "a lead goes cold at its own hour a week later" {
  var lead = anns_lead()
  lead.pass_hour([], 64)
  expect lead.state() == :open
  lead.pass_hour([], 65)
  expect lead.state() == :cold
}
