import ../catalogue { Fitting }
import ./season { Errand }

type Pause = Int where 0 <= it <= 40

test "a saved diary brings back the same season" (
  seed: u16,
  steps: List<(Errand, Fitting, Pause)>,
) {
  var season = Season.at_handover(seed)
  for (errand, fitting, pause) in steps {
    if season.refusal(errand, fitting) is none { season.order(errand, fitting) }
    season.run_until(season.now() + pause)
  }

  expect json.decode<Diary>(json.encode(Diary(season))).replay() == season
}

test "an impossible diary is refused" {
  count = Decision { hour: 125, errand: :count, fitting: :flux }
  expect Diary { seed: 1, now: 130, decisions: [count] }.replay() is not none
  expect Diary { seed: 1, now: 130, decisions: [count, count] }.replay() is none
  expect Diary { seed: 1, now: 124, decisions: [count] }.replay() is none
  expect Diary { seed: 1, now: 130, decisions: [Decision { ..count, hour: 3 }] }.replay() is none
  expect Diary { seed: 1, now: each(-1, 119, 481) }.replay() is none
}

test "an older save keeps its season, though it has a van that was sent too late" {
  count = Decision { hour: 478, errand: :count, fitting: :flux }
  van = Decision { hour: each(478, 479), errand: :transfer, fitting: :flux }
  season =
    Diary { seed: 1, now: 480, decisions: [count, van] }.replay() else panic("it was dropped")
  expect season.decisions == [count]
}

test "a diary only follows on from one with its seed, and with no hour or decision that it lacks" {
  count = Decision { hour: 125, errand: :count, fitting: :flux }
  diary = Diary { seed: 1, now: 130, decisions: [count] }
  expect diary.follows_on_from(diary) and diary.follows_on_from(Diary { seed: 1 })
  expect not Diary { ..diary, seed: 2 }.follows_on_from(diary)
  expect not Diary { ..diary, now: 129 }.follows_on_from(diary)
  expect not Diary { ..diary, decisions: [] }.follows_on_from(diary)
}
