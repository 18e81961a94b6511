import ../catalogue { Fitting }
import ../floor/peek
import ./fixtures { Pause }
import ./score { Score }
import ./season { Errand }

test "a saved diary brings back the same season" (
  seed: u16,
  steps: List<(Errand, Fitting, Pause)>,
) {
  var season = Season.at_handover(seed)
  for (errand, fitting, pause) in steps {
    if season.refusal(errand, fitting) is none { season.run_errand(errand, fitting) }
    season.run_until(season.now() + pause)
  }

  expect json.decode<Diary>(json.encode(Diary(season))).replay() == season
}

test "an impossible diary is refused" {
  count = Decision { hour: 125, errand: :count, fitting: :flux }
  expect Diary { seed: 1, now: 130, decisions: [count] }.replay() is not none
  expect Diary { seed: 1, now: 130, decisions: [count, count] }.replay() is none
  expect Diary { seed: 1, now: 124, decisions: [count] }.replay() is none
  expect Diary { seed: 1, now: 130, decisions: [Decision { ..count, hour: 3 }] }.replay() is none
  expect Diary { seed: 1, now: each(-1, 119, 481) }.replay() is none
}

test "an older save keeps its season, though it has a van that was sent too late" {
  count = Decision { hour: 478, errand: :count, fitting: :flux }
  van = Decision { hour: each(478, 479), errand: :transfer, fitting: :flux }
  season =
    Diary { seed: 1, now: 480, decisions: [count, van] }.replay() else panic("it was dropped")
  expect season.decisions == [count]
}

test "a diary with an order that couldn't have been placed is refused, even if it was just late" {
  (hour, is_in_time) = each((455, true), (456, false))
  count = Decision { hour, errand: :count, fitting: :solder }
  order = Decision { ..count, errand: :order }
  diary = Diary { seed: 4, now: 480, decisions: [count, order] }
  expect (diary.replay() is not none) == is_in_time
  expect Diary { ..diary, decisions: [order, count] }.replay() is none
  expect Diary { ..diary, decisions: [count, order, order] }.replay() is none
}

test "a diary is ahead by its season, then its hour, and then its number of errands" {
  count = Decision { hour: 125, errand: :count, fitting: :flux }
  diary = Diary { seed: 1, now: 130, decisions: [count] }
  ahead = each(
    Diary { seed: 1, restarts: 1 },
    Diary { seed: 2, restarts: 1 },
    Diary { seed: 1, now: 131 },
    Diary { ..diary, decisions: [Decision { ..count, fitting: :cement }, count] },
  )
  expect ahead.is_ahead_of(diary) and not diary.is_ahead_of(ahead)
}

// That way a seed that's put into the storage by hand is taken as it is.
test "neither of two seeds is ahead, after as many restarts" {
  (one, other) = (Diary { seed: 1, now: 130 }, Diary { seed: 2 })
  expect not one.is_ahead_of(other) and not other.is_ahead_of(one)
  expect not one.is_same_season(other)
}

test "of two different diaries of one hour, just one is ahead" (
  shared: List<Decision>,
  ours: Decision,
  theirs: Decision,
) {
  one = Diary { seed: 1, decisions: shared + [ours] }
  other = Diary { seed: 1, decisions: shared + [theirs] }
  expect [one.is_ahead_of(other), other.is_ahead_of(one)].count(it => it)
    == if ours == theirs { 0 } else { 1 }
}

test "an errand that both diaries have isn't missing, wherever it comes, unless it was run again" {
  count = Decision { hour: 125, errand: :count, fitting: :flux }
  order = Decision { ..count, errand: :order }
  diary = Diary { seed: 1, decisions: [order, count, order] }
  expect diary.missing_from(Diary { seed: 1, decisions: [count, order] }) == [order]
  expect diary.missing_from(diary).is_empty()
}

test "a window keeps its diary, catches up, or changes season, as it does for an erased save" {
  count = Decision { hour: 125, errand: :count, fitting: :flux }
  ours = Diary { seed: 1, now: 130, decisions: [count], restarts: 1 }
  expect ours.settle_with(Diary { ..ours, now: 129 }) == :keep_ours
  expect ours.settle_with(Diary { ..ours, now: 131, restarts: 0 }) == :keep_ours
  expect ours.settle_with(Diary { ..ours, now: 131 }) == :catch_up([])
  expect ours.settle_with(Diary { ..ours, now: 131, decisions: [] }) == :catch_up([count])
  expect ours.settle_with(Diary { seed: 1, restarts: 2 }) == :change_season
  expect ours.settle_with(none) == :change_season
}

// The page wrote this, and gave the figures below, before it had leads.
const early_save: [u8] = embed "early_save.json"

test "an early save replays to the same stock, sales and score, and gains its leads" {
  season = json.decode<Diary>(early_save).replay() else panic("it was dropped")
  bins = season.branch.bins
  expect bins.map(bin => bin.card.recorded)
    == [210, 42, 33, 32, 62, 23, 32, 11, 18, 34, 7, 9, 5, 15, 45, 16, 10, 23, 28, 11, 37, 17, 17, 2]
  expect bins.map(bin => peek.shelf(bin))
    == [221, 26, 30, 27, 62, 17, 37, 0, 14, 34, 8, 4, 0, 18, 38, 19, 10, 23, 29, 9, 35, 11, 16, 0]
  expect bins.map(bin => bin.card.on_order())
    == [0, 0, 0, 0, 0, 0, 60, 24, 30, 0, 20, 20, 20, 24, 0, 60, 20, 0, 0, 0, 0, 0, 0, 15]
  expect season.calls.count(call => call.here.is_sold) == 439
  expect season.calls.sum(call => call.here.pence) == 2_098_940
  expect Score(season, handover) == Score {
    saved: 120,
    saved_pence: 606_960,
    knock_on: 9,
    knock_on_pence: 45_520,
    walked: 30,
    twin_walked: 141,
    extra_takings: 638_030,
    counts: 14,
    transfers: 7,
    own_orders: 0,
  }

  expect season.leads.count(it => it.solved_by?.hour == handover) == 8
}
