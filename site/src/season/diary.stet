// What's saved of a season. The stock itself isn't, since playing the decisions again brings it
// back, and that way even a diary that was edited by hand can't break a rule.
import json { Json }
import ../calendar { handover, season_end }
import ./season { Decision, Season }

pub data Diary {
  seed: Int,
  now: Int = handover,
  decisions: List<Decision> = [],
  // How many seasons came before. It tells a second try at a seed from a stale save of the first.
  restarts: Int = 0,
}

pub Diary is Json

pub fn Diary.new(season: Season, restarts: Int = 0) -> Diary {
  Diary { seed: season.seed(), now: season.now(), decisions: season.decisions, restarts }
}

fn Diary.is_same_season(self, other: Diary) -> Bool {
  @seed == other.seed and @restarts == other.restarts
}

// What a window does when it finds that the save is no longer the one that it wrote.
pub type Settlement =
  // It writes its own diary back.
  | keep_ours
  // It takes the other window's diary of the same season, and loses these errands by that.
  | catch_up(cancelled: List<Decision>)
  // It takes another season, and its own goes with all its errands.
  | change_season

// The rule for two windows. A browser has no lock on a save, so the other window may not have seen
// this one's latest, and the diary that's further on stands. An erased save is none.
pub fn Diary.settle_with(self, saved: Diary?) -> Settlement {
  // Whoever clears the browser's storage wants the season gone, so it isn't written back.
  theirs = saved else return :change_season
  if @is_ahead_of(theirs) { return :keep_ours }
  if @is_same_season(theirs) { :catch_up(@missing_from(theirs)) } else { :change_season }
}

fn Diary.is_ahead_of(self, other: Diary) -> Bool {
  // No clock goes back, and no season comes back once it's been given up.
  claim if @is_same_season(other) and @now != other.now { result == (@now > other.now) }
  claim if @restarts != other.restarts { result == (@restarts > other.restarts) }

  // A window that has only played on from this diary is never overruled by it.
  claim if @is_same_season(other)
      and other.now >= @now
      and other.decisions.starts_with(@decisions) {
    not result
  }

  if not @is_same_season(other) { return @restarts > other.restarts }
  if @now != other.now { return @now > other.now }
  if @decisions.size != other.decisions.size { return @decisions.size > other.decisions.size }

  // Either would do, so long as both windows pick the same one.
  for i, ours in @decisions {
    if ours != other.decisions[i] { return sort_key(ours) < sort_key(other.decisions[i]) }
  }

  false
}

fn sort_key(decision: Decision) -> (Int, Int, Int) {
  (decision.hour, Int(decision.errand), Int(decision.fitting))
}

// The errands that a window would lose by taking the other diary.
fn Diary.missing_from(self, other: Diary) -> List<Decision> {
  claim every decision: Decision {
    result.count(it => it == decision) == max(
      @decisions.count(it => it == decision) - other.decisions.count(it => it == decision),
      0,
    )
  }

  var missing = copy @decisions
  for kept in other.decisions {
    if missing.find(kept) is some(place) { _ = missing.remove(place) }
  }

  missing
}

// Returns none if no season could have been played this way.
pub fn Diary.replay(self) -> Season? {
  if not handover <= @now <= season_end { return none }
  var season = Season.at_handover(@seed)
  for decision in @decisions {
    if not season.now() <= decision.hour <= @now { return none }
    season.run_until(decision.hour)

    // An older save may have a van that could never arrive, which is left out and so refunded.
    season.run_errand(decision.errand, decision.fitting) catch why {
      if why != :too_late or decision.errand != :transfer { return none }
    }
  }

  season.run_until(@now)
  season
}
