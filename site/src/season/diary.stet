// What's saved of a season. The stock itself isn't, since playing the decisions again brings it
// back, and that way even a diary that was edited by hand can't break a rule.
import json { Json }
import ../calendar { handover, season_end }
import ./season { Decision, Season }

pub data Diary { seed: Int, now: Int = handover, decisions: List<Decision> = [] }
pub Diary is Json

pub fn Diary.new(season: Season) -> Diary {
  Diary { seed: season.seed(), now: season.now(), decisions: season.decisions }
}

// Whether this is the same season as `earlier`, played at least as far.
pub fn Diary.follows_on_from(self, earlier: Diary) -> Bool {
  @seed == earlier.seed and @now >= earlier.now and @decisions.starts_with(earlier.decisions)
}

// Returns none if no season could have been played this way.
pub fn Diary.replay(self) -> Season? {
  if not handover <= @now <= season_end { return none }
  var season = Season.at_handover(@seed)
  for decision in @decisions {
    if not season.now() <= decision.hour <= @now { return none }
    season.run_until(decision.hour)

    // An older save may have a van that could never arrive, which is left out and so refunded.
    season.order(decision.errand, decision.fitting) catch why {
      if why != :too_late or decision.errand != :transfer { return none }
    }
  }

  season.run_until(@now)
  season
}
