// Ways to run the branch without a manager, to stand in for her or to compare her with.
import ../calendar
import ../catalogue { Fitting }
import ../office/watch
import ./score { Score }
import ./season { Errand, Season }

const rota_bins_a_day = 2

pub table Routine | label: Str     | detail: Str {
  rota            | "A blind rota" | "Counts two bins a day, in shelf order"
  deputy          | "The deputy"   | "Counts the flagged bins on each morning's list"
}

// Does one morning's counts, and then sends for whatever the records show to be running out.
pub fn Routine.do_rounds(self, edit season: Season) {
  for fitting in @bins_to_count(season) { order_if_allowed(edit season, :count, fitting) }
  for fitting in Fitting.all {
    if watch.needs_transfer(season.branch.bin(fitting).card, season.now()) {
      order_if_allowed(edit season, :transfer, fitting)
    }
  }
}

fn Routine.bins_to_count(self, season: Season) -> List<Fitting> {
  match self {
    :deputy => season.suggestions.filter(it => it.concern.is_flagged).map(it => it.fitting)
    :rota => {
      first = calendar.day_of(season.now()) * rota_bins_a_day
      List.filled_by(rota_bins_a_day, i => Fitting.all[(first + i) % Fitting.all.size])
    }
  }
}

// The manager may have run the errand already, or used up the day's allowance.
fn order_if_allowed(edit season: Season, errand: Errand, fitting: Fitting) {
  season.order(errand, fitting) catch _ {}
}

// How this routine would have done in the manager's place.
pub fn Routine.score(self, seed: Int) -> Score {
  var season = Season.at_handover(seed)
  while not season.is_over() {
    @do_rounds(edit season)
    season.run_until(season.now() + calendar.hours_a_day)
  }

  Score(season, calendar.handover)
}
