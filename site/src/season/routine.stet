// Ways to run the branch without a manager, to stand in for her or to compare her with.
import ../calendar
import ../catalogue { Fitting }
import ./advice
import ./score { Score }
import ./season { Errand, Season }

const rota_bins_a_day = 2

pub table Routine | label: Str     | detail: Str {
  rota            | "A blind rota" | "Counts two bins a day, in shelf order"
  deputy          | "The deputy"   | "Counts the flagged bins on each morning's list"
}

// Does one morning's counts, and then sends for whatever the records show to be running out.
pub fn Routine.do_rounds(self, edit season: Season) {
  // A routine asks for just what the records advise, so a shelf only sways it by being counted.
  claim ask_for.calls.size == 2
  claim before ask_for(current, errand, fittings) {
    if ask_for never called {
      errand == :count and fittings == @bins_to_count(current)
    } else {
      errand == :transfer and fittings == advice.to_transfer(current)
    }
  }

  // Nor can it learn about a shelf by trying a count or an hour on a copy.
  claim never uses Season.order except [ask_for]
  claim never uses Season.advance

  ask_for(edit season, :count, @bins_to_count(season))
  ask_for(edit season, :transfer, advice.to_transfer(season))
}

fn Routine.bins_to_count(self, season: Season) -> List<Fitting> {
  match self {
    :deputy => advice.to_count(season)
    :rota => {
      first = calendar.day_of(season.now()) * rota_bins_a_day
      List.filled_by(rota_bins_a_day, i => Fitting.all[(first + i) % Fitting.all.size])
    }
  }
}

pub proof fn counts_ignore_the_shelves(routine: Routine, one: Season, other: Season) {
  require advice.look_alike(one, other)
  claim routine.bins_to_count(one) == routine.bins_to_count(other)
}

// Some may be refused, since the manager may have run them already, or used up the day's allowance.
fn ask_for(edit season: Season, errand: Errand, fittings: [Fitting]) {
  claim Season.order.calls.size == fittings.size
  claim before Season.order(_, asked, fitting) {
    asked == errand and fitting == fittings[Season.order.calls.size]
  }

  for fitting in fittings {
    season.order(errand, fitting) catch _ {}
  }
}

// How this routine would have done in the manager's place.
pub fn Routine.score(self, seed: Int) -> Score {
  var season = Season.at_handover(seed)
  while not season.is_over() {
    @do_rounds(edit season)
    season.run_until(season.now() + calendar.hours_a_day)
  }

  Score(season, calendar.handover)
}
