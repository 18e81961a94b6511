// Ways to run the branch without a manager, to stand in for her or to compare her with.
import ../calendar
import ../catalogue { Fitting }
import ./advice
import ./score { Score }
import ./season { Errand, Season }

const rota_bins_a_day = 2

pub table Routine | label: Str     | detail: Str {
  rota            | "A blind rota" | "Counts two bins a day, in shelf order"
  deputy          | "The deputy"   | "Counts suspects, and the list's flagged bins"
}

// Does whatever is due before the next plumber. The page and the report both call this each hour.
pub fn Routine.begin_hour(self, edit season: Season) {
  claim before ask_for(current, errand, fittings) {
    calendar.is_morning((old season).now())
      or (errand == :transfer and fittings == advice.to_transfer(current))
  }

  claim before ask_for(_, errand, _) { errand != :order }
  claim never uses Season.run_errand except [ask_for, count_suspects]
  claim never uses Season.advance

  if calendar.is_morning(season.now()) {
    @do_rounds(edit season)
  } else if self == :deputy and advice.new_lead(season) is not none {
    count_suspects(edit season)
    ask_for(edit season, :transfer, advice.to_transfer(season))
  }
}

// Does one morning's counts, and then sends for whatever the records show to be running out.
pub fn Routine.do_rounds(self, edit season: Season) {
  // A routine asks for just what the records advise, so a shelf only sways it by being counted.
  claim ask_for.calls.size == 2
  claim before ask_for(current, errand, fittings) {
    if ask_for never called {
      errand == :count and fittings == @bins_to_count(current)
    } else {
      errand == :transfer and fittings == advice.to_transfer(current)
    }
  }

  // Nor can it learn about a shelf by trying a count or an hour on a copy.
  claim never uses Season.run_errand except [ask_for, count_suspects]
  claim never uses Season.advance

  if self == :deputy { count_suspects(edit season) }
  ask_for(edit season, :count, @bins_to_count(season))
  ask_for(edit season, :transfer, advice.to_transfer(season))
}

// One count can clear other suspects or add to their points, so they're ranked afresh each time.
fn count_suspects(edit season: Season) {
  claim before Season.run_errand(current, errand, fitting) {
    errand == :count and advice.next_suspect(current) == fitting
  }

  claim advice.next_suspect(season) is none

  // Every count is charged for, so none was tried on a copy.
  claim season.decisions.size == (old season).decisions.size + Season.run_errand.calls.size

  while advice.next_suspect(season) is some(fitting) {
    season.run_errand(:count, fitting) catch _ { panic("the next suspect may be counted") }
  }
}

fn Routine.bins_to_count(self, season: Season) -> List<Fitting> {
  match self {
    :deputy => advice.to_count(season)
    :rota => {
      first = calendar.day_of(season.now()) * rota_bins_a_day
      List.filled_by(rota_bins_a_day, i => Fitting.all[(first + i) % Fitting.all.size])
    }
  }
}

pub proof fn counts_ignore_the_shelves(routine: Routine, one: Season, other: Season) {
  require advice.look_alike(one, other)
  claim routine.bins_to_count(one) == routine.bins_to_count(other)

  advice.advice_ignores_the_shelves(one, other, Fitting.all[0])
}

// Some may be refused, since the manager may have run them already, or used up the day's allowance.
fn ask_for(edit season: Season, errand: Errand, fittings: [Fitting]) {
  claim Season.run_errand.calls.size == fittings.size
  claim before Season.run_errand(_, asked, fitting) {
    asked == errand and fitting == fittings[Season.run_errand.calls.size]
  }

  for fitting in fittings {
    season.run_errand(errand, fitting) catch _ {}
  }
}

// The whole season, with this routine in the manager's place.
pub fn Routine.play(self, seed: Int) -> Season {
  var season = Season.at_handover(seed)
  while not season.is_over() {
    @begin_hour(edit season)
    season.advance()
  }

  season
}

pub fn Routine.score(self, seed: Int) -> Score { Score(@play(seed), calendar.handover) }
