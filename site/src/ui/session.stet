// The season that's being played, and all that can change it.
import widgets/dialog
import widgets/toasts
import ../calendar
import ../catalogue { Fitting }
import ../season/routine { Routine }
import ../season/score { Score }
import ../season/season { Errand, Season }
import ./controls { OnAlert }
import ./save
import ./words

pub var season = save.load()
pub live now = @season.now()
pub live score = Score(@season, calendar.handover)

// Lets time pass until this hour, or the season's end, with the deputy at work if he's switched on.
pub fn play_until(hour: Int) {
  while @season.now() < hour and not @season.is_over() {
    @season.advance()
    if @season.is_over() {
      controls.pause()
      controls.show_shelves(true)
    } else if controls.on_alert == :delegate {
      Routine.deputy.begin_hour(edit @season)
    }
  }

  save.write()
}

// The deputy starts at once, on the suspects and what's left of today's list.
pub fn choose_on_alert(chosen: OnAlert) {
  controls.set_on_alert(chosen)
  if chosen == :delegate { Routine.deputy.do_rounds(edit @season) }
  save.write()
}

pub fn run_errand(errand: Errand, fitting: Fitting) {
  // One press asks for that errand, once, and for no other.
  claim Season.run_errand(errand: errand, fitting: fitting) called
    and Season.run_errand.calls.size == 1

  @season.run_errand(errand, fitting) catch reason {
    toasts.show(words.refusal(reason), kind: :warning)
  }

  save.write()
}

pub fn start_season(seed: Int) {
  @season = Season.at_handover(seed)
  controls.reset()
  save.write_new_season()
}

pub action start_new_season() {
  skip if running

  controls.pause()
  is_wanted = @season.is_over()
    or await dialog.confirm(
      "Give up this season?",
      detail: "A new one has different plumbers and different mistakes.",
      accept: "Start afresh",
      decline: "Keep this one",
    )
  if is_wanted { start_season(Random.below(1_000_000)) }
}

// Takes the saved season in place of this one, when another window's save stands.
pub fn reload() { @season = save.load() }
