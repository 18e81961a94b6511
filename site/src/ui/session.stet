// The season that's being played, and all that can change it.
import json
import storage
import widgets/dialog
import widgets/toasts
import ../calendar
import ../catalogue { Fitting }
import ../season/diary { Diary }
import ../season/routine { Routine }
import ../season/score { Score }
import ../season/season { Errand, Season }
import ./controls { OnAlert }
import ./words

// Its first morning has two empty bins and a false alarm, which makes a good introduction.
const first_seed = 4

live diary = storage.slot(
  "stock-watch",
  Diary { seed: first_seed },
  from_text: read_diary,
  on.outside_change: follow_other_tab(),
)

pub var season = restored(@diary.value)
var restarts = @diary.value.restarts

pub live has_unread_save = @diary.is_unreadable
pub live now = @season.now()
pub live score = Score(@season, calendar.handover)

// A tab that opens on an unreadable save counts its seasons afresh, and mustn't seem to be behind.
task forget_restarts {
  run while @diary.is_unreadable

  @restarts = 0
}

// A diary that can't be replayed counts as unreadable, so the slot keeps a copy of it.
fn read_diary(text: Str) -> Diary? {
  saved = try json.try_decode<Diary>(text)
  if saved.replay() is none { none } else { saved }
}

fn restored(saved: Diary) -> Season { saved.replay() else panic("the slot's diary was checked") }
fn save() { @diary.set(Diary(@season, restarts: @restarts)) }

// The browser has no lock on a save, so the other tab may not have seen this one's latest.
fn follow_other_tab() {
  controls.pause()
  if @diary.is_unreadable { return }
  (ours, theirs) = (Diary(@season, restarts: @restarts), @diary.value)
  is_erased = @diary.found is none
  if ours.is_ahead_of(theirs) and not is_erased {
    save()
    return
  }

  if is_erased or not ours.is_same_season(theirs) {
    controls.reset()
  } else {
    for lost in ours.missing_from(theirs) {
      toasts.show(words.cancelled(lost), kind: :warning, duration: 0s)
    }
  }

  @season = restored(theirs)
  @restarts = theirs.restarts
}

// Lets time pass until this hour, or the season's end, with the deputy at work if he's switched on.
pub fn play_until(hour: Int) {
  while @season.now() < hour and not @season.is_over() {
    @season.advance()
    if @season.is_over() {
      controls.pause()
      controls.show_shelves(true)
    } else if controls.on_alert == :delegate {
      Routine.deputy.begin_hour(edit @season)
    }
  }

  save()
}

// The deputy starts at once, on the suspects and what's left of today's list.
pub fn choose_on_alert(chosen: OnAlert) {
  controls.set_on_alert(chosen)
  if chosen == :delegate { Routine.deputy.do_rounds(edit @season) }
  save()
}

pub fn run_errand(errand: Errand, fitting: Fitting) {
  // One press asks for that errand, once, and for no other.
  claim Season.run_errand(errand: errand, fitting: fitting) called
    and Season.run_errand.calls.size == 1

  @season.run_errand(errand, fitting) catch reason {
    toasts.show(words.refusal(reason), kind: :warning)
  }

  save()
}

pub fn start_season(seed: Int) {
  @season = Season.at_handover(seed)
  @restarts += 1
  controls.reset()
  save()
}

pub action start_new_season() {
  skip if running

  controls.pause()
  is_wanted = @season.is_over()
    or await dialog.confirm(
      "Give up this season?",
      detail: "A new one has different plumbers and different mistakes.",
      accept: "Start afresh",
      decline: "Keep this one",
    )
  if is_wanted { start_season(Random.below(1_000_000)) }
}
