// The season that's being played, and the clock that drives it.
import json
import storage
import widgets/dialog
import widgets/toasts
import ../calendar
import ../catalogue { Fitting }
import ../season/advice
import ../season/diary { Diary }
import ../season/routine { Routine }
import ../season/score { Score }
import ../season/season { Errand, Season }
import ./words

// Its first morning has two empty bins and a false alarm, which makes a good introduction.
const first_seed = 4

pub table Pace | label: Str | hour: Duration {
  slow         | "1×"       | 1500ms
  brisk        | "3×"       | 500ms
  fast         | "12×"      | 125ms
}

// What happens on a morning whose list has a flagged bin, and when a lead opens.
pub table OnFlag | label: Str {
  pause          | "Pause for me"
  carry_on       | "Keep playing"
  delegate       | "Let my deputy act"
}

// What's open over the page.
pub type Overlay = bin(Fitting) | guide

live diary = storage.slot(
  "stock-watch",
  Diary { seed: first_seed },
  from_text: read_diary,
  on.outside_change: follow_other_tab(),
)

pub var overlay: Overlay? = none
pub var season = restored(@diary.value)
var restarts = @diary.value.restarts
pub var is_playing = false
pub var pace = Pace.slow
pub var on_flag = OnFlag.pause
pub var shows_shelves = false

pub live has_unread_save = @diary.is_unreadable
pub live now = @season.now()
pub live score = Score(@season, calendar.handover)

task run_clock {
  run while @is_playing and @overlay is none
  restart on @pace

  loop {
    await sleep(@pace.hour)
    pass_hour()
    if @on_flag == :pause { pause_for_lead() }
    save()
  }
}

// A tab that opens on an unreadable save counts its seasons afresh, and mustn't seem to be behind.
task forget_restarts {
  run while @diary.is_unreadable

  @restarts = 0
}

// A diary that can't be replayed counts as unreadable, so the slot keeps a copy of it.
fn read_diary(text: Str) -> Diary? {
  saved = try json.try_decode<Diary>(text)
  if saved.replay() is none { none } else { saved }
}

fn restored(saved: Diary) -> Season { saved.replay() else panic("the slot's diary was checked") }
fn save() { @diary.set(Diary(@season, restarts: @restarts)) }

// The browser has no lock on a save, so the other tab may not have seen this one's latest.
fn follow_other_tab() {
  @is_playing = false
  if @diary.is_unreadable { return }
  (ours, theirs) = (Diary(@season, restarts: @restarts), @diary.value)
  is_erased = @diary.found is none
  if ours.is_ahead_of(theirs) and not is_erased {
    save()
    return
  }

  if is_erased or not ours.is_same_season(theirs) {
    reset_controls()
  } else {
    for lost in ours.missing_from(theirs) {
      toasts.show(words.cancelled(lost), kind: :warning, duration: 0s)
    }
  }

  @season = restored(theirs)
  @restarts = theirs.restarts
}

// A new season mustn't give its shelves away, or have its money spent by the last one's deputy.
fn reset_controls() {
  @is_playing = false
  @shows_shelves = false
  @on_flag = :pause
}

fn pass_hour() {
  @season.advance()
  if @season.is_over() {
    @is_playing = false
    @shows_shelves = true
  } else {
    begin_hour()
  }
}

fn begin_hour() {
  match @on_flag {
    :pause => if calendar.is_morning(@season.now()) { pause_for_flags() }
    :carry_on => {}
    :delegate => Routine.deputy.begin_hour(edit @season)
  }
}

fn pause_for_flags() {
  // A pause is advice too, so it can't learn about a shelf by trying a count or an hour on a copy.
  claim Season.run_errand never called and Season.advance never called

  flagged = advice.to_count(@season).size
  if flagged == 0 or not @is_playing { return }
  @is_playing = false
  toasts.show("Paused for {flagged.with_noun("flagged bin", "flagged bins")} on today's list.")
}

// A flagged morning or the season's end may have stopped the clock already.
fn pause_for_lead() {
  claim Season.run_errand never called and Season.advance never called

  if not @is_playing { return }
  opened = advice.new_lead(@season) else return
  @is_playing = false
  toasts.show("Paused for a lead. {opened.plumber} walked away, though the records showed enough.")
}

// The deputy starts at once, on the suspects and what's left of today's list.
pub fn set_on_flag(chosen: OnFlag) {
  @on_flag = chosen
  if chosen == :delegate { Routine.deputy.do_rounds(edit @season) }
  save()
}

pub fn run_errand(errand: Errand, fitting: Fitting) {
  // One press asks for that errand, once, and for no other.
  claim Season.run_errand(errand: errand, fitting: fitting) called
    and Season.run_errand.calls.size == 1

  @season.run_errand(errand, fitting) catch reason {
    toasts.show(words.refusal(reason), kind: :warning)
  }

  save()
}

pub fn play_or_pause() { @is_playing = not @is_playing and not @season.is_over() }
pub fn open(chosen: Overlay) { @overlay = chosen }
pub fn close_overlay() { @overlay = none }
pub fn set_pace(chosen: Pace) { @pace = chosen }
pub fn show_shelves(is_shown: Bool) { @shows_shelves = is_shown }

pub fn skip_to_morning() {
  while not @season.is_over() {
    pass_hour()
    if calendar.is_morning(@season.now()) { break }
  }

  save()
}

pub fn start_season(seed: Int) {
  @season = Season.at_handover(seed)
  @restarts += 1
  reset_controls()
  save()
}

pub action start_new_season() {
  skip if running

  @is_playing = false
  is_wanted = @season.is_over()
    or await dialog.confirm(
      "Give up this season?",
      detail: "A new one has different plumbers and different mistakes.",
      accept: "Start afresh",
      decline: "Keep this one",
    )
  if is_wanted { start_season(Random.below(1_000_000)) }
}
