// Keeps the session's season in the browser's storage, and in step with her other windows.
import json
import storage
import widgets/toasts
import ../season/diary { Diary }
import ../season/season { Season }
import ./controls
import ./session
import ./words

// Its first morning has two empty bins and a false alarm, which makes a good introduction.
const first_seed = 4

// While nothing that can be read is saved, its value is the first season.
live slot = storage.slot(
  "stock-watch",
  Diary { seed: first_seed },
  from_text: read_diary,
  on.outside_change: follow_other_window(),
)

pub live is_unreadable = @slot.is_unreadable

// How many seasons came before this window's. It isn't read from the slot each time, because by
// the time that two saves are compared, the slot has the other window's.
var restarts = @slot.value.restarts

// A window that opens on an unreadable save counts its seasons from zero. This one does the same,
// or it would overrule that one's errands. The slot reports no outside change for such a save.
task count_seasons_afresh {
  run while @slot.is_unreadable

  @restarts = 0
}

// A diary that can't be replayed counts as unreadable, so the slot keeps a copy of it.
fn read_diary(text: Str) -> Diary? {
  saved = try json.try_decode<Diary>(text)
  if saved.replay() is none { none } else { saved }
}

fn our_diary() -> Diary { Diary(session.season, restarts: @restarts) }

pub fn load() -> Season {
  @slot.value.replay() else panic("the slot's diary was checked")
}

pub fn write() { @slot.set(our_diary()) }

pub fn write_new_season() {
  @restarts += 1
  write()
}

// Only one window runs the clock, so this one pauses whichever save stands.
fn follow_other_window() {
  controls.pause()
  if @slot.is_unreadable { return }
  match our_diary().settle_with(@slot.found) {
    :keep_ours => write()
    :catch_up(cancelled) => {
      for errand in cancelled {
        toasts.show(words.cancelled(errand), kind: :warning, duration: 0s)
      }

      take_saved_season()
    }
    :change_season => {
      controls.reset()
      take_saved_season()
    }
  }
}

fn take_saved_season() {
  session.reload()
  @restarts = @slot.value.restarts
}
