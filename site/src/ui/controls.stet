// What the manager has switched on in this window. None of it is saved, or shared with another.

// An alert is a morning whose list has a flagged bin, or a lead that has just opened.
pub table OnAlert | label: Str {
  pause           | "Pause for me"
  carry_on        | "Keep playing"
  delegate        | "Let my deputy act"
}

pub var is_playing = false
pub var on_alert = OnAlert.pause
pub var shows_shelves = false

pub fn play() { @is_playing = true }
pub fn pause() { @is_playing = false }
pub fn set_on_alert(chosen: OnAlert) { @on_alert = chosen }
pub fn show_shelves(is_shown: Bool) { @shows_shelves = is_shown }

// A new season mustn't give its shelves away, or have its money spent by the last one's deputy.
pub fn reset() {
  @is_playing = false
  @on_alert = :pause
  @shows_shelves = false
}
