// When time passes, and when it pauses for the manager.
import widgets/toasts
import ../calendar
import ../season/advice
import ../season/season { Season }
import ./controls
import ./overlay
import ./session

pub table Pace | label: Str | hour: Duration {
  slow         | "1×"       | 1500ms
  brisk        | "3×"       | 500ms
  fast         | "12×"      | 125ms
}

pub var pace = Pace.slow

live pauses_on_alert = controls.is_playing and controls.on_alert == :pause

task run_clock {
  run while controls.is_playing and overlay.shown is none
  restart on @pace

  loop {
    await sleep(@pace.hour)
    session.play_until(session.now + 1)
    pause_on_alert(heeds_leads: true)
  }
}

pub fn set_pace(chosen: Pace) { @pace = chosen }

pub fn play_or_pause() {
  if controls.is_playing or session.season.is_over() { controls.pause() } else { controls.play() }
}

// This runs through the day's leads, even one from its last hour.
pub fn skip_to_morning() {
  session.play_until((calendar.day_of(session.now) + 1) * calendar.hours_a_day)
  pause_on_alert(heeds_leads: false)
}

// If a lead opens just before a flagged morning, there's one pause, and it's for the flags.
fn pause_on_alert(heeds_leads: Bool) {
  // A pause is advice too, so it can't learn about a shelf by trying a count or an hour on a copy.
  claim Season.run_errand never called and Season.advance never called

  if not @pauses_on_alert { return }
  flagged = if calendar.is_morning(session.now) { advice.to_count(session.season).size } else { 0 }
  if flagged > 0 {
    pause_for("{flagged.with_noun("flagged bin", "flagged bins")} on today's list.")
  } else if heeds_leads and advice.new_lead(session.season) is some(opened) {
    pause_for("a lead. {opened.plumber} walked away, though the records showed enough.")
  }
}

fn pause_for(alert: Str) {
  controls.pause()
  toasts.show("Paused for {alert}")
}
