// The season that's being played, and the clock that drives it.
import ../calendar
import ../season/season { Season }

// Its first morning has two empty bins and a false alarm, which makes a good introduction.
const first_seed = 4

pub table Pace | label: Str | hour: Duration {
  slow         | "1×"       | 1500ms
  brisk        | "3×"       | 500ms
  fast         | "12×"      | 125ms
}

pub var season = Season.at_handover(first_seed)
pub var is_playing = false
pub var pace = Pace.slow
pub var shows_shelves = false

pub live now = @season.now()

task run_clock {
  run while @is_playing
  restart on @pace

  loop {
    await sleep(@pace.hour)
    pass_hour()
  }
}

fn pass_hour() {
  @season.advance()
  if @season.is_over() { @is_playing = false }
}

pub fn play_or_pause() { @is_playing = not @is_playing and not @season.is_over() }
pub fn set_pace(chosen: Pace) { @pace = chosen }
pub fn show_shelves(is_shown: Bool) { @shows_shelves = is_shown }

pub fn skip_to_morning() {
  while not @season.is_over() {
    pass_hour()
    if calendar.is_morning(@season.now()) { break }
  }
}
