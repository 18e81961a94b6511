import icons { Icon }
import ../calendar
import ./clock { Pace }
import ./controls
import ./overlay
import ./session

pub view TopBar() {
  <header class="dark">
    <hgroup>
      <p>"Trade Counter"</p>
      <h1>"Stock Watch"</h1>
    </hgroup>
    <Today/>
    <Controls/>
  </header>
}

view Today() {
  <div class="today">
    <p id="clock">
      if session.season.is_over() {
        "The season is over"
      } else {
        "{calendar.weekday(session.now)} {calendar.clock(session.now)}"
        <span>" week {calendar.week_of(session.now)} of {calendar.weeks}"</span>
      }
    </p>
    <div class="track"><div style.width="{100 * session.now / calendar.season_end}%"></div></div>
  </div>
}

view Controls() {
  <div class="controls">
    <button
      class="primary play"
      disabled={session.season.is_over()}
      on.click={clock.play_or_pause()}
    >
      if controls.is_playing {
        <Icon name={icons.pause}/>"Pause"
      } else {
        <Icon name={icons.play}/>"Play"
      }
    </button>
    <div class="segmented" role="group" aria-label="Speed">
      for pace in Pace.all {
        <button aria-pressed={pace == clock.pace} on.click={clock.set_pace(pace)}>
          {pace.label}
        </button>
      }
    </div>
    <button
      aria-label="Next morning"
      disabled={session.season.is_over()}
      on.click={clock.skip_to_morning()}
    >
      <Icon name={icons.skip_forward}/><span class="wide-only">"Next morning"</span>
    </button>
    <button
      class="ghost icon"
      aria-label="New season"
      data-tip="New season"
      on.click={session.start_new_season()}
    >
      <Icon name={icons.rotate_ccw}/>
    </button>
    <button
      class="ghost icon"
      aria-label="How it works"
      data-tip="How it works"
      on.click={overlay.open(:guide)}
    >
      <Icon name={icons.info}/>
    </button>
  </div>
}
