// What the watch makes of one bin, for its sheet. Unlike the sheet, this may not peek.
import ../catalogue { Fitting }
import ../season/advice
import ./session
import ./words

pub view Verdict(fitting: Fitting) {
  live card = session.season.branch.bin(fitting).card
  live reading = advice.reading(session.season, fitting)

  <p id="verdict">
    <span class="badge" class.warning={@reading.concern.is_flagged}>
      {@reading.concern.on_sheet}
    </span>
    " {words.reason(@reading)} {words.coming(@card, session.now)}"
  </p>
}

// Shades the hours of a silence on the bin's chart, from `top` units down to `bottom`.
pub view Silence(fitting: Fitting, top: Int, bottom: Int, ...rect) {
  live reading = advice.reading(session.season, fitting)

  if @reading.card_concern is :silent | :quiet {
    <rect
      x={session.now - @reading.silent_hours}
      y={-top}
      width={@reading.silent_hours}
      height={top - bottom}
      ...
    />
  }
}
