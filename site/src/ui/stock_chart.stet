// One bin's stock over the season: its record, and for a peek, its real shelf.
import ../calendar { hours_a_week }
import ../floor/bin { Bin, Level }
import ../floor/peek
import ../office/card { reorder_point }
import ./controls
import ./session
import ./verdict { Silence }

// The drawing is in hours across and units up, and is stretched to fit its box.
fn steps(levels: [Level], until: Int) -> Text {
  first = levels.first() else return ""
  "M{first.hour} {-first.units}"
    + levels[1..].map(it => "H{it.hour}V{-it.units}").join("")
    + "H{until}"
}

expect steps([Level { hour: 0, units: 5 }, Level { hour: 3, units: -1 }], 9) == "M0 -5H3V1H9"

pub view StockChart(bin: Bin) {
  live recorded = bin.recorded_history()

  // Without a peek this is empty, so that not even the scale gives the shelf away.
  live real = if controls.shows_shelves { peek.real_history(bin) } else { List<Level>() }
  live point = reorder_point(bin.card.fitting)
  live levels = (@recorded + @real).map(level => level.units)
  live top = max(@levels.max() else 0, @point)
  live bottom = min(@levels.min() else 0, 0)
  live weeks = min(calendar.week_of(session.now), calendar.weeks)

  <figure>
    <div class="units"><span>"{@top}"</span><span>"{@bottom}"</span></div>
    <svg
      viewBox="0 {-@top} {@weeks * hours_a_week} {@top - @bottom}"
      preserveAspectRatio="none"
      role="img"
      aria-label="Stock of {bin.card.fitting.label} over the season"
    >
      <Silence class="silence" fitting={bin.card.fitting} top={@top} bottom={@bottom}/>
      <path class="axis" d="M0 0H{@weeks * hours_a_week}"/>
      for week in 0..=@weeks {
        <path class="axis" d="M{week * hours_a_week} {-@top}V{-@bottom}"/>
      }
      <path class="reorder" d="M0 {-@point}H{@weeks * hours_a_week}"/>
      if not @real.is_empty() { <path class="shelf" d={steps(@real, session.now)}/> }
      <path class="record" d={steps(@recorded, session.now)}/>
      for count in bin.card.counts() key count.hour {
        <path class="count" d="M{count.hour} {-count.found()}h0.01"/>
      }
    </svg>
    <div class="dates">
      for week in 1..=@weeks { <span>"wk {week}"</span> }
    </div>
  </figure>
  <ul class="legend">
    <li><i class="record"></i>"Record"</li>
    if controls.shows_shelves { <li><i class="shelf"></i>"Real shelf"</li> }
    <li><i class="reorder"></i>"Reorder below {@point}"</li>
    <li><i class="silence"></i>"Silence"</li>
    <li><i class="count"></i>"Count"</li>
  </ul>
}
