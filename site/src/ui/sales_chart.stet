// The whole season at a glance: a column for each day, and a block in it for each plumber.
import ../calendar { days_a_week, hours_a_day, hours_a_week }
import ../season/call { Call, Fate }
import ./session
import ./words

table meaning(fate: Fate) -> Str {
  :sold     => "Sold either way"
  :saved    => "Saved by you"
  :knock_on => "Lost, though the twin sold it"
  :lost     => "Lost either way"
}

fn tip(call: Call) -> Text {
  visit = session.season.visit(call.hour)
  price = if call.here.is_sold { " {words.money(call.here.pence)}" } else { "" }
  "{calendar.date(call.hour)} · {words.plumber_and_job(visit)} · {call.fate().label}{price}"
}

pub view SalesChart() {
  <section class="panel">
    <header>
      <h2>"Every plumber, day by day"</h2>
      <p>
        "The same plumbers also call at a twin branch, where nobody counts. A sale is saved if they buy here and walk away there."
      </p>
    </header>
    <div class="weeks">
      for week in 0..calendar.weeks { <Week start={week * hours_a_week}/> }
    </div>
    <ul class="legend">
      for fate in Fate.all { <li><i class={fate.name}></i>{meaning(fate)}</li> }
    </ul>
  </section>
}

view Week(start: Int) {
  live calls = session.season.calls.filter(call => start <= call.hour < start + hours_a_week)
  live saved = @calls.count(call => call.fate() == :saved)
  live lost = @calls.count(call => not call.here.is_sold)

  <figure>
    <div class="days" aria-hidden="true">
      for day in 0..days_a_week {
        <Day calls={@calls.filter(call => calendar.day_of(call.hour - start) == day)}/>
      }
    </div>
    <figcaption>
      <b>"Week {calendar.week_of(start)}"</b>
      if start < calendar.handover {
        " before you, {@lost} lost"
      } else if not @calls.is_empty() {
        " {@saved} saved, {@lost} lost"
      }
    </figcaption>
  </figure>
}

view Day(calls: [Call]) {
  <div class="day">
    for call in calls.sorted_by(it => Int(it.fate())) {
      <i class={call.fate().name} data-tip={tip(call)}></i>
    }
    for _ in calls.size..hours_a_day { <i></i> }
  </div>
}
