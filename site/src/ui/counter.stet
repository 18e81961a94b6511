// What's going on at the counter: today's deliveries, and the latest plumber's list.
import ../calendar
import ../floor/peek
import ../season/call { Call }
import ./controls
import ./counter_scene { CounterScene }
import ./session
import ./words

live goods_in = session.season.branch.bins.flat_map(bin => {
  today = bin.card.received.filter(it => calendar.is_today(it.due, session.now))
  today.map(it => words.units(it.cartons * bin.card.fitting.carton, bin.card.fitting))
})

pub view Counter() {
  <section class="panel counter" aria-label="The counter">
    <div class="scene">
      <CounterScene/>
      <p id="goods-in" class="note">
        <b>"Booked in today: "</b>
        if @goods_in.is_empty() { "nothing" } else { {@goods_in.join(", ")} }
      </p>
    </div>
    if session.season.calls.last() is some(call) { <Ticket call={call}/> }
  </section>
}

// A plumber doesn't say which fitting was missing, so only a peek shows that.
view Ticket(call: Call) {
  live visit = session.season.visit(call.hour)

  <div id="ticket">
    <h2>{words.plumber_and_job(@visit)}</h2>
    <p class="note">"{calendar.date_and_time(call.hour)} · essentials in bold"</p>
    <ul>
      for fitting, need in @visit.list {
        <li class.essential={need.is_essential}>
          {words.units(need.quantity, fitting)}
          if peek.missing(call.here).has(fitting) {
            if controls.shows_shelves { <span class="danger">" short"</span> }
          } else if call.here.is_sold {
            <span>" {words.money(need.quantity * fitting.pence)}"</span>
          }
        </li>
      }
    </ul>
    <p class="total {call.fate().name}">
      {call.fate().label}<span>" {words.money(call.here.pence)}"</span>
    </p>
  </div>
}
