// A drawer with one bin's whole story. The clock waits while it's open.
import icons { Icon }
import widgets/dialog
import ../calendar
import ../catalogue { Fitting }
import ../floor/bin { Bin }
import ../office/watch
import ./errands { ErrandButton, Finding }
import ./fitting_picture { FittingPicture }
import ./peek_switch { PeekSwitch }
import ./session
import ./stock_chart { StockChart }
import ./words

pub view BinSheet(fitting: Fitting) {
  live bin = session.season.branch.bin(fitting)
  live reading = watch.assess(@bin.card, session.now)

  <dialog.Sheet
    side={:right}
    class="bin-sheet"
    aria-label={fitting.label}
    on.close={session.close_overlay()}
  >
    <div class="stack">
      <header>
        <FittingPicture fitting={fitting} class="thumbnail"/>
        <div>
          <h2>{fitting.label}</h2>
          <p class="note">
            "Bin {fitting.bin_code()} · {words.money(fitting.pence)} each · cartons of {fitting.carton} · {fitting.lead_days} days to deliver"
          </p>
        </div>
        <button class="ghost icon" aria-label="Close" on.click={session.close_overlay()}>
          <Icon name={icons.x}/>
        </button>
      </header>
      <Figures bin={@bin}/>
      <StockChart bin={@bin}/>
      <p id="verdict">
        <span class="badge" class.warning={@reading.concern.is_flagged}>
          {@reading.concern.label}
        </span>
        " {words.reason(@reading)} {words.coming(@bin.card)}"
      </p>
      <div class="row">
        <ErrandButton errand={:count} fitting={fitting}/>
        <ErrandButton errand={:transfer} fitting={fitting}/>
      </div>
      <Finding fitting={fitting}/>
      <PeekSwitch/>
      if session.shows_shelves { <Slips bin={@bin}/> }
      <Ledger bin={@bin}/>
    </div>
  </dialog.Sheet>
}

view Figures(bin: Bin) {
  <dl>
    <div><dt>"On record"</dt><dd>"{bin.card.recorded}"</dd></div>
    <div>
      <dt>"Real shelf"</dt>
      <dd class="real">
        if session.shows_shelves { "{bin.shelf}" } else { "?" }
      </dd>
    </div>
    <div><dt>"On order"</dt><dd>"{bin.card.on_order()}"</dd></div>
    <div><dt>"Usual week"</dt><dd>"{bin.card.fitting.weekly_units}"</dd></div>
  </dl>
}

view Slips(bin: Bin) {
  <h3 class="real">"What the office never saw"</h3>
  if bin.slips.is_empty() {
    <p class="note">"Nobody has made a mistake with this bin."</p>
  } else {
    <ul id="slips">
      for i, slip in bin.slips.reversed() key i {
        <Change hour={slip.hour} label={slip.mistake.label} units={slip.change}/>
      }
    </ul>
  }
}

view Ledger(bin: Bin) {
  <h3>"Ledger"</h3>
  <ul id="ledger">
    for i, entry in bin.card.ledger.reversed() key i {
      <Change hour={entry.hour} label={entry.movement.label} units={entry.change}/>
    }
  </ul>
}

view Change(hour: Int, label: Str, units: Int) {
  <li>
    <span class="muted">{calendar.date_and_time(hour)}</span>" {label} "<b>{words.signed(units)}</b>
  </li>
}
