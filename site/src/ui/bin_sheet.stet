// A drawer with one bin's whole story. The clock waits while it's open.
import fields
import icons { Icon }
import extra/data_table { column }
import widgets/dialog
import ../catalogue { Fitting }
import ../floor/bin { Bin }
import ../floor/peek
import ./controls
import ./errands { ErrandButton, Finding }
import ./fitting_picture { FittingPicture }
import ./log_table { LogTable, when_column }
import ./overlay
import ./peek_switch { PeekSwitch }
import ./session
import ./stock_chart { StockChart }
import ./verdict { Verdict }
import ./words

data ChangeRow { hour: Int, what: Text, change: Int }
ChangeRow is fields.Fields

const change_columns = [
  when_column("When"),
  column("what", "What", cell_class: "wrap"),
  column("change", "Units"),
]

pub view BinSheet(fitting: Fitting) {
  live bin = session.season.branch.bin(fitting)

  <dialog.Sheet
    side={:right}
    class="bin-sheet"
    aria-label={fitting.label}
    on.close={overlay.close()}
  >
    <div class="stack">
      <header>
        <FittingPicture fitting={fitting} class="thumbnail"/>
        <div>
          <h2>{fitting.label}</h2>
          <p class="note">
            "Bin {fitting.bin_code()} · {words.money(fitting.pence)} each · cartons of {fitting.carton} · {fitting.lead_days} days to deliver"
          </p>
        </div>
        <button class="ghost icon" aria-label="Close" on.click={overlay.close()}>
          <Icon name={icons.x}/>
        </button>
      </header>
      <Figures bin={@bin}/>
      <StockChart bin={@bin}/>
      <Verdict fitting={fitting}/>
      <div class="row">
        <ErrandButton errand={:count} fitting={fitting}/>
        <ErrandButton errand={:transfer} fitting={fitting}/>
        <ErrandButton errand={:order} fitting={fitting}/>
      </div>
      <Finding fitting={fitting}/>
      <PeekSwitch/>
      if controls.shows_shelves { <Slips bin={@bin}/> }
      <Ledger bin={@bin}/>
    </div>
  </dialog.Sheet>
}

view Figures(bin: Bin) {
  <dl>
    <div><dt>"On record"</dt><dd>"{bin.card.recorded}"</dd></div>
    <div>
      <dt>"Real shelf"</dt>
      <dd class="real">
        if controls.shows_shelves { "{peek.shelf(bin)}" } else { "?" }
      </dd>
    </div>
    <div><dt>"On order"</dt><dd>"{bin.card.on_order()}"</dd></div>
    <div><dt>"Usual week"</dt><dd>"{bin.card.fitting.weekly_units}"</dd></div>
  </dl>
}

view Slips(bin: Bin) {
  live rows = peek.slips(bin)
    .reversed()
    .map(slip => ChangeRow { hour: slip.hour, what: slip.mistake.label, change: slip.change })

  <section id="slips" class="stack">
    <h3 class="real">"What the office never saw"</h3>
    <LogTable
      rows={@rows}
      columns={change_columns}
      label="Slips"
      empty="Nobody has made a mistake with this bin."
      is_compact={true}
    />
  </section>
}

view Ledger(bin: Bin) {
  live rows = bin.card.ledger.reversed()
    .map(entry => ChangeRow { hour: entry.hour, what: entry.movement.label, change: entry.change })

  <section id="ledger" class="stack">
    <h3>"Ledger"</h3>
    <LogTable rows={@rows} columns={change_columns} label="Ledger" empty="" is_compact={true}/>
  </section>
}
