// A drawer with one bin's whole story. The clock waits while it's open.
import fields
import icons { Icon }
import extra/data_table { column }
import widgets/dialog
import ../catalogue { Fitting }
import ../floor/bin { Bin }
import ../floor/peek
import ./controls
import ./errands { ErrandButton, Finding }
import ./fitting_picture { FittingPicture }
import ./log_row { Dated, Worded, signed, when, when_column, worded_column }
import ./log_table { LogTable }
import ./overlay
import ./peek_switch { PeekSwitch }
import ./session
import ./stock_chart { StockChart }
import ./verdict { Verdict }
import ./words

data ChangeRow { when: Worded, what: Text, change: Worded }
ChangeRow is fields.Fields

ChangeRow is Dated {
  fn hours(self) -> List<Int> { [@when.value] }
}

fn ChangeRow.new(hour: Int, what: Str, change: Int) -> ChangeRow {
  ChangeRow { when: when(hour), what, change: signed(change) }
}

const change_columns = [
  when_column("When"),
  column("what", "What", cell_class: "wrap"),
  worded_column("change", "Units"),
]

pub view BinSheet(fitting: Fitting) {
  live bin = session.season.branch.bin(fitting)

  <dialog.Sheet
    side={:right}
    class="bin-sheet"
    aria-label={fitting.label}
    on.close={overlay.close()}
  >
    <div class="stack">
      <header>
        <FittingPicture fitting={fitting} class="thumbnail"/>
        <div>
          <h2>{fitting.label}</h2>
          <p class="note">
            "Bin {fitting.bin_code()} · {words.money(fitting.pence)} each · cartons of {fitting.carton} · {fitting.lead_days} days to deliver"
          </p>
        </div>
        <button class="ghost icon" aria-label="Close" on.click={overlay.close()}>
          <Icon name={icons.x}/>
        </button>
      </header>
      <Figures bin={@bin}/>
      <StockChart bin={@bin}/>
      <Verdict fitting={fitting}/>
      <div class="row">
        <ErrandButton errand={:count} fitting={fitting}/>
        <ErrandButton errand={:transfer} fitting={fitting}/>
        <ErrandButton errand={:order} fitting={fitting}/>
      </div>
      <Finding fitting={fitting}/>
      <PeekSwitch/>
      if controls.shows_shelves { <Slips bin={@bin}/> }
      <Ledger bin={@bin}/>
    </div>
  </dialog.Sheet>
}

view Figures(bin: Bin) {
  <dl>
    <div><dt>"On record"</dt><dd>"{bin.card.recorded}"</dd></div>
    <div>
      <dt>"Real shelf"</dt>
      <dd class="real">
        if controls.shows_shelves { "{peek.shelf(bin)}" } else { "?" }
      </dd>
    </div>
    <div><dt>"On order"</dt><dd>"{bin.card.on_order()}"</dd></div>
    <div><dt>"Usual week"</dt><dd>"{bin.card.fitting.weekly_units}"</dd></div>
  </dl>
}

view Slips(bin: Bin) {
  live rows =
    peek.slips(bin).reversed().map(slip => ChangeRow(slip.hour, slip.mistake.label, slip.change))

  <section id="slips" class="stack">
    <h3 class="real">"What the office never saw"</h3>
    <LogTable
      rows={@rows}
      columns={change_columns}
      label="Slips"
      empty="Nobody has made a mistake with this bin."
      is_compact={true}
    />
  </section>
}

view Ledger(bin: Bin) {
  live rows = bin.card.ledger.reversed()
    .map(entry => ChangeRow(entry.hour, entry.movement.label, entry.change))

  <section id="ledger" class="stack">
    <h3>"Ledger"</h3>
    <LogTable rows={@rows} columns={change_columns} label="Ledger" empty="" is_compact={true}/>
  </section>
}
