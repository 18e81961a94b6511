// The wall of bins, as the records have it.
import icons { Icon }
import ../catalogue { Aisle, Fitting }
import ../season/advice
import ./controls
import ./overlay
import ./peek_switch { PeekSwitch }
import ./pile { Pile, RealCount }
import ./session
import ./words

pub view Wall() {
  <section class="wall dark" aria-label="Stockroom">
    <header>
      <h2>"Stockroom"</h2>
      <p>
        if controls.shows_shelves {
          "Faded stock exists only on paper. The watch can't see this."
        } else {
          "As the records have it. Open any bin to count it."
        }
      </p>
      <PeekSwitch/>
    </header>
    for aisle in Aisle.all {
      <div class="aisle" role="group" aria-label={aisle.label}>
        for fitting in Fitting.all.filter(it => it.aisle() == aisle) {
          <BinFront fitting={fitting}/>
        }
      </div>
    }
  </section>
}

view BinFront(fitting: Fitting) {
  live bin = session.season.branch.bin(fitting)
  live reading = advice.reading(session.season, fitting)

  <button
    class="plain bin"
    on.click={overlay.open(:bin(fitting))}
    class.flagged={@reading.concern.is_flagged}
    data-bin={fitting.name}
  >
    <span class="tags">
      if @reading.concern.on_wall is some(word) { <span class="tag concern">{word}</span> }
      if @bin.card.on_order() > 0 {
        <span class="tag coming"><Icon name={icons.truck}/>"+{@bin.card.on_order()}"</span>
      }
    </span>
    if @reading.suspicion is some(suspicion) {
      <span class="tag points">{words.points(suspicion.parts)}</span>
    }
    <Pile bin={@bin}/>
    if @bin.card.ledger.last() is some(entry)
        and entry.movement == :sale
        and entry.hour == session.now - 1 {
      <span class="just-sold" key={entry.hour}>{words.signed(entry.change)}</span>
    }
    <span class="front">
      <span class="name">{fitting.label}</span>
      <span class="code">{fitting.bin_code()}</span>
      if controls.shows_shelves { <RealCount bin={@bin}/> }
      <b class="recorded">"{@bin.card.recorded}"</b>
    </span>
  </button>
}
