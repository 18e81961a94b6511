// The wall of bins, as the records have it. With the real shelves shown, phantom stock fades out.
import icons { Icon }
import ../catalogue { Aisle, Fitting }
import ../office/card { reorder_point }
import ../office/watch { Concern }
import ../season/advice
import ./fitting_picture { FittingPicture }
import ./peek_switch { PeekSwitch }
import ./session
import ./words

const fullest_pile = 5

// How many pictures stand for this much stock. Only an empty bin has none.
fn pile_size(fitting: Fitting, units: Int) -> Int {
  (units * fullest_pile).ceil_div(reorder_point(fitting) + fitting.carton).clamp(0, fullest_pile)
}

table tag(concern: Concern) -> Str? {
  :silent     => "Silent"
  :below_zero => "Below zero"
  :quiet      => "Quiet"
  :routine    => none
}

pub view Wall() {
  <section class="wall dark" aria-label="Stockroom">
    <header>
      <h2>"Stockroom"</h2>
      <p>
        if session.shows_shelves {
          "Faded stock exists only on paper. The watch can't see this."
        } else {
          "As the records have it. Open any bin to count it."
        }
      </p>
      <PeekSwitch/>
    </header>
    for aisle in Aisle.all {
      <div class="aisle" role="group" aria-label={aisle.label}>
        for fitting in Fitting.all.filter(it => it.aisle() == aisle) {
          <BinFront fitting={fitting}/>
        }
      </div>
    }
  </section>
}

view BinFront(fitting: Fitting) {
  live bin = session.season.branch.bin(fitting)
  live concern = advice.reading(session.season, fitting).concern

  <button
    class="plain bin"
    on.click={session.open(:bin(fitting))}
    class.flagged={@concern.is_flagged}
    data-bin={fitting.name}
  >
    <span class="tags">
      if tag(@concern) is some(word) { <span class="tag concern">{word}</span> }
      if @bin.card.on_order() > 0 {
        <span class="tag coming"><Icon name={icons.truck}/>"+{@bin.card.on_order()}"</span>
      }
    </span>
    <Pile
      fitting={fitting}
      recorded={@bin.card.recorded}
      solid={if session.shows_shelves { @bin.shelf } else { @bin.card.recorded }}
    />
    if @bin.card.ledger.last() is some(entry)
        and entry.movement == :sale
        and entry.hour == session.now - 1 {
      <span class="just-sold" key={entry.hour}>{words.signed(entry.change)}</span>
    }
    <span class="front">
      <span class="name">{fitting.label}</span>
      <span class="code">{fitting.bin_code()}</span>
      if session.shows_shelves {
        <span
          class="real"
          class.adrift={@bin.shelf != @bin.card.recorded}
          class.bare={@bin.is_secretly_empty()}
        >
          "{@bin.shelf} real"
        </span>
      }
      <b class="recorded">"{@bin.card.recorded}"</b>
    </span>
  </button>
}

view Pile(fitting: Fitting, recorded: Int, solid: Int) {
  <span class="pile">
    for place in 0..pile_size(fitting, max(recorded, solid)) {
      <FittingPicture
        fitting={fitting}
        class={if place < pile_size(fitting, solid) { "piece" } else { "piece phantom" }}
      />
    }
  </span>
}
