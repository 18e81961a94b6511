// The parts of a bin's front that a peek changes. They're kept apart from its flag, which may not
// depend on the shelf.
import ../catalogue { Fitting }
import ../floor/bin { Bin }
import ../floor/peek
import ../office/card { reorder_point }
import ./controls
import ./fitting_picture { FittingPicture }

const fullest_pile = 5

// How many pictures stand for this much stock. Only an empty bin has none.
fn pile_size(fitting: Fitting, units: Int) -> Int {
  (units * fullest_pile).ceil_div(reorder_point(fitting) + fitting.carton).clamp(0, fullest_pile)
}

expect [-3, 0, 1, 26, 900].map(units => pile_size(:flux, units)) == [0, 0, 1, 5, 5]

// With the real shelves shown, phantom stock fades out.
pub view Pile(bin: Bin) {
  live fitting = bin.card.fitting
  live solid = if controls.shows_shelves { peek.shelf(bin) } else { bin.card.recorded }

  <span class="pile">
    for place in 0..pile_size(@fitting, max(bin.card.recorded, @solid)) {
      <FittingPicture
        fitting={@fitting}
        class={if place < pile_size(@fitting, @solid) { "piece" } else { "piece phantom" }}
      />
    }
  </span>
}

pub view RealCount(bin: Bin) {
  <span
    class="real"
    class.adrift={peek.shelf(bin) != bin.card.recorded}
    class.bare={peek.is_secretly_empty(bin)}
  >
    "{peek.shelf(bin)} real"
  </span>
}
