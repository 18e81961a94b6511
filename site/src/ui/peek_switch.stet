import ./controls

pub view PeekSwitch() {
  <label class="peek">
    <input
      type="checkbox"
      role="switch"
      checked={controls.shows_shelves}
      on.change={controls.show_shelves(checked)}
    />
    "Peek at the real shelves"
  </label>
}
