import ./session

pub view PeekSwitch() {
  <label class="peek">
    <input
      type="checkbox"
      role="switch"
      checked={session.shows_shelves}
      on.change={session.show_shelves(checked)}
    />
    "Peek at the real shelves"
  </label>
}
