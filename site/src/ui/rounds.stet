// The manager's list for the day: the bins to count, and the ones worth a transfer.
import ../calendar
import ../catalogue { Fitting }
import ../office/card { van_hours }
import ../office/watch { Reading }
import ../season/advice
import ./errands { ErrandButton, Finding }
import ./fitting_picture { FittingPicture }
import ./session { OnFlag }
import ./words

live running_out = advice.running_out(session.season)

pub view Rounds() {
  <section class="panel rounds" aria-label="Today's rounds" tabindex="-1">
    <header>
      <h2>"Count today"</h2>
      <p id="counts-left">
        "{session.season.left_today(:count).with_noun("count", "counts")} left"
      </p>
    </header>
    <ul id="suggestions">
      for reading in session.season.suggestions { <Suggestion reading={reading}/> }
    </ul>
    <header>
      <h2>"Running out"</h2>
      <p id="transfers-left">
        "{session.season.left_today(:transfer).with_noun("transfer", "transfers")} left"
      </p>
    </header>
    if @running_out.is_empty() {
      <p class="note">
        "No other bin, if the records are right. A van can fetch a carton in {van_hours} hours."
      </p>
    } else {
      <ul id="running-out">
        for fitting in @running_out { <Shortage fitting={fitting}/> }
      </ul>
    }
    <label>
      "On a flagged morning"
      <select
        aria-describedby="on-lead"
        value={session.on_flag}
        on.change={session.set_on_flag(value)}
      >
        for choice in OnFlag.all { <option value={choice.name}>{choice.label}</option> }
      </select>
    </label>
    <p id="on-lead" class="note">"This also applies when a lead opens."</p>
  </section>
}

view Suggestion(reading: Reading) {
  live has_sold_today = session.season.branch.bin(reading.fitting).card.ledger.any(
    entry => entry.movement == :sale and calendar.day_of(entry.hour) == calendar.day_of(session.now)
  )

  <li>
    <FittingPicture fitting={reading.fitting} class="thumbnail"/>
    <div>
      <h3>{reading.fitting.label}</h3>
      <span class="badge" class.warning={reading.concern.is_flagged}>
        if reading.concern == :routine { "Routine" } else { {reading.concern.label} }
      </span>
      <p class="note">
        {words.reason(reading)} if @has_sold_today { <b>" It has sold since this morning."</b> }
      </p>
      if session.season.done_today(:count).has(reading.fitting) {
        <Finding fitting={reading.fitting}/>
      } else {
        <ErrandButton errand={:count} fitting={reading.fitting}/>
      }
      if advice.offers_transfer(session.season, reading.fitting) {
        <TransferOffer fitting={reading.fitting}/>
      }
    </div>
  </li>
}

view Shortage(fitting: Fitting) {
  <li>
    <FittingPicture fitting={fitting} class="thumbnail"/>
    <div><h3>{fitting.label}</h3><TransferOffer fitting={fitting}/></div>
  </li>
}

view TransferOffer(fitting: Fitting) {
  live card = session.season.branch.bin(fitting).card

  <p class="note shortage">"{@card.recorded} on record. {words.coming(@card, session.now)}"</p>
  <ErrandButton errand={:transfer} fitting={fitting}/>
}
