// The manager's list for the day: the bins to count, and the ones worth a transfer or an order.
import ../catalogue { Fitting }
import ../office/card { van_hours }
import ../office/watch { Reading }
import ../season/advice
import ./controls { OnAlert }
import ./errands { ErrandButton, Finding }
import ./fitting_picture { FittingPicture }
import ./session
import ./words

live other_suspects = advice.unlisted_suspects(session.season)

live others_counted =
  session.season.done_today(:count).filter(it => not advice.is_listed(session.season, it))

live running_out = advice.running_out(session.season)

pub view Rounds() {
  <section class="panel rounds" aria-label="Today's rounds" tabindex="-1">
    <header>
      <h2>"Count today"</h2>
      <p id="counts-left">
        "{session.season.left_today(:count).with_noun("count", "counts")} left"
      </p>
    </header>
    <ul id="suggestions">
      for listed in session.season.suggestions { <Suggestion listed={listed}/> }
    </ul>
    if not @other_suspects.is_empty() {
      <header>
        <h2>"Also suspected"</h2>
        <p>{@other_suspects.size.with_noun("bin", "bins")}</p>
      </header>
      <ul id="suspects">
        for reading in @other_suspects { <Suspect reading={reading}/> }
      </ul>
    }
    // A count takes its suspect's row away, so what it found is said here.
    for fitting in @others_counted { <Finding fitting={fitting} is_named={true}/> }
    <header>
      <h2>"Running out"</h2>
      <p>
        <span id="transfers-left">
          "{session.season.left_today(:transfer).with_noun("transfer", "transfers")} left"
        </span>
        " · "
        <span id="orders-left">
          "{session.season.left_today(:order).with_noun("order", "orders")} left"
        </span>
      </p>
    </header>
    if @running_out.is_empty() {
      <p class="note">
        "No other bin, if the records are right. A van can fetch a carton in {van_hours} hours."
      </p>
    } else {
      <ul id="running-out">
        for fitting in @running_out { <Shortage fitting={fitting}/> }
      </ul>
    }
    <label>
      "On a flagged morning"
      <select
        aria-describedby="on-lead"
        value={controls.on_alert}
        on.change={session.choose_on_alert(value)}
      >
        for choice in OnAlert.all { <option value={choice.name}>{choice.label}</option> }
      </select>
    </label>
    <p id="on-lead" class="note">"This also applies when a lead opens."</p>
  </section>
}

view Suggestion(listed: Reading) {
  live row = advice.row(session.season, listed)

  <li>
    <FittingPicture fitting={listed.fitting} class="thumbnail"/>
    <div>
      <h3>{listed.fitting.label}</h3>
      match @row.grounds {
        :reason(reading) => <Reason reading={reading} has_sold={@row.has_sold_today}/>
        :let_off(still_flagged) => {
          <span class="badge">"No longer suspected"</span>
          if still_flagged is some(reading) {
            <Reason reading={reading} has_sold={@row.has_sold_today}/>
          } else {
            <Note text="No open lead points to it now." has_sold={@row.has_sold_today}/>
          }
        }
        :counted => <span class="badge">"Counted"</span>
      }
      if @row.is_counted {
        <Finding fitting={listed.fitting}/>
      } else {
        <ErrandButton errand={:count} fitting={listed.fitting}/>
      }
      if advice.offers_transfer(session.season, listed.fitting) {
        <TransferOffer fitting={listed.fitting}/>
      }
    </div>
  </li>
}

view Reason(reading: Reading, has_sold: Bool) {
  <span class="badge" class.warning={reading.concern.is_flagged}>{reading.concern.on_list}</span>
  <Note text={words.reason(reading)} has_sold={has_sold}/>
}

view Note(text: Str, has_sold: Bool) {
  <p class="note">
    {text}
    if has_sold { <b>" It has sold since this morning."</b> }
  </p>
}

view Suspect(reading: Reading) {
  <li>
    <div>
      <h3>{reading.fitting.label}</h3>
      if reading.suspicion is some(suspicion) { <p class="note">{words.walk_outs(suspicion)}</p> }
    </div>
    <ErrandButton errand={:count} fitting={reading.fitting} is_brief={true}/>
  </li>
}

view Shortage(fitting: Fitting) {
  <li>
    <FittingPicture fitting={fitting} class="thumbnail"/>
    <div><h3>{fitting.label}</h3><TransferOffer fitting={fitting}/></div>
  </li>
}

view TransferOffer(fitting: Fitting) {
  live card = session.season.branch.bin(fitting).card

  <p class="note shortage">"{@card.recorded} on record. {words.coming(@card, session.now)}"</p>
  <ErrandButton errand={:transfer} fitting={fitting}/>
  <ErrandButton errand={:order} fitting={fitting}/>
}
