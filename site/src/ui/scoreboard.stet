import ../calendar
import ./session
import ./words

// There's no score until the clock has run, so until then this says what to do.
pub view Scoreboard() {
  <section class="panel scoreboard" aria-label="Score">
    if session.now == calendar.handover { <Welcome/> } else { <Figures/> }
  </section>
}

view Welcome() {
  <h2>"The records say it's in stock. So why are plumbers walking out?"</h2>
  <p>
    "You're the new branch manager. One missing fitting loses a whole sale, and a bin that's secretly empty is never reordered. It just goes silent."
  </p>
  <p><b>"Count the bins below, transfer what's missing, and press Play."</b></p>
}

view Figures() {
  <dl>
    score = session.score
    <div class="saved">
      <dt>"Whole sales saved"</dt>
      <dd>"{score.saved}"</dd>
      <dd class="note">"worth {words.money(score.saved_pence)}"</dd>
    </div>
    <div class="lost">
      <dt>"Walked away"</dt>
      <dd>"{score.walked}"</dd>
      <dd class="note">"against {score.twin_walked} without you"</dd>
    </div>
    <div>
      <dt>"Spent"</dt>
      <dd>{words.money(score.spent())}</dd>
      <dd class="note">{words.errands(score)}</dd>
    </div>
    <div>
      <dt>"Profit added"</dt>
      <dd>{words.money(score.profit())}</dd>
      <dd class="note">"extra margin, less spending"</dd>
    </div>
  </dl>
}
