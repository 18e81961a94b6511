import widgets/dialog
import widgets/shortcuts
import ../office/card { van_hours }
import ../office/watch
import ../season/score { margin_percent }
import ../season/season { Errand }
import ./keys
import ./overlay
import ./words

pub view Guide() {
  <dialog.Dialog class="guide" aria-label="How the branch works" on.close={overlay.close()}>
    <div class="stack">
      <h2 tabindex="-1" autofocus>"How the branch works"</h2>
      <p>
        <b>"Records drift. "</b>
        "Pickers reach into the wrong bin, and cartons are booked in that never came. Reordering goes by the record, so an empty bin with a healthy record stays empty."
      </p>
      <p>
        <b>"Silence gives it away. "</b>
        "A bin is flagged when it has stock on record but has missed {watch.suspicious_from / 100} of its usual sales. Some flags are bad luck, and some bins are silent because a fitting that's bought with them has run out."
      </p>
      <p>
        <b>"A walk-out can be a lead. "</b>
        "If the records showed enough of every essential, one of them is wrong. They become suspects and share one point, and the bins with most points head the morning's list. One sale of the quantity asked clears a suspect, unless stock has been booked in since."
      </p>
      <p>
        <b>"Count a suspect to settle it. "</b>
        "If the correction shows that there was too little for that plumber, the lead is solved. Otherwise that suspect is dropped. A lead goes cold with no suspect left, or after a week. They're all in the Leads book."
      </p>
      <p>
        <b>"A count mends the record. "</b>
        "It costs {words.fee(Errand.count.pence)}, and you have {Errand.count.most_a_day} a day. Each morning, whole cartons are ordered for any shortage that isn't already on order."
      </p>
      <p>
        <b>"A transfer bridges the wait. "</b>
        "For {words.fee(Errand.transfer.pence)}, a van brings one carton in {van_hours} trading hours. You have {Errand.transfer.most_a_day} a day."
      </p>
      <p>
        <b>"Order now, and don't wait for morning. "</b>
        "For {words.fee(Errand.order.pence)}, this button rings the supplier for a bin that's below its reorder point, counting what's already on order. The cartons take their usual days, and come at the hour when you rang. You have {Errand.order.most_a_day} a day."
      </p>
      <p>
        <b>"A twin keeps score. "</b>
        "It meets the same plumbers and the same mistakes, and never counts. Your profit is {margin_percent}% of what you take beyond it, less what you spend."
      </p>
      <shortcuts.Sheet commands={keys.commands} class="wide-only"/>
      <button class="primary" on.click={overlay.close()}>"Back to the counter"</button>
    </div>
  </dialog.Dialog>
}
