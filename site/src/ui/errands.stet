// The controls for a count, a transfer or an order, wherever one is offered.
import icons { Icon }
import ../calendar
import ../catalogue { Fitting }
import ../season/season { Errand }
import ./session
import ./words

table verb(errand: Errand) -> Str {
  :count    => "Count"
  :transfer => "Transfer"
  :order    => "Order"
}

table icon(errand: Errand) -> icons.Drawing {
  :count    => icons.clipboard_check
  :transfer => icons.truck
  :order    => icons.phone
}

// While the errand can't be run, the button says why.
pub view ErrandButton(errand: Errand, fitting: Fitting, is_brief: Bool = false) {
  live refusal = session.season.refusal(errand, fitting)

  <button
    class="small"
    aria-label="{verb(errand)} {fitting.label}"
    disabled={@refusal is not none}
    on.click={session.run_errand(errand, fitting)}
  >
    <Icon name={icon(errand)}/>
    match (@refusal, errand) {
      (some(why), _) => "{words.refusal(why)}"
      (none, :count) if is_brief => "Count · {words.fee(errand.pence)}"
      (none, :count) => "Count this bin · {words.fee(errand.pence)}"
      (none, :transfer) => "Transfer {fitting.carton} urgently · {words.fee(errand.pence)}"
      (none, :order) => {
        cartons = session.season.branch.bin(fitting).card.cartons_short()
        "Order {cartons * fitting.carton} now · {words.fee(errand.pence)}"
      }
    }
  </button>
}

// What today's count of this bin found, if there was one.
pub view Finding(fitting: Fitting, is_named: Bool = false) {
  count = session.season.branch.bin(fitting).card.counts().last() else return

  if calendar.is_today(count.hour, session.now) {
    <p class="finding" class.bare={count.found() == 0} role="status">
      if is_named { "{fitting.label}: " }
      {words.finding(count)}
    </p>
  }
}
