// What the manager's watch has been worth, measured against the unwatched twin.
import ./call { Call, Fate }
import ./season { Errand, Season }

pub const margin_percent = 40

pub data Score {
  saved: Int,
  saved_pence: Int,
  knock_on: Int,
  knock_on_pence: Int,
  walked: Int,
  twin_walked: Int,
  // This also has the extras that one branch could add to a ticket and the other couldn't.
  extra_takings: Int,
  counts: Int,
  transfers: Int,
  own_orders: Int,
}

fn number_of(calls: [Call], fate: Fate) -> Int { calls.count(call => call.fate() == fate) }

// Scores the plumbers who came from the hour `since` on.
pub fn Score.new(season: Season, since: Size) -> Score {
  // The sales that are called saved, less the knock-on losses, are exactly the lead over the twin.
  claim result.saved - result.knock_on == result.twin_walked - result.walked
  claim result.walked == season.calls[since..].count(call => not call.here.is_sold)
  claim result.twin_walked == season.calls[since..].count(call => not call.twin.is_sold)

  // A sale is only called saved if the plumber bought here and walked away there.
  spec saved = season.calls[since..].filter(call => call.here.is_sold and not call.twin.is_sold)
  claim result.saved == saved.size and result.saved_pence == saved.sum(call => call.here.pence)

  // She's charged once for each errand, and gets no credit for doing nothing.
  claim result.spent() == season.decisions.sum(it => it.errand.pence)
  claim if season.decisions.is_empty() { result.saved == 0 and result.profit() == 0 }

  calls = season.calls[since..]
  Score {
    saved: number_of(calls, :saved),
    saved_pence: calls.filter(call => call.fate() == :saved).sum(call => call.here.pence),
    knock_on: number_of(calls, :knock_on),
    knock_on_pence: calls.filter(call => call.fate() == :knock_on).sum(call => call.twin.pence),
    walked: calls.count(call => not call.here.is_sold),
    twin_walked: calls.count(call => not call.twin.is_sold),
    extra_takings: calls.sum(call => call.here.pence - call.twin.pence),
    counts: season.decisions.count(it => it.errand == :count),
    transfers: season.decisions.count(it => it.errand == :transfer),
    own_orders: season.decisions.count(it => it.errand == :order),
  }
}

pub fn Score.extras_pence(self) -> Int { @extra_takings - @saved_pence + @knock_on_pence }
pub fn Score.margin(self) -> Int { @extra_takings * margin_percent / 100 }

pub fn Score.spent(self) -> Int {
  @counts * Errand.count.pence
    + @transfers * Errand.transfer.pence
    + @own_orders * Errand.order.pence
}

pub fn Score.profit(self) -> Int { @margin() - @spent() }
