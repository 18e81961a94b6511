// The rows of the branch's books.
import fields
import ../calendar
import ../floor/peek
import ../floor/visit { Need }
import ../catalogue { Fitting }
import ../office/card { Card, Shipment, reorder_point }
import ../season/call { Call }
import ../season/credit
import ../season/season { Season }
import ./words

pub data SavedRow {
  hour: Int,
  plumber: Text,
  list: Text,
  // The table's filter makes a choice of each item in a list.
  lacking: List<Text>,
  thanks: Text,
  pence: Int,
}

pub data LostRow { hour: Int, plumber: Text, essentials: Text, lacking: Text, pence: Int }
pub data CallRow { hour: Int, plumber: Text, outcome: Text, pence: Int }
pub data CountRow { hour: Int, fitting: Text, recorded: Int, found: Int, change: Int }

pub data OrderRow {
  hour: Int,
  fitting: Text,
  source: Text,
  recorded: Int,
  on_order: Int,
  reorder_point: Int,
  quantity: Text,
  status: Text,
}

pub SavedRow is fields.Fields
pub LostRow is fields.Fields
pub CallRow is fields.Fields
pub CountRow is fields.Fields
pub OrderRow is fields.Fields

fn labels(fittings: [Fitting]) -> Text { fittings.map(it => it.label).join(", ") }

fn listed(list: Map<Fitting, Need>) -> Text {
  list.map((fitting, need) => words.units(need.quantity, fitting)).join(", ")
}

pub fn saved(season: Season) -> List<SavedRow> {
  season.calls.filter(call => call.fate() == :saved).map(call => {
    visit = season.visit(call.hour)
    SavedRow {
      hour: call.hour,
      plumber: words.plumber_and_job(visit),
      list: listed(visit.list.filter((fitting, _) => not peek.missing(call.here).has(fitting))),
      lacking: peek.missing(call.twin).map(it => "{it.label}"),
      thanks: thanks(season, call),
      pence: call.here.pence,
    }
  })
}

fn thanks(season: Season, call: Call) -> Text {
  decision = credit.decision_behind(season, call) else return "A knock-on effect"
  "The {decision.errand.name} on {calendar.date(decision.hour)}"
}

pub fn lost(season: Season, shows_shelves: Bool) -> List<LostRow> {
  season.calls.filter(call => not call.here.is_sold).map(call => {
    visit = season.visit(call.hour)
    LostRow {
      hour: call.hour,
      plumber: words.plumber_and_job(visit),
      essentials: listed(visit.list.filter((_, need) => need.is_essential)),
      lacking: if shows_shelves { labels(peek.missing(call.here)) } else { "Didn't say" },
      pence: visit.list.map((fitting, need) => need.quantity * fitting.pence).sum(),
    }
  })
}

pub fn calls(season: Season) -> List<CallRow> {
  season.calls.map(call => {
    visit = season.visit(call.hour)
    CallRow {
      hour: call.hour,
      plumber: words.plumber_and_job(visit),
      outcome: call.fate().label,
      pence: call.here.pence,
    }
  })
}

pub fn counts(season: Season) -> List<CountRow> {
  season.branch.bins.flat_map(bin => bin.card.counts().map(count => CountRow {
    hour: count.hour,
    fitting: bin.card.fitting.label,
    recorded: count.recorded,
    found: count.found(),
    change: count.correction,
  }))
}

// The order book has the vans too.
pub fn orders(season: Season) -> List<OrderRow> {
  season.branch.bins.flat_map(bin => {
    received = bin.card.received.map(it => order_row(bin.card, it, "Booked in"))
    received + bin.card.awaited.map(it => order_row(bin.card, it, "Due"))
  })
}

fn order_row(card: Card, shipment: Shipment, status: Str) -> OrderRow {
  OrderRow {
    hour: shipment.placed,
    fitting: card.fitting.label,
    source: shipment.source.label,
    recorded: shipment.recorded,
    on_order: shipment.on_order,
    reorder_point: reorder_point(card.fitting),
    quantity: "{shipment.cartons.with_noun("carton", "cartons")} of {card.fitting.carton}",
    status: "{status} {calendar.date_and_time(shipment.due)}",
  }
}
