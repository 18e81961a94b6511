// The rows of the branch's books.
import fields
import ../calendar
import ../floor/peek
import ../floor/visit { Need }
import ../catalogue { Fitting }
import ../office/card { Card, Shipment, reorder_point }
import ../season/credit
import ../season/season { Decision, Season }
import ./log_row { Dated, Worded, money, signed, when }
import ./words

pub data SavedRow {
  when: Worded,
  plumber: Text,
  list: Text,
  // The table's filter makes a choice of each item in a list.
  lacking: List<Text>,
  thanks: Text,
  thanked_hour: Int?,
  worth: Worded,
}

pub data LostRow { when: Worded, plumber: Text, essentials: Text, lacking: Text, worth: Worded }
pub data CallRow { when: Worded, plumber: Text, outcome: Text, paid: Worded }
pub data CountRow { when: Worded, fitting: Text, recorded: Int, found: Int, change: Worded }

pub data OrderRow {
  when: Worded,
  fitting: Text,
  source: Text,
  recorded: Int,
  on_order: Int,
  reorder_point: Int,
  quantity: Text,
  status: Text,
  due_hour: Int,
}

pub SavedRow is fields.Fields
pub LostRow is fields.Fields
pub CallRow is fields.Fields
pub CountRow is fields.Fields
pub OrderRow is fields.Fields

pub SavedRow is Dated {
  fn hours(self) -> List<Int> {
    if @thanked_hour is some(thanked) { [@when.value, thanked] } else { [@when.value] }
  }
}

pub LostRow is Dated {
  fn hours(self) -> List<Int> { [@when.value] }
}

pub CallRow is Dated {
  fn hours(self) -> List<Int> { [@when.value] }
}

pub CountRow is Dated {
  fn hours(self) -> List<Int> { [@when.value] }
}

pub OrderRow is Dated {
  fn hours(self) -> List<Int> { [@when.value, @due_hour] }
}

fn labels(fittings: [Fitting]) -> Text { fittings.map(it => it.label).join(", ") }

fn listed(list: Map<Fitting, Need>) -> Text {
  list.map((fitting, need) => words.units(need.quantity, fitting)).join(", ")
}

pub fn saved(season: Season) -> List<SavedRow> {
  season.calls.filter(call => call.fate() == :saved).map(call => {
    visit = season.visit(call.hour)
    thanked = credit.decision_behind(season, call)
    SavedRow {
      when: when(call.hour),
      plumber: words.plumber_and_job(visit),
      list: listed(visit.list.filter((fitting, _) => not peek.missing(call.here).has(fitting))),
      lacking: peek.missing(call.twin).map(it => "{it.label}"),
      thanks: thanks(thanked),
      thanked_hour: thanked?.hour,
      worth: money(call.here.pence),
    }
  })
}

fn thanks(thanked: Decision?) -> Text {
  decision = thanked else return "A knock-on effect"
  "The {decision.errand.name} on {calendar.date(decision.hour)}"
}

pub fn lost(season: Season, shows_shelves: Bool) -> List<LostRow> {
  season.calls.filter(call => not call.here.is_sold).map(call => {
    visit = season.visit(call.hour)
    LostRow {
      when: when(call.hour),
      plumber: words.plumber_and_job(visit),
      essentials: listed(visit.list.filter((_, need) => need.is_essential)),
      lacking: if shows_shelves { labels(peek.missing(call.here)) } else { "Didn't say" },
      worth: money(visit.list.map((fitting, need) => need.quantity * fitting.pence).sum()),
    }
  })
}

pub fn calls(season: Season) -> List<CallRow> {
  season.calls.map(call => {
    visit = season.visit(call.hour)
    CallRow {
      when: when(call.hour),
      plumber: words.plumber_and_job(visit),
      outcome: call.fate().label,
      paid: money(call.here.pence),
    }
  })
}

pub fn counts(season: Season) -> List<CountRow> {
  season.branch.bins.flat_map(bin => bin.card.counts().map(count => CountRow {
    when: when(count.hour),
    fitting: bin.card.fitting.label,
    recorded: count.recorded,
    found: count.found(),
    change: signed(count.correction),
  }))
}

// The order book has the vans too.
pub fn orders(season: Season) -> List<OrderRow> {
  season.branch.bins.flat_map(bin => {
    received = bin.card.received.map(it => order_row(bin.card, it, "Booked in"))
    received + bin.card.awaited.map(it => order_row(bin.card, it, "Due"))
  })
}

fn order_row(card: Card, shipment: Shipment, status: Str) -> OrderRow {
  OrderRow {
    when: when(shipment.placed),
    fitting: card.fitting.label,
    source: shipment.source.label,
    recorded: shipment.recorded,
    on_order: shipment.on_order,
    reorder_point: reorder_point(card.fitting),
    quantity: "{shipment.cartons.with_noun("carton", "cartons")} of {card.fitting.carton}",
    status: "{status} {calendar.date_and_time(shipment.due)}",
    due_hour: shipment.due,
  }
}
