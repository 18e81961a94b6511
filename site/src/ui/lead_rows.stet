// The rows of the book of leads. Unlike the other books' rows, these may not peek.
import fields
import ../calendar
import ../office/lead { Lead }
import ../season/advice
import ../season/season { Season }
import ./log_row { Dated, Worded, when }
import ./words

pub data LeadRow {
  when: Worded,
  plumber: Text,
  essentials: Text,
  state: Text,
  detail: Text,
  solved_hour: Int?,
}

pub LeadRow is fields.Fields

pub LeadRow is Dated {
  fn hours(self) -> List<Int> {
    if @solved_hour is some(solved) { [@when.value, solved] } else { [@when.value] }
  }
}

pub fn all(season: Season) -> List<LeadRow> { advice.leads(season).map(row_for) }

fn row_for(lead: Lead) -> LeadRow {
  (state, detail) = match lead.state() {
    :open => ("Open", "Suspects {lead.suspects.map(it => it.fitting.label).join(", ")}")
    :solved(count) => (
      "Solved",
      "The count of {count.fitting.label} on {calendar.date_and_time(count.hour)} ({words.signed(count.change)})",
    )
    :cold => ("Cold", "No suspects")
  }

  essentials = lead.essentials.map(it => words.units(it.quantity, it.fitting)).join(", ")
  LeadRow {
    when: when(lead.hour),
    plumber: lead.plumber,
    essentials,
    state,
    detail,
    solved_hour: lead.solved_by?.hour,
  }
}
