// The rows of the book of leads. Unlike the other books' rows, these may not peek.
import fields
import ../calendar
import ../office/lead { Lead }
import ../season/advice
import ../season/season { Season }
import ./words

pub data LeadRow { hour: Int, plumber: Text, essentials: Text, state: Text, detail: Text }
pub LeadRow is fields.Fields

pub fn all(season: Season) -> List<LeadRow> { advice.leads(season).map(row_for) }

fn row_for(lead: Lead) -> LeadRow {
  (state, detail) = match lead.state() {
    :open => ("Open", "Suspects {lead.suspects.map(it => it.fitting.label).join(", ")}")
    :solved(count) => (
      "Solved",
      "The count of {count.fitting.label} on {calendar.date_and_time(count.hour)} ({words.signed(count.change)})",
    )
    :cold => ("Cold", "No suspects")
  }

  essentials = lead.essentials.map(it => words.units(it.quantity, it.fitting)).join(", ")
  LeadRow { hour: lead.hour, plumber: lead.plumber, essentials, state, detail }
}
