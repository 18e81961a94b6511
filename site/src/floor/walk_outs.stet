// What the counter tells the office about each plumber, so that it can keep its leads.
import ../calendar
import ../office/lead { Essential, Lead, Sale }
import ./stockroom { Stockroom }
import ./visit { Outcome, Visit }

// Whether these are just the plumber's essentials, each with what its card says.
spec fn are_essentials(lines: [Essential], room: Stockroom, visit: Visit) -> Bool {
  has_each = every fitting, need in visit.list {
    if need.is_essential {
      any line in lines { line.fitting == fitting }
    }
  }

  has_each and every line in lines {
    visit.list.get(line.fitting) is some(need)
      and need.is_essential
      and line.quantity == need.quantity
      and line.recorded == room.bin(line.fitting).card.recorded
      and line.deliveries == room.bin(line.fitting).card.received.size
  }
}

fn essentials(room: Stockroom, visit: Visit) -> List<Essential> {
  claim are_essentials(result, room, visit)

  visit.list
    .filter((_, need) => need.is_essential)
    .map((fitting, need) => Essential(room.bin(fitting).card, need.quantity))
}

spec fn is_on_record(room: Stockroom, visit: Visit) -> Bool {
  every fitting, need in visit.list {
    if need.is_essential { room.bin(fitting).card.recorded >= need.quantity }
  }
}

spec fn is_cleared(suspect: Essential, room: Stockroom, visit: Visit, is_sold: Bool) -> Bool {
  sold = if is_sold { room.supply(visit, suspect.fitting) } else { 0 }
  sold >= suspect.quantity and room.bin(suspect.fitting).card.received.size == suspect.deliveries
}

// Whether this is all that one plumber has done to the leads. `room` is as the plumber found it.
pub spec fn has_followed_up(
  leads: [Lead],
  before: [Lead],
  room: Stockroom,
  hour: Int,
  visit: Visit,
  is_sold: Bool,
) -> Bool {
  opens = not is_sold and is_on_record(room, visit)
  if leads.size != before.size + (if opens { 1 } else { 0 }) { return false }

  are_narrowed = every i, earlier in before {
    leads[i].narrows(earlier)
      and leads[i].solved_by == earlier.solved_by
      and every suspect in earlier.suspects {
        leads[i].suspects.has(suspect)
          == (hour + 1 < earlier.hour + calendar.hours_a_week
            and not is_cleared(suspect, room, visit, is_sold))
      }
  }

  opened = leads.get(before.size) else return are_narrowed
  are_narrowed
    and opened.hour == hour
    and opened.plumber == visit.plumber
    and opened.solved_by is none
    and opened.suspects == opened.essentials
    and are_essentials(opened.essentials, room, visit)
}

// Call this once the plumber has left. `records` is what the cards said before.
pub fn follow_up(
  edit leads: List<Lead>,
  room: Stockroom,
  records: [Int],
  hour: Int,
  visit: Visit,
  is_sold: Bool,
) {
  claim every before: Stockroom {
    if room.has_served(before, hour, visit, is_sold) and records == before.records() {
      has_followed_up(leads, old leads, before, hour, visit, is_sold)
    }
  }

  sales = room.bins.map(bin => Sale(bin.card, records[Int(bin.card.fitting)]))
  for edit earlier in leads { earlier.pass_hour(sales, hour + 1) }
  if not is_sold and lead.open(hour, visit.plumber, essentials(room, visit)) is some(opened) {
    leads.push(opened)
  }
}

// Whether this suspect's shelf really had too little for the plumber. The office is never told.
pub spec fn was_short(suspect: Essential, walk_out: Outcome) -> Bool {
  walk_out.missing.has(suspect.fitting)
}

// Whether each suspect that was short still is, unless it has had a delivery since.
pub spec fn stays_short(followed: Lead, walk_out: Outcome, room: Stockroom) -> Bool {
  opaque

  every suspect in followed.suspects {
    bin = room.bin(suspect.fitting)
    since = bin.card.received.size - suspect.deliveries
    since >= 0 and if was_short(suspect, walk_out) and since == 0 { bin.shelf < suspect.quantity }
  }
}

pub proof fn only_a_delivery_helps(
  followed: Lead,
  walk_out: Outcome,
  room: Stockroom,
  before: Stockroom,
) {
  require stays_short(followed, walk_out, before) and room.gains_only_by_delivery(before)
  claim stays_short(followed, walk_out, room)
}
