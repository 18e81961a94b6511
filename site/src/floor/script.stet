// All of a season's luck, drawn in advance. Every branch that plays the same script meets the same
// plumbers and the same mistakes, so any difference between them is down to the manager.
import random { Rng }
import ../calendar
import ../catalogue { Fitting }
import ../office/card { reorder_point }
import ./jobs
import ./stockroom { Stockroom, Stocktake }
import ./visit { Need, Pick, Visit }

// Mistakes are more common than in a real branch, so that a few weeks have several.
const wrong_pick_chance = 0.025
const miscounted_pick_chance = 0.03
const short_delivery_chance = 0.07
const bad_stocktakes = 2

const extra_chance = 0.7

const plumbers: List<Text> = [
  "Aisha", "Baz", "Carys", "Dev", "Eoin", "Femi", "Gosia", "Hamish", "Imran", "Jo", "Kwame",
  "Lorna", "Marek", "Nadia", "Owen", "Priya", "Ray", "Shona", "Tariq", "Val",
]

pub data Script {
  seed: Int,
  opening: Stockroom,
  // There's one for each hour.
  visits: List<Visit>,
  // Which of each fitting's deliveries lack a carton, counting from one.
  short_deliveries: Map<Fitting, List<Int>> = Map(),
}

pub fn Script.new(seed: Int) -> Script {
  var rng = random.new(seed)
  Script {
    seed,
    opening: draw_opening(edit rng),
    visits: List.filled_by(calendar.season_end, _ => draw_visit(edit rng)),
    short_deliveries: Map.of(Fitting.all, fitting => (fitting, draw_short_deliveries(edit rng))),
  }
}

fn draw_opening(edit rng: Rng) -> Stockroom {
  counted_twice = rng.sample(Fitting.all, bad_stocktakes)
  Stockroom(fitting => {
    real = reorder_point(fitting) + rng.below(fitting.carton)
    Stocktake {
      real,
      recorded: if counted_twice.has(fitting) { real + fitting.carton } else { real },
    }
  })
}

fn draw_visit(edit rng: Rng) -> Visit {
  job = jobs.all[rng.below(jobs.all.size)]
  var list = Map<Fitting, Need>()
  for part in job.parts {
    if not part.is_essential and not rng.chance(extra_chance) { continue }
    quantity = rng.between(part.least, part.most)
    list[part.fitting] = Need {
      quantity,
      is_essential: part.is_essential,
      pick: draw_pick(edit rng),
    }
  }

  Visit { plumber: plumbers[rng.below(plumbers.size)], job: job.name, list }
}

fn draw_pick(edit rng: Rng) -> Pick {
  if rng.chance(wrong_pick_chance) { return :wrong_bin }
  if rng.chance(miscounted_pick_chance) { :one_too_many } else { :right }
}

// No fitting sells fast enough to need a delivery for every day. Drawing more would change every
// saved season's luck.
fn draw_short_deliveries(edit rng: Rng) -> List<Int> {
  var short = List<Int>()
  for delivery in 1..=calendar.day_of(calendar.season_end) {
    if rng.chance(short_delivery_chance) { short.push(delivery) }
  }

  short
}
