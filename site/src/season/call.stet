import ../floor/visit { Outcome }

// What became of one plumber's visit, in the manager's branch and in its unwatched twin.
pub data Call { key hour: Int, here: Outcome, twin: Outcome }

// A knock-on loss is a sale that only the twin made, as when a saved sale took the last of a bin.
pub table Fate | label: Str {
  sold         | "Sold"
  saved        | "Saved"
  knock_on     | "Knock-on loss"
  lost         | "Walked away"
}

table fate_of(is_sold_here: Bool, is_sold_by_twin: Bool) -> Fate {
  true  | true  => :sold
  true  | false => :saved
  false | true  => :knock_on
  false | false => :lost
}

pub fn Call.fate(self) -> Fate { fate_of(@here.is_sold, @twin.is_sold) }
