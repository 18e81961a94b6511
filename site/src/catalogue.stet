// The fittings that the branch stocks, in the order of their bins.
import json { Json }

// `lead_days` is how many trading days the supplier takes. The last two columns come from last
// year's till: how many plumbers in a hundred bought the fitting, and how many units sold a week.
pub table Fitting | label: Str | pence: Int | carton: Int | lead_days: Int | percent_buying: Int
    | weekly_units: Int {
  elbow_15        | "15 mm elbow"     | 120  | 150 | 2 | 22 | 97
  elbow_22        | "22 mm elbow"     | 240  | 60  | 2 | 14 | 44
  tee_15          | "15 mm tee"       | 180  | 24  | 2 | 17 | 20
  tee_22          | "22 mm tee"       | 360  | 40  | 2 | 17 | 30
  coupler_15      | "15 mm coupler"   | 90   | 50  | 2 | 14 | 39
  coupler_22      | "22 mm coupler"   | 170  | 40  | 2 | 14 | 30
  isolator        | "Isolating valve" | 340  | 60  | 3 | 26 | 36
  appliance_valve | "Appliance valve" | 620  | 24  | 3 | 14 | 15
  radiator_valve  | "Radiator TRV"    | 1850 | 30  | 3 | 14 | 19
  lockshield      | "Lockshield"      | 680  | 30  | 3 | 14 | 19
  stopcock        | "Stopcock"        | 1420 | 20  | 3 | 14 | 11
  gate_valve      | "Gate valve"      | 1260 | 20  | 3 | 14 | 14
  bottle_trap     | "Bottle trap"     | 890  | 20  | 3 | 14 | 11
  p_trap          | "P-trap"          | 760  | 24  | 3 | 20 | 16
  bend_32         | "32 mm bend"      | 190  | 40  | 3 | 14 | 28
  bend_40         | "40 mm bend"      | 220  | 60  | 3 | 20 | 38
  fill_valve      | "Fill valve"      | 1340 | 20  | 4 | 14 | 11
  flush_valve     | "Flush valve"     | 1980 | 20  | 4 | 14 | 11
  basin_flexi     | "Basin flexi"     | 480  | 40  | 2 | 22 | 30
  bath_flexi      | "Bath flexi"      | 720  | 25  | 2 | 14 | 16
  ptfe_tape       | "PTFE tape"       | 110  | 60  | 2 | 26 | 46
  solder          | "Solder reel"     | 2150 | 15  | 2 | 14 | 11
  flux            | "Flux paste"      | 940  | 15  | 2 | 14 | 11
  cement          | "Solvent cement"  | 780  | 15  | 2 | 14 | 11
}

pub Fitting is Json

pub const bins_an_aisle = 6

pub table Aisle | letter: Str | label: Str {
  copper        | "A"         | "Copper"
  valves        | "B"         | "Valves"
  waste         | "C"         | "Waste"
  sundries      | "D"         | "Sundries"
}

pub fn Fitting.aisle(self) -> Aisle { Aisle.all[Int(self) / bins_an_aisle] }

// The code on the front of the bin, such as "B3".
pub fn Fitting.bin_code(self) -> Text { "{@aisle().letter}{Int(self) % bins_an_aisle + 1}" }

// Bins stand in pairs, and a wrong pick comes from the other one of the pair.
pub fn Fitting.neighbour(self) -> Fitting {
  claim result != self

  Fitting.all[if Int(self) % 2 == 0 { Int(self) + 1 } else { Int(self) - 1 }]
}

expect Fitting.elbow_15.bin_code() == "A1" and Fitting.cement.bin_code() == "D6"
expect Fitting.tee_15.neighbour() == :tee_22 and Fitting.tee_22.neighbour() == :tee_15
