// The jobs that bring plumbers to the counter, and what each one takes.
import ../catalogue { Fitting }

pub data Part { fitting: Fitting, least: Int, most: Int, is_essential: Bool }
pub data Job { name: Text, parts: List<Part> }

fn needs(fitting: Fitting, least: Int, most: Int) -> Part {
  Part { fitting, least, most, is_essential: true }
}

fn extra(fitting: Fitting, least: Int, most: Int) -> Part {
  Part { fitting, least, most, is_essential: false }
}

fn job(name: Str, parts: [Part]) -> Job { Job { name, parts } }

pub const all: List<Job> = [
  job("Basin swap", [
    needs(:basin_flexi, 2, 4), needs(:bottle_trap, 1, 2), extra(:isolator, 2, 4),
    extra(:bend_32, 2, 4), extra(:ptfe_tape, 1, 5),
  ]),
  job("Kitchen sink", [
    needs(:p_trap, 1, 2), needs(:basin_flexi, 2, 2), extra(:bend_40, 2, 4),
    extra(:appliance_valve, 1, 2), extra(:cement, 1, 1),
  ]),
  job("Radiator swap", [
    needs(:radiator_valve, 1, 4), needs(:lockshield, 1, 4), extra(:coupler_15, 2, 6),
    extra(:ptfe_tape, 1, 5),
  ]),
  job("Burst pipe", [
    needs(:coupler_15, 2, 8), needs(:solder, 1, 2), extra(:elbow_15, 2, 8), extra(:flux, 1, 1),
    extra(:stopcock, 1, 1),
  ]),
  job("Toilet repair", [
    needs(:fill_valve, 1, 2), needs(:flush_valve, 1, 2), extra(:isolator, 1, 2),
    extra(:basin_flexi, 1, 2),
  ]),
  job("New bath", [
    needs(:bath_flexi, 2, 2), needs(:bend_40, 2, 5), needs(:cement, 1, 2), extra(:p_trap, 1, 1),
    extra(:elbow_22, 2, 6),
  ]),
  job("Cylinder change", [
    needs(:elbow_22, 4, 8), needs(:gate_valve, 1, 3), needs(:tee_22, 2, 4),
    extra(:coupler_22, 2, 4), extra(:solder, 1, 1),
  ]),
  job("Washing machine", [
    needs(:appliance_valve, 1, 3), needs(:tee_15, 1, 3), extra(:bend_40, 2, 4),
    extra(:p_trap, 1, 2),
  ]),
  job("New water main", [
    needs(:stopcock, 1, 2), needs(:coupler_22, 2, 6), extra(:gate_valve, 1, 1),
    extra(:bath_flexi, 1, 2), extra(:ptfe_tape, 1, 5),
  ]),
  job("Heating run", [
    needs(:elbow_15, 6, 14), needs(:tee_22, 2, 4), needs(:flux, 1, 2), extra(:radiator_valve, 1, 3),
    extra(:lockshield, 1, 3),
  ]),
  job("Cloakroom", [
    needs(:isolator, 2, 4), needs(:bend_32, 2, 5), extra(:bottle_trap, 1, 1),
    extra(:fill_valve, 1, 1), extra(:flush_valve, 1, 1),
  ]),
  job("Outside tap", [
    needs(:tee_15, 1, 3), needs(:elbow_15, 4, 8), needs(:ptfe_tape, 1, 5), extra(:isolator, 1, 2),
  ]),
]
