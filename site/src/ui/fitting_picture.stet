// Each fitting is drawn as two filled outlines, its body and its trim, on a square of 40 units.
import ../catalogue { Fitting }

table Shape    | body: Str                                       | trim: Str {
  elbow        | "M8 34V21A13 13 0 0 1 21 8H34V18H22a4 4 0 0 0-4 4V34Z" | "M6 28h14v9H6ZM28 6h9v14h-9Z"
  tee          | "M4 10H36V20H25V34H15V20H4Z"                    | "M2 8h8v14H2ZM30 8h8v14h-8ZM13 28h14v8H13Z"
  coupler      | "M4 12H36V25H4Z"                                | "M9 10h5v17H9ZM26 10h5v17h-5Z"
  inline_valve | "M4 15H14V11H26v4H36V25H4ZM17 18h6"             | "M3 12h8v16H3ZM29 12h8v16h-8Z"
  lever_valve  | "M3 17h8v2h6V11h6v8h6V17h8V31H29V29H11v2H3Z"    | "M15 5H34a3 3 0 0 1 0 7H15Z"
  tap_valve    | "M3 17h8v2h6V11h6v8h6V17h8V31H29V29H11v2H3Z"    | "M9 2H31V7H22v5H18V7H9Z"
  wheel_valve  | "M3 17h8v2h6V11h6v8h6V17h8V31H29V29H11v2H3Z"    | "M7 7a13 5 0 1 0 26 0A13 5 0 1 0 7 7Z"
  head_valve   | "M14 20H25v5H36v8H25v5H14Z"                     | "M13 2H26l2 19H11ZM17 6V17M22 6V17"
  cap_valve    | "M14 16H25v5H36v8H25v7H14Z"                     | "M16 6h7l2 11H14Z"
  bottle       | "M11 3H21v9h3v3H37v9H24v8A8 6 0 0 1 8 32V12h3Z" | "M9 2h14v5H9ZM32 13h5v13h-5ZM7 27h18v3H7Z"
  trap         | "M5 4h8V25a3 3 0 0 0 6 0V11H37v8H27v6A11 11 0 0 1 5 25Z" | "M3 3h12v5H3ZM33 9h5v12h-5Z"
  float        | "M12 8h6V38H12ZM9 31h12v3H9Z"                   | "M9 3H31V9H28v4h5V25H21V13h5V9H9Z"
  tower        | "M13 10H27V28l4 4v4H9V32l4-4Z"                  | "M11 4H29v7H11ZM27 16h6v9h-6Z"
  hose         | "M7 28V16a13 13 0 0 1 26 0V28H28V16a8 8 0 0 0-16 0V28Z" | "M5 24h9v8H5ZM26 24h9v8h-9Z"
  roll         | "M5 19a15 15 0 1 0 30 0A15 15 0 1 0 5 19Z"      | "M12 19a8 8 0 1 0 16 0a8 8 0 1 0-16 0Z"
  reel         | "M10 9H30V29H10ZM10 14H30M10 19H30M10 24H30"    | "M6 5H34V9H6ZM6 29H34v4H6Z"
  tin          | "M7 13H33V32H7ZM13 20H27v6H13Z"                 | "M5 8H35v7H5Z"
  jar          | "M16 9h8l6 6V36H10V15Z"                         | "M15 2H25V9H15ZM10 19H30V29H10Z"
}

table Finish    | color: Literal {
  copper        | "#d9814a"
  bright_copper | "#f2ab7a"
  brass         | "#dfb651"
  chrome        | "#b9c5d0"
  white         | "#f5f5f0"
  blue          | "#4f9be6"
  red           | "#e2574c"
  green         | "#4fb47f"
}

table look(fitting: Fitting) -> (Shape, Finish, Finish) {
  :elbow_15 or :elbow_22     => (:elbow, :copper, :bright_copper)
  :tee_15 or :tee_22         => (:tee, :copper, :bright_copper)
  :coupler_15 or :coupler_22 => (:coupler, :copper, :bright_copper)
  :isolator                  => (:inline_valve, :chrome, :white)
  :appliance_valve           => (:lever_valve, :chrome, :blue)
  :radiator_valve            => (:head_valve, :chrome, :white)
  :lockshield                => (:cap_valve, :chrome, :white)
  :stopcock                  => (:tap_valve, :brass, :brass)
  :gate_valve                => (:wheel_valve, :brass, :red)
  :bottle_trap               => (:bottle, :white, :chrome)
  :p_trap                    => (:trap, :white, :chrome)
  :bend_32                   => (:elbow, :white, :white)
  :bend_40                   => (:elbow, :chrome, :chrome)
  :fill_valve                => (:float, :white, :blue)
  :flush_valve               => (:tower, :white, :blue)
  :basin_flexi               => (:hose, :chrome, :white)
  :bath_flexi                => (:hose, :chrome, :brass)
  :ptfe_tape                 => (:roll, :white, :red)
  :solder                    => (:reel, :chrome, :green)
  :flux                      => (:tin, :brass, :red)
  :cement                    => (:jar, :white, :green)
}

pub view FittingPicture(fitting: Fitting, ...svg) {
  <svg viewBox="0 0 40 40" aria-hidden="true" stroke="#1b2531" stroke-linejoin="round" ...>
    (shape, body, trim) = look(fitting)
    <path d={shape.body} fill={body.color}/>
    <path d={shape.trim} fill={trim.color}/>
  </svg>
}
