// A picture of the counter: the queue, the plumber who has just been served, and the yard outside.
import ../calendar
import ../office/card { Source }
import ../season/call { Call }
import ./clock
import ./session
import ./words

const queue_length = 3
const counter_x = 392
const queue_gap = 58
const doorway_x = 120

// A vehicle stays in the yard for this many hours after it has unloaded.
const unloading_hours = 2

const skin_tones: List<Literal> = ["#f1c9a5", "#8d5a3b", "#d9a273", "#5f3d2a", "#eab893"]

fn is_in_yard(source: Source) -> Bool {
  session.season.branch.bins.any(
    bin => bin.card.received.any(
      shipment => shipment.source == source and session.now < shipment.due + unloading_hours
    )
  )
}

pub view CounterScene() {
  <svg
    viewBox="0 0 600 160"
    preserveAspectRatio="xMinYMax slice"
    style.--stride="{clock.pace.hour.ms() * 3 / 4}ms"
    role="img"
    aria-label="Plumbers queue at the trade counter"
  >
    <Yard/>
    <Shop/>
    // The one before is kept in the picture, to be seen leaving.
    for hour in max(session.now - 2, 0)..min(session.now + queue_length, calendar.season_end) {
      <Plumber hour={hour}/>
    }
  </svg>
}

view Yard() {
  <rect class="sky" width="150" height="160"/>
  <path class="skyline" d="M0 142V78l26-14V78l26-14V78H74V50h9V78h22l20-16 25 16V142Z"/>
  <Vehicle name="SUPPLIER" paint="#2f6297" is_here={is_in_yard(:supplier)}/>
  <Vehicle name="URGENT" paint="#c23a32" is_here={is_in_yard(:van)}/>
}

view Vehicle(name: Str, paint: Literal, is_here: Bool) {
  <g class="vehicle" class.here={is_here}>
    <path d="M132 134V84H46L32 92 22 110 10 114v20Z" fill={paint}/>
    <path d="M50 94H36L28 109H50Z" fill="#d8ecfa"/>
    <text x="91" y="110">{name}</text>
    for x in [36, 108] {
      <circle cx={x} cy="134" r="6" fill="#b9c5d0" stroke="#1b2531" stroke-width="5"/>
    }
  </g>
}

view Shop() {
  <rect class="back-wall" x="142" width="458" height="160"/>
  <path d="M142 0V142" stroke="#172433" stroke-width="8"/>
  <path d="M146 12H436a10 10 0 0 1 10 10V104" fill="none" stroke="#d9814a" stroke-width="4"/>
  <rect x="178" y="24" width="104" height="20" rx="3" fill="#172433"/>
  <text class="sign" x="230" y="38">"TRADE ONLY"</text>
  for y in [14, 42, 70] {
    for x in [466, 498, 530, 562] {
      <rect x={x} y={y} width="27" height="19" rx="2" fill="#2f6297"/>
      <rect x={x + 6} y={y + 9} width="15" height="6" fill="#fbf8f1"/>
    }
    <rect x="460" y={y + 19} width="140" height="3" fill="#c8692f"/>
  }
  <rect class="floor" y="142" width="600" height="18"/>
  <g transform="translate(492 146) scale(-1 1)"><Figure hue={22} skin="#d9a273"/></g>
  <rect x="426" y="110" width="174" height="40" fill="#22405f"/>
  <rect x="420" y="104" width="180" height="7" rx="2" fill="#c9a06b"/>
  <path d="M450 104l4-10H444V78h26V94H460l4 10Z" fill="#172433"/>
}

view Plumber(hour: Int) {
  // 0 is at the counter, and -1 is on the way out.
  live place = hour - (session.now - 1)
  live looks = session.season.visit(hour).plumber.bytes.sum(byte => Int(byte))

  <g
    class="plumber"
    class.leaving={@place < 0}
    style.translate="{if @place < 0 { doorway_x } else { counter_x - @place * queue_gap }}px 152px"
  >
    call: read Call? = session.season.calls.get(hour)
    <g class="body">
      <Figure hue={@looks * 47 % 360} skin={skin_tones[@looks % skin_tones.size]}/>
      if call?.here.is_sold == true {
        <path d="M6-48H30v19H6ZM18-48v7" fill="#d8ab70" stroke="#8a6535"/>
      }
    </g>
    if call is some(served) {
      <g class="bubble {served.fate().name}">
        <path d="M-48-118h96a8 8 0 0 1 8 8v8a8 8 0 0 1-8 8H6l-6 7-6-7H-48a8 8 0 0 1-8-8v-8a8 8 0 0 1 8-8Z"/>
        <text y="-102">
          match served.fate() {
            :sold => "{words.money(served.here.pence)}, cheers"
            :saved => "Saved {words.money(served.here.pence)}"
            :lost | :knock_on => "I'll go elsewhere"
          }
        </text>
      </g>
    }
  </g>
}

// Someone who faces right, and stands on the origin.
view Figure(hue: Int, skin: Literal) {
  <path d="M-10-32H10V-4H2V-22H-2V-4h-8Z" fill="#39475a"/>
  <path d="M-11-5H0V0H-11ZM2-5H13l2 5H2Z" fill="#7a5230"/>
  <rect x="-13" y="-60" width="26" height="32" rx="8" fill="hsl({hue} 48% 52%)"/>
  <path
    d="M-3-52V-39l10 3"
    fill="none"
    stroke="hsl({hue} 48% 38%)"
    stroke-width="7"
    stroke-linecap="round"
    stroke-linejoin="round"
  />
  <circle cy="-69" r="10" fill={skin}/>
  <circle cx="5" cy="-68" r="1.2" fill="#1b2531"/>
  <path d="M-10-71a10 10 0 0 1 19.5-3H16v3Z" fill="hsl({hue} 48% 32%)"/>
}
