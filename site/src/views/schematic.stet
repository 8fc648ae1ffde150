// The circuit, with each resistor in its real colors.
import ../notation/show
import ../rules/circuit { Circuit }
import ../rules/divider { Divider, Half }
import ../rules/figures { Figures }
import ../rules/resistor { Resistor }
import ./resistor_picture { ResistorBody }

// The drawing is laid out round the divider's upright, and three wires that run across.
const upright = 185
const supply_y = 36
const tap_y = 196
const ground_y = 356

pub view Schematic(divider: Divider, circuit: Circuit, battery_volts: F64) {
  live output_volts = battery_volts * Figures.of(divider, circuit).loaded_ratio()

  <svg
    class="schematic"
    viewBox="0 0 390 392"
    role="img"
    aria-label="{show.half(divider.top)} from the battery to the input, and {show.half(divider.bottom)} from there to ground"
  >
    <path class="wire" d="M{upright} {supply_y}H40V180M40 212V{ground_y}H335V296"/>
    <path class="wire" d="M18 180H62M29 191H51M18 201H62M29 212H51M18 164h10m-5 -5v10"/>
    <path class="wire" d="M{upright} {ground_y}v14m-15 0h30m-24 6h18m-12 6h6"/>
    <text class="reading battery-volts" x="40" y={supply_y - 12}>
      {show.quantity(battery_volts, "V", figures: 4)}
    </text>
    <HalfDrawing name="top" half={divider.top} from={supply_y} to={tap_y} first_number={1}/>
    <HalfDrawing
      name="bottom"
      half={divider.bottom}
      from={tap_y}
      to={ground_y}
      first_number={divider.top.part_count() + 1}
    />
    <InputDrawing milliohms={circuit.input.milliohms}/>
    <text class="reading output-volts" x="249" y={tap_y - 9} text-anchor="middle">
      {show.quantity(@output_volts, "V", figures: 4)}
    </text>
    <circle class="joint" cx={upright} cy={ground_y} r="4"/>
    <circle class="joint tap" cx={upright} cy={tap_y} r="5"/>
  </svg>
}

view HalfDrawing(name: Literal, half: Half, from: Int, to: Int, first_number: Int) {
  live middle = (from + to) / 2

  <g class="half-{name}">
    match half {
      :single(only) => {
        <path class="wire" d="M{upright} {from}V{to}"/>
        <Part resistor={only} number={first_number} x={upright} y={@middle}/>
      }
      :series(first, second) => {
        <path class="wire" d="M{upright} {from}V{to}"/>
        <Part resistor={first} number={first_number} x={upright} y={@middle - 36}/>
        <Part resistor={second} number={first_number + 1} x={upright} y={@middle + 32}/>
      }
      :parallel(first, second) => {
        <path class="wire" d="M{upright} {from}V{@middle - 46}h-20v92h40v-92h-20m0 92V{to}"/>
        <circle class="joint" cx={upright} cy={@middle - 46} r="3.5"/>
        <circle class="joint" cx={upright} cy={@middle + 46} r="3.5"/>
        <Part resistor={first} number={first_number} x={upright - 20} y={@middle}/>
        <Part resistor={second} number={first_number + 1} x={upright + 20} y={@middle}/>
      }
    }
  </g>
}

// The label goes on whichever side faces away from the upright.
view Part(resistor: Resistor, number: Int, x: Int, y: Int) {
  live label_x = if x < upright { -18 } else { 18 }

  // A measured value may have many digits, and would run into the input.
  live value_size = min(15, 120 / show.value(resistor).char_count())

  <g
    class="part"
    transform="translate({x} {y})"
    text-anchor={if x < upright { "end" } else { "start" }}
  >
    <g transform="rotate(90)"><ResistorBody resistor={resistor}/></g>
    <text class="note" x={@label_x} y="-5">"R{number} · {resistor.tolerance.label}"</text>
    <text class="value" x={@label_x} y="13" style.font-size="{@value_size}px">
      {show.value(resistor)}
    </text>
  </g>
}

view InputDrawing(milliohms: Int) {
  <rect class="chip" x="294" y="156" width="84" height="140" rx="8"/>
  <text class="note" x="336" y="177" text-anchor="middle">"Input"</text>
  <path class="wire tap" d="M{upright} {tap_y}H335v12"/>
  <path class="wire" d="M335 208l8 4l-16 8l16 8l-16 8l16 8l-8 4v10"/>
  <text class="note load" x="336" y="273" text-anchor="middle">
    {show.quantity(F64(milliohms) / 1000.0, "Ω")}
  </text>
}
