// A plot of volts over the battery's range. Everything that's plotted is a straight line, unless
// leakage bends it.
import ../notation/show
import ../rules/circuit { Battery, volts }
import ../rules/figures { Figures }
import ./axis { Axis }

const left = 62.0
const right = 512.0
const top = 8.0
const bottom = 128.0

// Each point is a charge, from 0 for empty to 1 for full, and the height there.
pub type Line { points: List<(F64, F64)> }

pub fn Line.level(height: F64) -> Line { Line { points: [(0.0, height), (1.0, height)] } }

pub fn Line.over(figures: Figures, value_at: fn(F64) -> F64) -> Line {
  (empty, full) = (volts(figures.circuit.battery.empty), volts(figures.circuit.battery.full))
  bends = figures.bends()
    .filter(it => empty < it < full)
    .map(it => ((it - empty) / (full - empty), value_at(it)))
  Line { points: [(0.0, value_at(empty))] + bends + [(1.0, value_at(full))] }
}

pub fn Line.lowest(self) -> F64 {
  @points.map(it => it.1).min() else panic("a line has two ends")
}

pub fn Line.highest(self) -> F64 {
  @points.map(it => it.1).max() else panic("a line has two ends")
}

// `charge` is where the cursor stands, from 0 for empty to 1 for full.
pub view Plot(label: Str, axis: Axis, battery: Battery, charge: F64, children: view()) {
  <svg class="plot" viewBox="0 0 534 154" role="img" aria-label={label}>
    for i, tick in axis.ticks() key i {
      <line
        class="grid"
        class.zero={tick == 0.0}
        x1={left}
        x2={right}
        y1={y_of(axis, tick)}
        y2={y_of(axis, tick)}
      />
      <text class="y-tick" x={left - 7.0} y={y_of(axis, tick) + 4.0}>
        {show.quantity(tick, "V")}
      </text>
    }
    for quarter in 0..=4 {
      along = F64(quarter) / 4.0
      <text class="x-tick" x={x_of(along)} y={bottom + 21.0}>
        {show.quantity(battery.volts_at(along), "V")}
      </text>
    }
    children()
    <line class="cursor" x1={x_of(charge)} x2={x_of(charge)} y1={top} y2={bottom}/>
  </svg>
}

pub view Band(axis: Axis, low: Line, high: Line, ...polygon) {
  <polygon points={path(axis, high.points + low.points.reversed())} .../>
}

pub view Trace(axis: Axis, line: Line, ...polyline) {
  <polyline points={path(axis, line.points)} .../>
}

fn path(axis: Axis, points: [(F64, F64)]) -> Text {
  points.map(((along, height)) => "{x_of(along).round_to(1)},{y_of(axis, height)}").join(" ")
}

fn x_of(along: F64) -> F64 { left + along * (right - left) }

fn y_of(axis: Axis, value: F64) -> F64 {
  (bottom - axis.fraction(value) * (bottom - top)).round_to(1)
}
