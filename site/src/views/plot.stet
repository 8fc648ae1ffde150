// A plot of volts over the battery's range. Everything that's plotted is a straight line, so each
// is given by its two ends.
import ../notation/show
import ../rules/circuit { Battery, volts }
import ./axis { Axis }

const left = 62.0
const right = 512.0
const top = 8.0
const bottom = 128.0

pub data Line { empty: F64, full: F64 }

pub fn Line.over(battery: Battery, value_at: fn(F64) -> F64) -> Line {
  Line { empty: value_at(volts(battery.empty)), full: value_at(volts(battery.full)) }
}

// `charge` is where the cursor stands, from 0 for empty to 1 for full.
pub view Plot(label: Str, axis: Axis, battery: Battery, charge: F64, children: view()) {
  <svg class="plot" viewBox="0 0 534 154" role="img" aria-label={label}>
    for i, tick in axis.ticks() key i {
      <line
        class="grid"
        class.zero={tick == 0.0}
        x1={left}
        x2={right}
        y1={y_of(axis, tick)}
        y2={y_of(axis, tick)}
      />
      <text class="y-tick" x={left - 7.0} y={y_of(axis, tick) + 4.0}>
        {show.quantity(tick, "V")}
      </text>
    }
    for quarter in 0..=4 {
      along = F64(quarter) / 4.0
      <text class="x-tick" x={x_of(along)} y={bottom + 21.0}>
        {show.quantity(battery.volts_at(along), "V")}
      </text>
    }
    children()
    <line class="cursor" x1={x_of(charge)} x2={x_of(charge)} y1={top} y2={bottom}/>
  </svg>
}

pub view Band(axis: Axis, low: Line, high: Line, ...polygon) {
  <polygon
    points="{left},{y_of(axis, high.empty)} {right},{y_of(axis, high.full)} {right},{y_of(axis, low.full)} {left},{y_of(axis, low.empty)}"
    ...
  />
}

pub view Trace(axis: Axis, line: Line, ...polyline) {
  <polyline points="{left},{y_of(axis, line.empty)} {right},{y_of(axis, line.full)}" .../>
}

fn x_of(along: F64) -> F64 { left + along * (right - left) }

fn y_of(axis: Axis, value: F64) -> F64 {
  (bottom - axis.fraction(value) * (bottom - top)).round_to(1)
}
