// What the input sees and how far off the reading may be, from an empty battery to a full one.
import ../notation/show
import ../rules/circuit { volts }
import ../rules/figures { Figures }
import ./axis { Axis }
import ./plot { Band, Line, Plot, Trace }

pub view OutputBand(figures: Figures, charge: F64) {
  live battery = figures.circuit.battery
  live input = figures.circuit.input
  live low = Line.over(@battery, it => figures.asleep_or_awake().outputs(it).0)
  live high = Line.over(@battery, it => figures.asleep_or_awake().outputs(it).1)
  live limit = volts(@input.safe_max)

  // There's room above the limit, so that the danger can be seen.
  live axis = Axis.covering(min(@low.empty, @limit * 0.95), max(@high.full, @limit) * 1.02)

  <figure class="output">
    <figcaption>
      <b>"At the input"</b>
      <span class="key spread">"Any parts in tolerance"</span>
      <span class="key unsafe">"Unsafe"</span>
      if @input.full_scale < @input.safe_max { <span class="key full-scale">"Full scale"</span> }
    </figcaption>
    <Plot
      label="The input's voltage against the battery's"
      axis={@axis}
      battery={@battery}
      charge={charge}
    >
      <Band class="unsafe" axis={@axis} low={level(@limit)} high={level(@axis.high)}/>
      <Trace class="limit" axis={@axis} line={level(@limit)}/>
      if @axis.low <= volts(@input.full_scale) < @limit {
        <Trace class="full-scale" axis={@axis} line={level(volts(@input.full_scale))}/>
      }
      <Band class="spread" axis={@axis} low={@low} high={@high}/>
    </Plot>
  </figure>
}

pub view ErrorBand(figures: Figures, charge: F64) {
  live battery = figures.circuit.battery
  live under = Line.over(@battery, it => -figures.most_under(it))
  live over = Line.over(@battery, it => figures.most_over(it))
  live resistors_under = shifted(@under, figures.adc_error())
  live resistors_over = shifted(@over, -figures.adc_error())
  live axis = Axis.covering(@under.full, @over.full)

  <figure class="error">
    <figcaption>
      <b>"Error in the reading"</b>
      <span class="key spread">"Tolerance and loading"</span>
      <span class="key adc">"ADC"</span>
      <span class="key loading">"Loading alone"</span>
    </figcaption>
    <Plot
      label="The reading's error against the battery's voltage"
      axis={@axis}
      battery={@battery}
      charge={charge}
    >
      <Band class="adc above" axis={@axis} low={@resistors_over} high={@over}/>
      <Band class="adc below" axis={@axis} low={@under} high={@resistors_under}/>
      <Band class="spread" axis={@axis} low={@resistors_under} high={@resistors_over}/>
      <Trace class="loading" axis={@axis} line={Line.over(@battery, it => -figures.sag(it))}/>
    </Plot>
  </figure>
}

// Moves the cursor on both plots, and the voltages on the schematic.
pub view ChargeSlider(figures: Figures, edit percent: Int) {
  live battery = figures.circuit.battery.volts_at(F64(@percent) / 100.0)
  live readings = figures.readings(@battery)

  <div class="charge">
    <input
      type="range"
      aria-label="Battery voltage"
      aria-valuetext={reading(@battery)}
      min="0"
      max="100"
      value={edit @percent}
    />
    <p>
      "A battery at " <b>{reading(@battery)}</b> " reads between "
      <b>{reading(@readings.0)}</b> " and " <b>{reading(@readings.1)}</b> "."
    </p>
  </div>
}

fn reading(battery: F64) -> Text { show.quantity(battery, "V", figures: 4) }

fn level(height: F64) -> Line { Line { empty: height, full: height } }

fn shifted(line: Line, by: F64) -> Line { Line { empty: line.empty + by, full: line.full + by } }
