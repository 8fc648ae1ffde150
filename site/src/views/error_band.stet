// What the input sees and how far off the reading may be, from an empty battery to a full one.
import ../notation/show
import ../rules/circuit { from_nano, volts }
import ../rules/figures { Figures, Spread }
import ./axis { Axis }
import ./plot { Band, Line, Plot, Trace }

pub view OutputBand(figures: Figures, charge: F64) {
  live input = figures.circuit.input
  live any_time = figures.asleep_or_awake()
  live low = Line.over(@any_time, it => @any_time.outputs(it).0)
  live high = Line.over(@any_time, it => @any_time.outputs(it).1)
  live limit = volts(@input.safe_max)
  live full_scale = from_nano(@input.lowest_full_scale())

  // There's room above the limit, so that the danger can be seen.
  live axis = Axis.covering(min(@low.lowest(), @limit * 0.95), max(@high.highest(), @limit) * 1.02)

  <figure class="output">
    <figcaption>
      <b>"At the input"</b>
      <span class="key spread">
        if @input.leakage > 0 { "Tolerance and leakage" } else { "Any parts in tolerance" }
      </span>
      <span class="key unsafe">"Unsafe"</span>
      if @full_scale < @limit {
        <span class="key full-scale">
          if @input.reference_error > 0 { "Lowest full scale" } else { "Full scale" }
        </span>
      }
    </figcaption>
    <Plot
      label="The input's voltage against the battery's"
      axis={@axis}
      battery={figures.circuit.battery}
      charge={charge}
    >
      <Band class="unsafe" axis={@axis} low={Line.level(@limit)} high={Line.level(@axis.high)}/>
      <Trace class="limit" axis={@axis} line={Line.level(@limit)}/>
      if @axis.low <= @full_scale < @limit {
        <Trace class="full-scale" axis={@axis} line={Line.level(@full_scale)}/>
      }
      <Band class="spread" axis={@axis} low={@low} high={@high}/>
    </Plot>
  </figure>
}

// The causes are stacked, with the resistors in the middle and the ADC outermost.
pub view ErrorBand(figures: Figures, charge: F64) {
  live input = figures.circuit.input
  live all = edges(figures, it => figures.error_up_to(:adc, it))
  live reference = edges(figures, it => figures.error_up_to(:reference, it))
  live leakage = edges(figures, it => figures.error_up_to(:leakage, it))
  live resistors = edges(figures, it => figures.error_up_to(:resistors, it))
  live axis = Axis.covering(@all.under.lowest(), @all.over.highest())

  <figure class="error">
    <figcaption>
      <b>"Error in the reading"</b>
      <span class="key spread">"Tolerance and loading"</span>
      if @input.leakage > 0 { <span class="key leakage">"Leakage"</span> }
      if @input.reference_error > 0 { <span class="key reference">"Reference"</span> }
      <span class="key adc">"ADC"</span>
      <span class="key loading">"Loading alone"</span>
    </figcaption>
    <Plot
      label="The reading's error against the battery's voltage"
      axis={@axis}
      battery={figures.circuit.battery}
      charge={charge}
    >
      <Layer name="adc" axis={@axis} inner={@reference} outer={@all}/>
      if @input.reference_error > 0 {
        <Layer name="reference" axis={@axis} inner={@leakage} outer={@reference}/>
      }
      if @input.leakage > 0 {
        <Layer name="leakage" axis={@axis} inner={@resistors} outer={@leakage}/>
      }
      <Band class="spread" axis={@axis} low={@resistors.under} high={@resistors.over}/>
      <Trace class="loading" axis={@axis} line={Line.over(figures, it => -figures.sag(it))}/>
      if figures.is_load_known() {
        <Trace
          class="loading light"
          axis={@axis}
          line={Line.over(figures, it => figures.lift(it))}
        />
      }
    </Plot>
  </figure>
}

data Edges { under: Line, over: Line }

fn edges(figures: Figures, error_at: fn(F64) -> Spread) -> Edges {
  Edges {
    under: Line.over(figures, it => -error_at(it).under),
    over: Line.over(figures, it => error_at(it).over),
  }
}

view Layer(name: Literal, axis: Axis, inner: Edges, outer: Edges) {
  <Band class="{name} above" axis={axis} low={inner.over} high={outer.over}/>
  <Band class="{name} below" axis={axis} low={outer.under} high={inner.under}/>
}

// Moves the cursor on both plots, and the voltages on the schematic.
pub view ChargeSlider(figures: Figures, edit percent: Int) {
  live battery = figures.circuit.battery.volts_at(F64(@percent) / 100.0)
  live readings = figures.readings(@battery)

  <div class="charge">
    <input
      type="range"
      aria-label="Battery voltage"
      aria-valuetext={reading(@battery)}
      min="0"
      max="100"
      value={edit @percent}
    />
    <p>
      "A battery at " <b>{reading(@battery)}</b> " reads between "
      <b>{reading(@readings.0)}</b> " and " <b>{reading(@readings.1)}</b> "."
    </p>
  </div>
}

fn reading(battery: F64) -> Text { show.quantity(battery, "V", figures: 4) }
