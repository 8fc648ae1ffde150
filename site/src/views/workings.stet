// The figures for the divider on show, each with how it's worked out.
import icons { Icon }
import ../inputs
import ../notation/show
import ../rules/accuracy
import ../rules/checks
import ../rules/circuit { Circuit, from_nano, volts }
import ../rules/divider { Divider }
import ../rules/drain
import ../rules/figures { Figures, Spread }
import ../rules/heat
import ../rules/resolution
import ../rules/voltage

// Many ADCs ask for a source under this, so that their sampling capacitor charges in time.
const stiff_source_ohms = 10_000.0

pub view Workings(divider: Divider, circuit: Circuit) {
  live figures = Figures.of(divider, circuit)

  <div class="workings">
    <Accuracy divider={divider} figures={@figures}/>
    <Drain figures={@figures} is_over={drain.nanoamps(divider, circuit) > circuit.max_nanoamps}/>
    <Heat divider={divider} circuit={circuit}/>
    <Resolution figures={@figures} steps_used={resolution.steps_used(divider, circuit)}/>
  </div>
  <Firmware figures={@figures}/>
}

view Accuracy(divider: Divider, figures: Figures) {
  live full = volts(figures.circuit.battery.full)
  live input = figures.circuit.input
  live resistors = figures.error_up_to(:resistors, @full)

  <section class="sheet accuracy">
    <h3><Icon name={icons.crosshair}/>"Worst error"</h3>
    if checks.is_in_range(divider, figures.circuit) {
      <p class="figure">{show.error(accuracy.error_ppm(divider, figures.circuit))}</p>
      <p class="sum">"{in_volts(figures.worst_error_volts())} ÷ {full_voltage(figures)}"</p>
    } else {
      <p class="figure over">"Off scale"</p>
      <p class="sum">"The ADC tops out first."</p>
    }
    <dl>
      <Detail label="Parts, high" value="+{in_volts(@resistors.over - figures.lift(@full))}"/>
      <Detail label="Parts, low" value="−{in_volts(@resistors.under - figures.sag(@full))}"/>
      <Detail
        label="Loading"
        value="{if figures.is_load_known() { "±" } else { "−" }}{in_volts(figures.sag(@full))}"
      />
      if @input.leakage > 0 {
        <Detail label="Leakage" value={both_ways(figures.leakage_error(@full))}/>
      }
      if @input.reference_error > 0 {
        <Detail label="Reference" value={both_ways(figures.reference_error(@full))}/>
      }
      <Detail label="ADC" value="±{in_volts(figures.adc_error())}"/>
    </dl>
  </section>
}

view Drain(figures: Figures, is_over: Bool) {
  live limit = from_nano(figures.circuit.max_nanoamps)

  <section class="sheet drain">
    <h3><Icon name={icons.battery_low}/>"Worst drain"</h3>
    <p class="figure" class.over={is_over}>{show.quantity(figures.drain_amps(), "A")}</p>
    <p class="sum">
      "{full_voltage(figures)} ÷ {show.quantity(figures.drain_ohms(), "Ω")} "
      if figures.circuit.input.leakage > 0 {
        <span>"+ {show.quantity(figures.leakage_drain_amps(), "A")} leaked"</span>
      } else {
        "at the least"
      }
    </p>
    <dl>
      <Detail label="Your limit" value={show.quantity(@limit, "A")}/>
      <Detail label="Each day" value={show.quantity(figures.drain_amps() * 24.0, "Ah")}/>
      <Detail label="Battery flat in" value={show.hours(figures.hours_to_empty())}/>
    </dl>
  </section>
}

view Heat(divider: Divider, circuit: Circuit) {
  live watts = heat.watts_in_each(divider, circuit)
  live nanovolts = voltage.nanovolts_in_each(divider, circuit)
  live hottest = @watts.max() else 0.0

  <section class="sheet heat">
    <h3><Icon name={icons.flame}/>"Hottest resistor"</h3>
    <p class="figure" class.over={not heat.runs_cool(divider, circuit)}>
      {show.quantity(@hottest, "W")}
    </p>
    <p class="sum">
      "{show.percent(@hottest / circuit.rating.watts())} of its {circuit.rating.label} rating"
    </p>
    <dl>
      for i, each in @watts key i {
        <div>
          <dt>"R{i + 1}"</dt>
          <dd>{show.quantity(each, "W")}</dd>
          <dd class="volts" class.over={@nanovolts[i] > voltage.allowed_nanovolts(circuit)}>
            "{in_volts(from_nano(@nanovolts[i]))} max"
          </dd>
        </div>
      }
    </dl>
  </section>
}

view Resolution(figures: Figures, steps_used: Int) {
  live input = figures.circuit.input

  <section class="sheet resolution">
    <h3><Icon name={icons.ruler}/>"Resolution"</h3>
    <p class="figure">{in_volts(figures.resolution())}<small>" a step"</small></p>
    <p class="sum">
      "{show.exact(@input.full_scale, "V")} ÷ {@input.steps().with_commas()} ÷ {ratio(figures)}"
    </p>
    <dl>
      <Detail label="Ratio" value={ratio(figures)}/>
      <Detail label="Empty to full" value={steps_used.with_noun("step", "steps")}/>
      <Detail label="Source" value={show.quantity(figures.source_ohms(), "Ω")}/>
    </dl>
  </section>
}

view Firmware(figures: Figures) {
  <p class="sheet firmware">
    <code>"battery_mV = reading * {show.number(figures.resolution() * 1000.0, figures: 6)}"</code>
    if inputs.form.is_blank(:full_scale) {
      <span class="assumed">
        "Full scale is blank, so this takes your ADC's full scale to be the safe maximum, "
        "{show.exact(figures.circuit.input.full_scale, "V")}. If it isn't, fill in Full scale."
      </span>
    }
    <span>
      "The error above is for this line in your firmware."
      if figures.is_load_known() { " It allows for the input's load." }
      if figures.source_ohms() > stiff_source_ohms {
        " Most ADCs need about 100 nF from the input to ground to sample a source over 10 kΩ."
      }
    </span>
  </p>
}

view Detail(label: Str, value: Str) { <div><dt>{label}</dt><dd>{value}</dd></div> }

fn in_volts(amount: F64) -> Text { show.quantity(amount, "V") }

fn both_ways(spread: Spread) -> Text { "+{in_volts(spread.over)}, −{in_volts(spread.under)}" }

fn full_voltage(figures: Figures) -> Text { show.exact(figures.circuit.battery.full, "V") }

fn ratio(figures: Figures) -> Text { show.number(figures.firmware_ratio(), figures: 4) }
