// The divider that's on show.
import icons { Icon }
import ../bench
import ../inputs
import ../notation/show
import ../rules/checks
import ../rules/circuit { Circuit }
import ../rules/divider { Divider }
import ../rules/figures { Figures }
import ./error_band { ChargeSlider, ErrorBand, OutputBand }
import ./hand_editor { HandEditor }
import ./part_limit { PartLimitPicker }
import ./schematic { Schematic }
import ./verdict { Verdict }

pub view Result(divider: Divider, circuit: Circuit) {
  var charge_percent = 100
  live charge = F64(@charge_percent) / 100.0
  live figures = Figures.of(divider, circuit)

  <section class="sheet result" id="result" aria-label="The divider">
    <header>
      <div>
        <p class="origin">{origin(bench.rank, inputs.drawer.is_example())}</p>
        <h2>
          <span>{show.half_values(divider.top)}</span>" "<i>"over"</i>" "
          <span>{show.half_values(divider.bottom)}</span>
        </h2>
      </div>
      <div class="controls">
        <button
          class="ghost small"
          on.click={if bench.rank is none { bench.choose(1) } else { bench.try_by_hand(divider) }}
        >
          if bench.rank is none {
            <Icon name={icons.undo_2}/>"Back to the best"
          } else {
            <Icon name={icons.wrench}/>"Try your own"
          }
        </button>
        if bench.rank is not none { <PartLimitPicker/> }
      </div>
    </header>
    if bench.rank is none { <HandEditor divider={divider}/> }
    <Verdict divider={divider} circuit={circuit}/>
    <div class="drawings">
      <Schematic
        divider={divider}
        circuit={circuit}
        battery_volts={circuit.battery.volts_at(@charge)}
      />
      <div class="plots">
        <OutputBand figures={@figures} charge={@charge}/>
        if checks.is_in_range(divider, circuit) {
          <ErrorBand figures={@figures} charge={@charge}/>
        } else {
          <p class="off-scale">"There's no error band, since the reading may go off the scale."</p>
        }
        <ChargeSlider figures={@figures} percent={edit @charge_percent}/>
      </div>
    </div>
  </section>
}

fn origin(rank: Int?, is_example: Bool) -> Text {
  source = if is_example { " from the example drawer" } else { "" }
  match rank {
    none => "Your own divider{source}"
    some(1) => if is_example { "Best{source}" } else { "Best from your drawer" }
    some(place) => "Suggestion {place}{source}"
  }
}
