// The divider that's on show.
import icons { Icon }
import ../bench
import ../inputs
import ../notation/show
import ../rules/checks
import ../rules/choice { Source }
import ../rules/circuit { Circuit }
import ../rules/divider { Divider }
import ../rules/figures { Figures }
import ../rules/listing
import ./error_band { ChargeSlider, ErrorBand, OutputBand }
import ./hand_editor { HandEditor }
import ./part_limit { PartLimitPicker }
import ./schematic { Schematic }
import ./verdict { Verdict }

pub view Result(divider: Divider, circuit: Circuit) {
  var charge_percent = 100
  live charge = F64(@charge_percent) / 100.0
  live figures = Figures.of(divider, circuit)
  live is_own = bench.source is :hand

  <section class="sheet result" id="result" aria-label="The divider">
    <header>
      <div>
        <p class="origin">
          {origin(bench.source, bench.is_star_refused, inputs.drawer.is_example())}
        </p>
        <h2>
          <span>{show.half_values(divider.top)}</span>" "<i>"over"</i>" "
          <span>{show.half_values(divider.bottom)}</span>
        </h2>
      </div>
      <div class="controls">
        <StarButton divider={divider}/>
        <button
          class="ghost small"
          on.click={if @is_own { bench.choose_best() } else { bench.try_by_hand(divider) }}
        >
          if @is_own {
            <Icon name={icons.undo_2}/>"Back to the best"
          } else {
            <Icon name={icons.wrench}/>"Try your own"
          }
        </button>
        if not @is_own { <PartLimitPicker/> }
      </div>
    </header>
    if @is_own { <HandEditor divider={divider}/> }
    <Verdict divider={divider} circuit={circuit}/>
    <div class="drawings">
      <Schematic
        divider={divider}
        circuit={circuit}
        battery_volts={circuit.battery.volts_at(@charge)}
      />
      <div class="plots">
        <OutputBand figures={@figures} charge={@charge}/>
        if checks.is_in_range(divider, circuit) {
          <ErrorBand figures={@figures} charge={@charge}/>
        } else {
          <p class="off-scale">"There's no error band, since the reading may go off the scale."</p>
        }
        <ChargeSlider figures={@figures} percent={edit @charge_percent}/>
      </div>
    </div>
  </section>
}

view StarButton(divider: Divider) {
  live is_starred = listing.is_starred(divider, inputs.star)

  <button
    class="ghost small"
    class.starred={@is_starred}
    on.click={if @is_starred { inputs.unstar(divider) } else { inputs.move_star(divider) }}
  >
    <Icon name={icons.star}/>
    if @is_starred { "Unstar" } else { "Star" }
  </button>
}

fn origin(source: Source, is_star_refused: Bool, is_example: Bool) -> Text {
  drawer = if is_example { " from the example drawer" } else { "" }
  match source {
    :hand => "Your own divider{drawer}"
    :star if is_star_refused => "Starred divider{drawer}"
    :star => "Starred suggestion{drawer}"
    :ranked(1) => if is_example { "Best{drawer}" } else { "Best from your drawer" }
    :ranked(place) => "Suggestion {place}{drawer}"
  }
}
