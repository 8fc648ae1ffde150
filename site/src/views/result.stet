// The divider that's on show.
import ../bench
import ../notation/show
import ../rules/circuit { Circuit }
import ../rules/divider { Divider }
import ../rules/figures { Figures }
import ./error_band { ChargeSlider, ErrorBand, OutputBand }
import ./part_limit { PartLimitPicker }
import ./schematic { Schematic }
import ./verdict { Verdict }

pub view Result(divider: Divider, circuit: Circuit) {
  var charge_percent = 100
  live charge = F64(@charge_percent) / 100.0
  live figures = Figures.of(divider, circuit)

  <section class="sheet result" id="result" aria-label="The divider">
    <header>
      <div>
        <p class="origin">{origin(bench.rank)}</p>
        <h2>
          <span>{show.half_values(divider.top)}</span>" "<i>"over"</i>" "
          <span>{show.half_values(divider.bottom)}</span>
        </h2>
      </div>
      <PartLimitPicker/>
    </header>
    <Verdict divider={divider} circuit={circuit}/>
    <div class="drawings">
      <Schematic
        divider={divider}
        circuit={circuit}
        battery_volts={circuit.battery.volts_at(@charge)}
      />
      <div class="plots">
        <OutputBand figures={@figures} charge={@charge}/>
        <ErrorBand figures={@figures} charge={@charge}/>
        <ChargeSlider figures={@figures} percent={edit @charge_percent}/>
      </div>
    </div>
  </section>
}

fn origin(rank: Int) -> Text {
  if rank == 1 { "Best from your drawer" } else { "Suggestion {rank}" }
}
