// The divider that's on show.
import ../bench
import ../notation/show
import ../rules/circuit { Circuit, volts }
import ../rules/divider { Divider }
import ./schematic { Schematic }
import ./verdict { Verdict }

pub view Result(divider: Divider, circuit: Circuit) {
  <section class="sheet result" id="result" aria-label="The divider">
    <header>
      <div>
        <p class="origin">{origin(bench.rank)}</p>
        <h2>
          <span>{show.half_values(divider.top)}</span>" "<i>"over"</i>" "
          <span>{show.half_values(divider.bottom)}</span>
        </h2>
      </div>
    </header>
    <Verdict divider={divider} circuit={circuit}/>
    <div class="drawings">
      <Schematic divider={divider} circuit={circuit} battery_volts={volts(circuit.battery.full)}/>
    </div>
  </section>
}

fn origin(rank: Int) -> Text {
  if rank == 1 { "Best from your drawer" } else { "Suggestion {rank}" }
}
