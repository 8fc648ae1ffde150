// Takes the divider's place when there's none to show, and says what would help.
import icons { Icon }
import ../bench
import ../inputs
import ../notation/form { Field }
import ../notation/show
import ../rules/circuit { Circuit }
import ../rules/obstacle { Obstacle }

pub view Unfinished() {
  <Notice title="The circuit isn't finished">
    for field in Field.all {
      if inputs.form.problem(field) is some(problem) { <p>{problem}</p> }
    }
  </Notice>
}

pub view NoDivider(obstacle: Obstacle, circuit: Circuit) {
  match obstacle {
    :too_few_resistors => <Notice title="It takes two resistors">
      <p>"Type the values that you have into the drawer, or add a whole kit."</p>
    </Notice>
    :part_limit(needed) => <Notice title="Nothing works with {bench.part_limit} parts">
      <p>"There's a divider with {needed}."</p>
      <button class="primary" on.click={bench.limit_parts(needed)}>"Allow {needed} parts"</button>
    </Notice>
    :drain_limit(nanoamps) => <Notice title="Everything that would work drains too much">
      <p>"Add some larger resistors to the drawer, or allow more current."</p>
      <button class="primary" on.click={allow_drain(nanoamps)}>
        "Allow {microamps(nanoamps)} µA"
      </button>
    </Notice>
    :voltage_rating(
      needs_more_drain
    ) => <Notice title="Everything that would work is over the voltage rating">
      <p>
        "Each one could put more than {show.exact(circuit.voltage_rating, "V")} across one of its "
        "resistors. A higher voltage rating would help."
      </p>
      if needs_more_drain {
        <p>"You'd also have to allow more current."</p>
      }
    </Notice>
    :leakage => <Notice title="The pin's leakage is in the way">
      <p>
        "A leakage of {microamps(circuit.input.leakage)} µA could lift the input to "
        "{show.exact_nanovolts(circuit.input.ceiling())} or more, with any divider that would "
        "otherwise work. Add some smaller resistors."
      </p>
    </Notice>
    :values => <Notice title="Nothing in the drawer will do">
      <p>{advice_on_values(circuit)}</p>
    </Notice>
  }
}

view Notice(title: Str, children: view()) {
  <section class="sheet notice" role="status">
    <Icon name={icons.unplug}/>
    <h2>{title}</h2>
    children()
  </section>
}

// The drain that's offered may take all four parts.
fn allow_drain(nanoamps: Int) {
  inputs.set_field(:max_drain, microamps(nanoamps))
  bench.limit_parts(4)
}

fn microamps(nanoamps: Int) -> Text { (F64(nanoamps) / 1000.0).without_exponent() }

fn advice_on_values(circuit: Circuit) -> Text {
  (full, ceiling) = (circuit.battery.full_nanovolts(), circuit.input.ceiling())
  if full <= ceiling {
    return "Every divider would overheat. Add some larger resistors."
  }

  "To bring {show.exact_nanovolts(full)} under {show.exact_nanovolts(ceiling)}, the top half needs "
    + "more than {show.number(F64(full - ceiling) / F64(ceiling))} times the bottom's resistance, "
    + "and enough of it to stay cool. Add a larger resistor for the top."
}
