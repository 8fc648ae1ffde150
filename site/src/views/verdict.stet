// Says whether the divider on show is accepted, and if it isn't, why.
import icons { Icon }
import ../inputs
import ../notation/show
import ../rules/checks { Check }
import ../rules/circuit { Circuit, Input, from_nano }
import ../rules/divider { Divider }
import ../rules/drain
import ../rules/drawer { Drawer }
import ../rules/safety
import ../rules/voltage

pub view Verdict(divider: Divider, circuit: Circuit) {
  live failed = checks.failed(divider, inputs.drawer, circuit)

  <div class="verdict" class.refused={not @failed.is_empty()} role="status">
    if @failed.is_empty() {
      <strong><Icon name={icons.shield_check}/>"Accepted"</strong>
      <ul>
        <li>{headroom(divider, circuit)}</li>
        if circuit.battery.full_nanovolts() < circuit.input.ceiling() {
          <li>"A full battery is already in the input's range, so you may not need a divider."</li>
        }
      </ul>
    } else {
      <strong><Icon name={icons.triangle_alert}/>"Refused"</strong>
      <ul>
        for check in @failed { <li>{reason(check, divider, inputs.drawer, circuit)}</li> }
      </ul>
    }
  </div>
}

fn headroom(divider: Divider, circuit: Circuit) -> Text {
  peak = safety.peak_nanovolts(divider, circuit) / 1000
  spare = circuit.input.safe_max * 1000 - peak
  gap = show.quantity(F64(spare.abs()) / 1e6, "V")
  place = if spare > 0 { "{gap} under" } else if spare < 0 { "{gap} over" } else { "not under" }
  "At worst the input sees {show.quantity(F64(peak) / 1e6, "V", figures: 4)}, which is {place} "
    + "its safe maximum of {show.exact(circuit.input.safe_max, "V")}."
}

fn reason(check: Check, divider: Divider, drawer: Drawer, circuit: Circuit) -> Text {
  match check {
    :safe => headroom(divider, circuit)
    :voltage => excess_voltage(divider, circuit)
    :in_stock => shortages(divider, drawer)
    :in_range => off_scale(circuit.input)
    :drain => excess_drain(drain.nanoamps(divider, circuit), circuit.max_nanoamps)
    :heat => "A resistor would use more than half of its {circuit.rating.label} rating."
  }
}

fn off_scale(input: Input) -> Text {
  name = if input.reference_error > 0 { "lowest full scale" } else { "full scale" }
  "A full battery could reach the ADC's {name} of {show.exact_nanovolts(input.lowest_full_scale())}, "
    + "where readings stop rising."
}

fn excess_voltage(divider: Divider, circuit: Circuit) -> Text {
  each = voltage.nanovolts_in_each(divider, circuit)
  var place = 0
  for at, nanovolts in each {
    if nanovolts > each[place] { place = at }
  }

  (seen, rating) = told_apart(each[place], voltage.allowed_nanovolts(circuit), "V")
  "R{place + 1} ({show.name(divider.resistors()[place])}) can see {seen}, which is over "
    + "its voltage rating of {rating}."
}

fn excess_drain(nanoamps: Int, max_nanoamps: Int) -> Text {
  (drawn, limit) = told_apart(nanoamps, max_nanoamps, "A")
  "It could drain {drawn}, which is over your limit of {limit}."
}

// Both are in billionths of the unit, and get as many figures as it takes to tell them apart.
fn told_apart(amount: Int, limit: Int, unit: Str) -> (Text, Text) {
  var figures = 3
  while figures < 15 and billionths(amount, unit, figures) == billionths(limit, unit, figures) {
    figures += 1
  }

  (billionths(amount, unit, figures), billionths(limit, unit, figures))
}

fn billionths(count: Int, unit: Str, figures: Int) -> Text {
  show.quantity(from_nano(count), unit, figures: figures)
}

fn shortages(divider: Divider, drawer: Drawer) -> Text {
  var sentences = List<Text>()
  for resistor in Set.of(divider.resistors()) {
    (needed, held) = (divider.uses(resistor), drawer.count_of(resistor))
    if needed > held {
      sentences.push("It needs {needed} of {show.name(resistor)}, and the drawer has {held}.")
    }
  }

  sentences.join(" ")
}
