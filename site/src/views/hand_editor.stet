// Lets the engineer try a divider of her own, which is checked just as a suggestion is.
import ../bench
import ../inputs
import ../notation/show
import ../rules/divider { Divider, Half }
import ../rules/resistor { Resistor }

table Wiring | label: Str {
  single     | "alone"
  series     | "in series with"
  parallel   | "in parallel with"
}

table wiring_of(half: Half) -> Wiring {
  :single(_)      => :single
  :series(_, _)   => :series
  :parallel(_, _) => :parallel
}

fn wired(wiring: Wiring, first: Resistor, second: Resistor) -> Half {
  match wiring {
    :single => :single(first)
    :series => :series(first, second)
    :parallel => :parallel(first, second)
  }
}

pub view HandEditor(divider: Divider) {
  <div class="editor">
    <HalfEditor
      name="Top"
      half={divider.top}
      on.rewire={bench.try_by_hand(Divider { ..divider, top: value })}
    />
    <HalfEditor
      name="Bottom"
      half={divider.bottom}
      on.rewire={bench.try_by_hand(Divider { ..divider, bottom: value })}
    />
  </div>
}

view HalfEditor(name: Str, half: Half, on.rewire: Half) {
  live wiring = wiring_of(half)
  live first = half.resistors()[0]

  // A single resistor that's made into a pair starts out beside another of itself.
  live second = half.resistors().last() else @first

  <div class="half">
    <b>{name}</b>
    <ResistorPicker
      label="{name} resistor"
      resistor={@first}
      on.pick={on.rewire(wired(@wiring, value, @second))}
    />
    <select
      aria-label="{name} wiring"
      value={@wiring}
      on.change={on.rewire(wired(value, @first, @second))}
    >
      for choice in Wiring.all { <option value={choice.name}>{choice.label}</option> }
    </select>
    if @wiring != :single {
      <ResistorPicker
        label="{name} second resistor"
        resistor={@second}
        on.pick={on.rewire(wired(@wiring, @first, value))}
      />
    }
  </div>
}

view ResistorPicker(label: Str, resistor: Resistor, on.pick: Resistor) {
  live in_drawer = inputs.drawer.bins().map(bin => bin.resistor)

  // The resistor may have been removed from the drawer since it was picked.
  live choices = if @in_drawer.has(resistor) { @in_drawer } else { @in_drawer + [resistor] }

  <select
    aria-label={label}
    value={show.name(resistor)}
    on.change={on.pick(@choices.first_where(it => show.name(it) == value) else return)}
  >
    for name in @choices.map(show.name) { <option value={name}>{name}</option> }
  </select>
}
