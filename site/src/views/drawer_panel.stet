// The drawer, with a compartment for each kind of resistor.
import icons { Icon }
import ../bench
import ../inputs
import ../notation/color_code
import ../notation/show
import ../rules/drawer { Bin, max_count }
import ./add_resistors { AddResistors }
import ./resistor_picture { ResistorPicture }

pub view DrawerPanel() {
  live bins = inputs.drawer.bins()

  <section aria-label="Drawer" tabindex="-1">
    <header>
      <h2><Icon name={icons.archive}/>"Drawer"</h2>
      <small class="total">{inputs.drawer.total().with_noun("resistor", "resistors")}</small>
      <button class="ghost small" disabled={@bins.is_empty()} on.click={inputs.empty_drawer()}>
        "Empty the drawer"
      </button>
    </header>
    if inputs.drawer.is_example() {
      <div class="example">
        <p>"These resistors started as an example, so you may not have them."</p>
        <button class="small" on.click={inputs.keep_example()}>"Keep these"</button>
      </div>
    }
    <AddResistors/>
    <ul class="bins" tabindex="-1">
      for bin in @bins key show.name(bin.resistor) { <Compartment bin={bin}/> }
      if @bins.is_empty() { <li class="bare">"Nothing in here yet."</li> }
    </ul>
  </section>
}

view Compartment(bin: Bin) {
  live name = show.name(bin.resistor)
  live used = bench.shown?.uses(bin.resistor) else 0

  <li
    class="bin"
    class.run-out={bin.count == 0}
    class.in-use={@used > 0}
    class.short={@used > bin.count}
  >
    if @used > 0 { <span class="used">"Use {@used}"</span> }
    <ResistorPicture resistor={bin.resistor}/>
    <span class="name">
      <b>{show.value(bin.resistor)}</b>" "<small>{bin.resistor.tolerance.label}</small>
    </span>
    <span class="count">
      <button
        class="plain"
        aria-label="One fewer {@name}"
        disabled={bin.count == 0}
        on.click={inputs.adjust_count(bin.resistor, -1)}
      >
        <Icon name={icons.minus}/>
      </button>
      // A count is taken once it's finished, or a mistyped 10000 would leave 1000 in the drawer.
      <input
        aria-label="Count of {@name}"
        data-tip={color_code.band_names(bin.resistor)}
        inputmode="numeric"
        value={bin.count}
        on.change={inputs.recount(bin.resistor, value)}
      />
      <button
        class="plain"
        aria-label="One more {@name}"
        disabled={bin.count == max_count}
        on.click={inputs.adjust_count(bin.resistor, 1)}
      >
        <Icon name={icons.plus}/>
      </button>
    </span>
    <button class="plain remove" aria-label="Remove {@name}" on.click={inputs.remove(bin.resistor)}>
      <Icon name={icons.x}/>
    </button>
  </li>
}
