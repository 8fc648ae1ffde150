// The form for putting resistors in the drawer, by a typed list or a whole kit.
import ../inputs
import ../kits { Kit }
import ../notation/parse { Mistake }
import ../notation/show
import ../rules/drawer { Bin, Count, Overfull, max_count, max_kinds }
import ../rules/resistor { Tolerance }

pub view AddResistors() {
  var list = ""
  var tolerance = Tolerance.one_percent
  var how_many = "10"
  var problem = ""

  fn usual_count() -> Count? {
    if parse.count_of(@how_many) is some(count) and count > 0 { return count }
    @problem = "How many needs a whole number from 1 to {max_count}."
    none
  }

  // Returns false, and says why, if the drawer can't take them.
  fn add(bins: [Bin]) -> Bool {
    inputs.add(bins) catch overfull {
      @problem = explain_overfull(overfull)
      return false
    }

    @problem = ""
    true
  }

  fn add_list() {
    count = usual_count() else return
    bins = parse.bins(@list, @tolerance, count) catch mistake {
      @problem = explain_mistake(mistake)
      return
    }

    if bins.is_empty() {
      @problem = "Type a value first, such as 4k7."
    } else if add(bins) {
      @list = ""
    }
  }

  fn add_kit(kit: Kit) { _ = add(kit.bins(@tolerance, usual_count() else return)) }

  <form on.submit={add_list()} on.input={@problem = ""}>
    <div class="entry">
      <input
        aria-label="Values to add"
        placeholder="4k7, 10k x3, 1M 5%"
        autocomplete="off"
        value={edit @list}
      />
      <button class="primary">"Add"</button>
    </div>
    <div class="options">
      <input aria-label="How many" inputmode="numeric" value={edit @how_many}/>
      "each at"
      <select aria-label="Tolerance" value={edit @tolerance}>
        for choice in Tolerance.all { <option value={choice.name}>{choice.label}</option> }
      </select>
      <span class="kits">
        "Kit:"
        for kit in Kit.all {
          <button
            type="button"
            class="link"
            data-tip="Adds every {kit.label} value from 10 Ω to 1 MΩ"
            aria-label="Add an {kit.label} kit"
            on.click={add_kit(kit)}
          >
            {kit.label}
          </button>
        }
      </span>
    </div>
    if not @problem.is_empty() { <p class="problem" role="alert">{@problem}</p> }
  </form>
}

fn explain_mistake(mistake: Mistake) -> Text {
  match mistake {
    :comma_in_number => "Write decimals with a point, and put a space after each comma."
    :value(entry) => "Can't read “{entry}”. Write values like 470, 4k7 or 1M, with commas between."
    :out_of_range(entry) => "“{entry}” isn't between 1 Ω and 100 MΩ."
    :tolerance(entry) => "“{entry}” needs a tolerance of 0.1, 0.5, 1, 2, 5 or 10%."
    :count(entry) => "“{entry}” needs a count of up to {max_count} after the value, as in 10k x3."
  }
}

fn explain_overfull(overfull: Overfull) -> Text {
  match overfull {
    :too_many_kinds => "The drawer has room for {max_kinds} kinds, so nothing was added."
    :too_many_of(resistor) =>
      "That would be more than {max_count} of {show.name(resistor)}, so nothing was added."
  }
}
