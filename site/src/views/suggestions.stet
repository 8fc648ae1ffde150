// The ranked list of dividers.
import fields
import extra/data_table
import ../bench
import ../notation/show
import ../rules/shortlist { Suggestion }

data Line { rank: Int, top: Text, bottom: Text, error_ppm: Int, parts: Int, nanoamps: Int }
Line is fields.Fields

fn line_for(index: Int, suggestion: Suggestion) -> Line {
  Line {
    rank: index + 1,
    top: show.half(suggestion.divider.top),
    bottom: show.half(suggestion.divider.bottom),
    error_ppm: suggestion.score.error_ppm,
    parts: suggestion.score.parts,
    nanoamps: suggestion.score.nanoamps,
  }
}

pub view Suggestions() {
  live lines = List.filled_by(bench.suggestions.size, i => line_for(i, bench.suggestions[i]))
  live columns = [
    data_table.column("rank", "Rank"),
    data_table.column("top", "Top half", sortable: false),
    data_table.column("bottom", "Bottom half", sortable: false),
    data_table.column("error_ppm", "Error", cell_class: "card-top"),
    data_table.column("parts", "Parts", cell_class: "wide-only"),
    data_table.column("nanoamps", "Drain"),
  ]

  live table = data_table.table(@lines, line => "{line.rank}", @columns, default_sort: "rank")

  <section class="sheet suggestions" aria-label="Suggestions">
    <hgroup>
      <h2>"Suggestions"</h2>
      <p>
        "The most accurate come first, then those with fewer parts, then those that drain less."
      </p>
    </hgroup>
    <data_table.Table table={@table} label="Suggested dividers" cell={Cell}/>
  </section>
}

fn bring_up(rank: Int) {
  bench.choose(rank)
  Window.scroll_into_view("result")
}

view Cell(line: Line, field: Text) {
  match field {
    "rank" => <button
      class="rank row-link"
      on.click={bring_up(line.rank)}
      aria-label="Show suggestion {line.rank}"
      aria-pressed={line.rank == bench.rank}
    >
      "{line.rank}"
    </button>
    "top" => "{line.top}"
    "bottom" => "{line.bottom}"
    "error_ppm" => "{show.error(line.error_ppm)}"
    "parts" => "{line.parts}"
    else => "{show.quantity(F64(line.nanoamps) / 1e9, "A")}"
  }
}
