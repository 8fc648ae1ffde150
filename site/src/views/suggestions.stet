// The ranked list of dividers.
import fields
import icons { Icon }
import extra/data_table
import ../bench
import ../notation/show
import ../rules/circuit { from_nano }
import ../rules/divider { Divider }
import ../rules/listing { Row }

// A row as the table sorts and draws it.
data TableRow {
  rank: Int?,
  is_starred: Bool,
  top: Text,
  bottom: Text,
  error_ppm: Int,
  parts: Int,
  nanoamps: Int,
}

TableRow is fields.Fields

fn table_row(row: Row) -> TableRow {
  suggestion = row.suggestion
  TableRow {
    rank: row.rank,
    is_starred: row.is_starred,
    top: show.half(suggestion.divider.top),
    bottom: show.half(suggestion.divider.bottom),
    error_ppm: suggestion.score.error_ppm,
    parts: suggestion.score.parts,
    nanoamps: suggestion.score.nanoamps,
  }
}

fn id_of(row: TableRow) -> Text { row.rank.map(rank => "{rank}") else "star" }

pub view Suggestions() {
  live rows = bench.rows.map(table_row)
  live columns = [
    data_table.column("rank", "Rank"),
    data_table.column("top", "Top half", sortable: false),
    data_table.column("bottom", "Bottom half", sortable: false),
    data_table.column("error_ppm", "Error", cell_class: "card-top"),
    data_table.column("parts", "Parts", cell_class: "wide-only"),
    data_table.column("nanoamps", "Drain"),
  ]

  live table = data_table.table(@rows, id_of, @columns, default_sort: "rank")

  <section class="sheet suggestions" aria-label="Suggestions">
    <hgroup>
      <h2>"Suggestions"</h2>
      <p>
        "The most accurate come first, then those with fewer parts, then those that drain less."
      </p>
    </hgroup>
    <data_table.Table table={@table} label="Suggested dividers" cell={Cell}/>
  </section>
}

// Stands in for the row, so that the star doesn't seem lost and can still be taken off.
pub view RefusedStar(divider: Divider) {
  <section class="sheet refused-star" aria-label="Starred divider">
    <Icon name={icons.star} class="star"/>
    <p role="status">
      "Your starred divider, {show.half(divider.top)} over {show.half(divider.bottom)}, is "
      <b>"refused"</b>
      ", so it isn't suggested. It'll be listed as soon as it passes."
    </p>
    <button class="small" on.click={show_verdict()}>"See why"</button>
  </section>
}

// On a phone the result is taller than the screen, and the verdict is at its top.
fn show_verdict() {
  bench.choose_star()
  Window.scroll_to("result")
}

fn bring_up(rank: Int?) {
  if rank is some(place) { bench.choose_rank(place) } else { bench.choose_star() }
  Window.scroll_into_view("result")
}

view Cell(row: TableRow, field: Text) {
  match field {
    "rank" => <Rank row={row}/>
    "top" => "{row.top}"
    "bottom" => "{row.bottom}"
    "error_ppm" => "{show.error(row.error_ppm)}"
    "parts" => "{row.parts}"
    else => "{show.quantity(from_nano(row.nanoamps), "A")}"
  }
}

// The button's label says the star, which is only a picture.
view Rank(row: TableRow) {
  <span class="place">
    if row.rank is some(place) {
      <button
        class="rank row-link"
        on.click={bring_up(place)}
        aria-label="Show suggestion {place}{if row.is_starred { ", starred" } else { "" }}"
        aria-pressed={bench.source == :ranked(place)}
      >
        "{place}"
      </button>
      if row.is_starred { <Icon name={icons.star} class="star"/> }
    } else {
      <button
        class="rank row-link"
        on.click={bring_up(none)}
        aria-label="Show starred suggestion"
        aria-pressed={bench.source is :star}
      >
        <Icon name={icons.star} class="star"/>
      </button>
    }
  </span>
}
