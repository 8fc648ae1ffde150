// Limits the suggestions to fewer parts, and shows what each limit costs in accuracy.
import ../bench
import ../notation/show

pub view PartLimitPicker() {
  <div class="limits" role="group" aria-label="Most parts">
    for parts in 2..=4 {
      best = bench.results?.with_at_most(parts).entries.first()
      <button
        class="plain"
        aria-pressed={parts == bench.part_limit}
        disabled={best is none}
        on.click={bench.limit_parts(parts)}
      >
        <small>
          if parts == 2 { "2 parts" } else { "Up to {parts}" }
        </small>" "
        <b>
          if best is some(found) { {show.error(found.score.error_ppm)} } else { "none" }
        </b>
      </button>
    }
  </div>
}
