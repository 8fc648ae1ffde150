// On a narrow screen the result is below the inputs, so this keeps it in sight during an edit.
import icons { Icon }
import ../bench
import ../inputs
import ../notation/show
import ../rules/accuracy
import ../rules/checks

pub view SummaryBar() {
  <button class="plain summary" on.click={Window.scroll_to("outcome")}>
    if inputs.circuit is some(circuit) and bench.shown is some(divider) {
      <span>"{show.half_values(divider.top)} over {show.half_values(divider.bottom)} "</span>
      if checks.is_accepted(divider, inputs.drawer, circuit) {
        <b>{show.error(accuracy.error_ppm(divider, circuit))}</b>
      } else {
        <b>"Refused"</b>
      }
    } else {
      <span>"No divider yet. See why"</span>
    }
    <Icon name={icons.arrow_down}/>
  </button>
}
