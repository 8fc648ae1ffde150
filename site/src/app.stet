import widgets/toasts
import widgets/tooltips
import ./bench
import ./inputs { Fallback }
import ./views/circuit_form { CircuitForm }
import ./views/drawer_panel { DrawerPanel }
import ./views/method { Method }
import ./views/no_divider { NoDivider, Unfinished }
import ./views/result { Result }
import ./views/suggestions { RefusedStar, Suggestions }
import ./views/summary_bar { SummaryBar }
import ./views/workings { Workings }

view Page() {
  <div class="workbench">
    <aside aria-label="Circuit and drawer">
      <header>
        <h1>"Two Resistors From the Drawer"</h1>
        <p>"A battery divider from the parts that you have."</p>
      </header>
      if inputs.form_fallback is some(fallback) {
        <Unreadable saved="circuit" fallback={fallback}/>
      }
      if inputs.drawer_fallback is some(fallback) {
        <Unreadable saved="drawer" fallback={fallback}/>
      }
      <CircuitForm/>
      <DrawerPanel/>
      <SummaryBar/>
    </aside>
    <main id="outcome">
      <Outcome/>
      <Method/>
    </main>
    <toasts.ToastList/>
    <tooltips.Tooltips/>
  </div>
}

view Unreadable(saved: Str, fallback: Fallback) {
  live shown = if fallback is :example { "the example" } else { "what this tab had" }

  <p class="problem" role="alert">
    "Your saved {saved} couldn't be read, so this is {@shown}. Check it before you build."
  </p>
}

view Outcome() {
  if inputs.circuit is some(circuit) {
    if bench.shown is some(divider) {
      <Result divider={divider} circuit={circuit}/>
      <Workings divider={divider} circuit={circuit}/>
    }
    if bench.blocked_by is some(obstacle) {
      <NoDivider obstacle={obstacle} circuit={circuit}/>
    }
    if not bench.rows.is_empty() { <Suggestions/> }
    if bench.is_star_refused and inputs.star is some(starred) { <RefusedStar divider={starred}/> }
  } else {
    <Unfinished/>
  }
}
