import widgets/toasts
import ./bench
import ./inputs
import ./views/circuit_form { CircuitForm }
import ./views/drawer_panel { DrawerPanel }
import ./views/result { Result }
import ./views/suggestions { Suggestions }
import ./views/workings { Workings }

view Page() {
  <div class="workbench">
    <aside aria-label="Your circuit and drawer">
      <header>
        <h1>"Two Resistors From the Drawer"</h1>
        <p>"A battery divider from the parts that you have."</p>
      </header>
      <CircuitForm/>
      <DrawerPanel/>
    </aside>
    <main>
      if inputs.circuit is some(circuit) and bench.shown is some(divider) {
        <Result divider={divider} circuit={circuit}/>
        <Workings divider={divider} circuit={circuit}/>
        <Suggestions/>
      }
    </main>
    <toasts.ToastList/>
  </div>
}
