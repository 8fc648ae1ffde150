import widgets/toasts
import ./views/circuit_form { CircuitForm }
import ./views/drawer_panel { DrawerPanel }
import ./views/suggestions { Suggestions }

view Page() {
  <div class="workbench">
    <aside aria-label="Your circuit and drawer">
      <header>
        <h1>"Two Resistors From the Drawer"</h1>
        <p>"A battery divider from the parts that you have."</p>
      </header>
      <CircuitForm/>
      <DrawerPanel/>
    </aside>
    <main><Suggestions/></main>
    <toasts.ToastList/>
  </div>
}
