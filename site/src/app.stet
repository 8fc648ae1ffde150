import ./views/circuit_form { CircuitForm }
import ./views/suggestions { Suggestions }

view Page() {
  <div class="workbench">
    <aside aria-label="Your circuit and drawer">
      <header>
        <h1>"Two Resistors From the Drawer"</h1>
        <p>"A voltage divider for your battery, from the parts that you have."</p>
      </header>
      <CircuitForm/>
    </aside>
    <main><Suggestions/></main>
  </div>
}
