// What the figures take for granted.

pub view Method() {
  <section class="method" aria-label="How it's worked out">
    <p>
      <b>"Safe"</b>
      " means under the safe maximum with a full battery, any values within tolerance, and the pin "
      "pushing out all of its leakage. The input's resistance isn't counted on, since a sleeping "
      "pin draws almost nothing. The output also has to stay under the lowest full scale that the "
      "reference allows. If a charger can lift the battery higher, enter that as Full."
    </p>
    <p>
      <b>"Error"</b>
      " is the furthest that an uncalibrated reading of a full battery can be from the truth, with "
      "tolerance, leakage, the reference and the ADC all at their worst. The input is at the "
      "resistance that you gave or any higher, up to Highest resistance if you gave one, and the "
      "firmware's line then allows for that load. A lower battery can be off by a "
      "larger share. It's rounded up to two figures, and dividers that then tie are equally "
      "accurate. One that's as good with a resistor taken out isn't ranked."
    </p>
    <p>
      <b>"Voltage rating"</b>
      " is checked for each resistor with a full battery, any values within tolerance, and the "
      "input at the resistance that you gave, any higher, or none. Left blank, it's the usual one "
      "for the resistors' power, so check their datasheet."
    </p>
    <p>
      <b>"Left out"</b>
      " are drift with temperature and age, voltage spikes, and what flows into a chip that's "
      "switched off. Heat and the voltage rating leave out the pin's leakage, and heat is worked "
      "out at the resistors' marked values."
    </p>
  </section>
}
