// What the figures take for granted.

pub view Method() {
  <section class="method" aria-label="How it's worked out">
    <p>
      <b>"Safe"</b>
      " means under the safe maximum with a full battery, the top half at the low end of its "
      "tolerance and the bottom half at the high end. The input's resistance isn't counted on, "
      "since a sleeping pin draws almost nothing. If a charger can lift the battery higher, enter "
      "that as Full."
    </p>
    <p>
      <b>"Error"</b>
      " is the furthest that an uncalibrated reading of a full battery can be from the truth, with "
      "the input at the resistance that you gave or any higher. A lower battery can be off by a "
      "larger share. It's rounded up to two figures, and dividers that then tie are equally "
      "accurate. One that's as good with a resistor taken out isn't listed."
    </p>
    <p>
      <b>"Voltage rating"</b>
      " is checked for each resistor with a full battery, any values within tolerance, and the "
      "input at the resistance that you gave, any higher, or none. Left blank, it's the usual one "
      "for the resistors' power, so check their datasheet."
    </p>
    <p>
      <b>"Left out"</b>
      " are drift with temperature and age, the pin's leakage, the error in the ADC's reference, "
      "voltage spikes, and what flows into a chip that's switched off."
      " Heat is worked out at the resistors' marked values."
    </p>
  </section>
}
