// The fields that describe the battery, the input and the limits.
import icons { Icon }
import ../inputs
import ../notation/form { CommonBattery, Field, meaning }
import ../rules/circuit { Rating }

pub view CircuitForm() {
  <fieldset>
    <legend><Icon name={icons.battery_medium}/>"Battery"</legend>
    <div class="presets" role="group" aria-label="Common batteries">
      for battery in CommonBattery.all {
        <button
          class="small"
          data-tip={battery.meaning}
          aria-pressed={inputs.form.has_battery(battery)}
          on.click={inputs.use_battery(battery)}
        >
          {battery.label}
        </button>
      }
    </div>
    <Fields fields={[Field.empty, Field.full, Field.capacity]}/>
  </fieldset>
  <fieldset>
    <legend><Icon name={icons.cpu}/>"Input"</legend>
    <Fields fields={[Field.safe_max, Field.leakage]}/>
    <Fields fields={[Field.resistance, Field.highest_resistance]}/>
    <Fields fields={[Field.full_scale, Field.reference_error]}/>
    <Fields fields={[Field.bits, Field.adc_error]}/>
  </fieldset>
  <fieldset>
    <legend><Icon name={icons.gauge}/>"Limits"</legend>
    <Fields fields={[Field.max_drain, Field.voltage_rating]}>
      <label>
        "Resistor rating"
        <select value={inputs.form.rating} on.change={inputs.set_rating(value)}>
          for rating in Rating.all { <option value={rating.name}>{rating.label}</option> }
        </select>
      </label>
    </Fields>
  </fieldset>
}

view Fields(fields: [Field], children: view()) {
  <div class="fields">
    for field in fields { <NumberField field={field}/> }
    children()
  </div>
  for field in fields {
    if inputs.form.problem(field) is some(problem) {
      <p class="problem" id="problem-{field.name}">{problem}</p>
    }
  }
}

view NumberField(field: Field) {
  <label>
    <span class="term" data-tip={meaning(field)}>{field.label}</span>
    <span class="input">
      <input
        aria-label={field.label}
        data-tip={meaning(field)}
        data-tip-side="top"
        aria-invalid={inputs.form.problem(field) is not none}
        aria-describedby="unit-{field.name} problem-{field.name}"
        inputmode={if field is :resistance | :highest_resistance { "text" } else { "decimal" }}
        placeholder={inputs.form.stand_in(field) else ""}
        autocomplete="off"
        value={inputs.form.text_in(field)}
        on.input={inputs.set_field(field, value)}
      />
      <span id="unit-{field.name}">{field.unit}</span>
    </span>
  </label>
}
