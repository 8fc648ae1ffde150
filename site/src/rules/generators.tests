// Drawers and circuits for testing the search. A change to what's drawn, or in what order, changes
// the cases behind every seed.
import random
import ../kits { Kit }
import ./circuit { Circuit, Rating }
import ./drawer { Drawer }
import ./resistor { Resistor, Tolerance }
import ./samples { circuit_of, drawer_of, ohms }

pub data Case { drawer: Drawer, circuit: Circuit }

pub fn draw_cases(seed: Int, count: Int, draw: fn(edit random.Rng) -> Case) -> List<Case> {
  var rng = random.new(seed), cases = List<Case>()
  for _ in 0..count { cases.push(draw(edit rng)) }
  cases
}

pub fn one_of<T: Copy>(edit rng: random.Rng, choices: [T]) -> T { choices[rng.below(choices.size)] }

// A place in a list of six choices.
pub type Pick = Int where 0 <= it <= 5
pub type Few = Int where 0 <= it <= 4

const e6_ohms = [100, 150, 220, 330, 470, 680]

pub data Stocked { value: Pick, decade: Few, tolerance: Tolerance, count: Few }

pub fn drawer_with(stock: [Stocked]) -> Drawer {
  drawer_of(
    stock.map(
      it => (ohms(e6_ohms[it.value] * 10.pow(it.decade), tolerance: it.tolerance), Int(it.count))
    )
  )
}

const battery_millivolts = [4200, 6600, 9000, 14_700, 54_600, 3000]
const load_ohms = [1_000_000_000, 100_000_000, 10_000_000, 1_000_000, 100_000, 10_000]
const drain_microamps = [1_000_000, 10_000, 1000, 100, 20, 2]
const adc_bits = [12, 10, 8, 16, 24, 4]
const full_scale_millivolts = [3300, 3300, 3300, 5000, 2500, 1100]
const voltage_rating_percent_of_battery = [1000, 95, 70, 51, 45, 34]

// Each Pick is from the list above that's named for it.
pub data Setting {
  battery: Pick,
  load: Pick,
  drain: Pick,
  bits: Pick,
  full_scale: Pick,
  rating: Rating,
  voltage_rating: Pick = 0,
}

pub fn circuit_with(setting: Setting) -> Circuit {
  full = battery_millivolts[setting.battery]
  var circuit = circuit_of(full, 3300, max_microamps: drain_microamps[setting.drain])
  circuit.input.milliohms = load_ohms[setting.load] * 1000
  circuit.rating = setting.rating
  circuit.input.bits = adc_bits[setting.bits]
  circuit.input.full_scale = full_scale_millivolts[setting.full_scale]
  circuit.voltage_rating = full * voltage_rating_percent_of_battery[setting.voltage_rating] / 100
  circuit
}

// Resistors from 10 Ω to 9.1 MΩ in any tolerance, many of which are nearly used up.
pub fn jumbled_drawer(edit rng: random.Rng, kinds: Int) -> Drawer {
  values = Kit.e24.bins(:one_percent, 1).map(bin => bin.resistor.milliohms / 1000)
  var stock = List<(Resistor, Int)>()
  for _ in 0..kinds {
    value = values[rng.below(values.size - 1)] * one_of(edit rng, [1, 10])
    resistor = ohms(value, tolerance: one_of(edit rng, Tolerance.all))
    stock.push((resistor, one_of(edit rng, [0, 1, 1, 2, 3, 10])))
  }

  drawer_of(stock)
}

// Up to four bags, each of one tolerance. A bag's values may be as close as measured ones, or a
// step of E96 or E24 apart.
pub fn bagged_drawer(edit rng: random.Rng, kinds: Int) -> Drawer {
  var stock = List<(Resistor, Int)>()
  for bags_left in reverse 0..1 + rng.below(4) {
    room = kinds - stock.size
    size = if bags_left == 0 { room } else { one_of(edit rng, [1, room / 8, room / 2]) }
    (tolerance, count) = (one_of(edit rng, Tolerance.all), one_of(edit rng, [1, 1, 2, 10]))
    steps_to_double = one_of(edit rng, [1_000_000, 10_000, 1000, 41, 41, 10])
    var milliohms = (10 + rng.below(90)) * 10.pow(2 + rng.below(8))
    for _ in 0..size {
      stock.push((Resistor { milliohms, tolerance }, count))
      milliohms += 1 + milliohms / steps_to_double
      if milliohms > 100_000_000_000 { milliohms /= 100_000_000 }
    }
  }

  drawer_of(stock)
}

pub fn any_circuit(edit rng: random.Rng) -> Circuit {
  var circuit = circuit_with(Setting {
    battery: rng.below(6),
    load: rng.below(6),
    drain: rng.below(6),
    bits: rng.below(6),
    full_scale: rng.below(6),
    rating: one_of(edit rng, Rating.all),
  })

  circuit.battery.full += rng.below(3000)
  circuit.input.error_millisteps += rng.below(4000)
  circuit
}

// Each field that can be left blank is filled in about half of the time.
pub fn detailed_circuit(edit rng: random.Rng) -> Circuit {
  var circuit = any_circuit(edit rng)
  if rng.below(2) == 0 {
    circuit.input.highest_milliohms = circuit.input.milliohms * one_of(edit rng, [1, 1, 3])
  }

  circuit.input.leakage = one_of(edit rng, [0, 0, 100, 50_000])
  circuit.input.reference_error = one_of(edit rng, [0, 0, 2000, 20_000])
  if rng.below(2) == 0 {
    circuit.voltage_rating = circuit.battery.full * (25 + rng.below(75)) / 100
  }

  circuit
}
