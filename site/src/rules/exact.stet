// Resistances and ratios as fractions of big integers, for the figures that mustn't be rounded.
import big { Integer }
import ./circuit { Circuit }
import ./divider { Divider, Half }
import ./ohms_law {
  End, Fraction, at_end, femtovolts_per_millivolt, output_ratio, resistance, with_load,
}
import ./proofs/builds { favoring, seen, worst_for }
import ./proofs/leaks { outdoes_battery }
import ./resistor { Microohms, Resistor }

pub data Exact { over: Integer, under: Integer }

pub spec fn Exact.value(self) -> Fraction {
  Fraction { over: @over.value(), under: @under.value() }
}

// This part of an amount, rounded up.
pub fn Exact.part_of(self, amount: Int) -> Int {
  proved require 0 < @over.value() <= @under.value() and amount >= 0
  claim every limit: Int {
    (result <= limit) == (amount * @over.value() <= limit * @under.value())
  }

  part =
    @over.mul_int(amount).div_rounded(@under, :ceiling) else panic("a resistance is never zero")
  part.to_int() else panic("a part is never more than the whole")
}

pub fn Exact.rounded_up(self) -> Int {
  proved require 0 < @over.value() <= Int.max_value() * @under.value()
  claim every limit: Int {
    (result <= limit) == (@over.value() <= limit * @under.value())
  }

  whole = @over.div_rounded(@under, :ceiling) else panic("a resistance is never zero")
  whole.to_int() else panic("it fits in an Int")
}

pub fn Exact.part_of_rounded_down(self, amount: Int) -> Int {
  proved require 0 <= @over.value() <= @under.value() and @under.value() > 0 and amount >= 0
  claim result * @under.value() <= amount * @over.value() < (result + 1) * @under.value()
  claim 0 <= result <= amount

  part = @over.mul_int(amount).div_rounded(@under, :floor) else panic("a resistance is never zero")
  part.to_int() else panic("a part is never more than the whole")
}

pub fn microohms(half: Half, end: End) -> Exact {
  claim result.value() == resistance(half, at_end(half, end))
  claim result.over.value() >= result.under.value() > 0

  (over, under) = match half {
    :single(only) => (i128(one_at(only, end)), 1)
    :series(first, second) => (i128(one_at(first, end)) + one_at(second, end), 1)
    :parallel(first, second) => {
      (a, b) = (one_at(first, end), one_at(second, end))
      (i128(a) * b, a + b)
    }
  }

  Exact { over: Integer.from_i128(over), under: Integer.from_int(under) }
}

fn one_at(resistor: Resistor, end: End) -> Microohms {
  resistor.milliohms * (1000 + end * resistor.tolerance.per_mille)
}

pub fn loaded(bottom: Exact, milliohms: Int) -> Exact {
  claim result.value() == with_load(bottom.value(), milliohms * 1000)

  load = Integer.from_i128(i128(milliohms) * 1000)
  Exact { over: bottom.over.mul(load), under: bottom.over.add(load.mul(bottom.under)) }
}

pub fn ratio(top: Exact, bottom: Exact) -> Exact {
  claim result.value() == output_ratio(top.value(), bottom.value())

  share = bottom.over.mul(top.under)
  Exact { under: top.over.mul(bottom.under).add(share), over: share }
}

pub fn firmware_ratio(divider: Divider, circuit: Circuit) -> Exact {
  claim result.value() == ohms_law.firmware_ratio(divider, circuit)
  claim 0 < result.over.value() <= result.under.value()

  (top, bottom) = (microohms(divider.top, 0), microohms(divider.bottom, 0))
  highest = circuit.input.highest_milliohms else return ratio(top, bottom)
  (a, b) =
    (ratio(top, loaded(bottom, circuit.input.milliohms)), ratio(top, loaded(bottom, highest)))
  Exact {
    over: a.over.mul(b.under).add(b.over.mul(a.under)),
    under: a.under.mul(b.under).mul_int(2),
  }
}

pub fn full_femtovolts(circuit: Circuit) -> Int { circuit.battery.full * femtovolts_per_millivolt }

// The output in femtovolts, from a full battery. The pin pushes out `leak` nanoamps.
pub fn output(top: Exact, bottom: Exact, leak: Int, circuit: Circuit) -> Exact {
  proved require top.over.value() > 0 and top.under.value() > 0
  proved require bottom.over.value() > 0 and bottom.under.value() > 0
  claim result.value() == ohms_law.output(circuit.battery.full, top.value(), bottom.value(), leak)
  claim result.under.value() > 0

  drive = top.under.mul_int(full_femtovolts(circuit)).add(top.over.mul_int(leak))
  Exact {
    over: drive.mul(bottom.over),
    under: top.over.mul(bottom.under).add(bottom.over.mul(top.under)),
  }
}

// Whether the leakage alone would put more than a full battery's voltage across that resistance.
// That turns the other half's voltage around, and so changes which end of its tolerance is worst.
pub fn leakage_outdoes_battery(resistance: Exact, circuit: Circuit) -> Bool {
  claim result == outdoes_battery(resistance.value(), circuit)

  across = resistance.over.mul_int(circuit.input.leakage)
  across.compare(resistance.under.mul_int(full_femtovolts(circuit))) > 0
}

// The part of the battery's voltage that's across a resistor, when it's at that end of its
// tolerance and whatever is in series with it is at the other. The top half sees most while the
// input draws current, and the bottom half while it doesn't.
pub fn across(divider: Divider, circuit: Circuit, place: Int, end: End) -> Exact {
  claim result.value() == ohms_law.across(divider, worst_for(divider, circuit, place, end), place)
  claim 0 < result.over.value() <= result.under.value()

  on_top = divider.top.part_count()
  if place < on_top {
    within(
      divider.top,
      place,
      end,
      loaded(microohms(divider.bottom, -end), circuit.input.milliohms),
    )
  } else {
    within(divider.bottom, place - on_top, end, microohms(divider.top, -end))
  }
}

// `rest` is the resistance in series with the half.
fn within(half: Half, place: Int, end: End, rest: Exact) -> Exact {
  proved require rest.over.value() > 0 and rest.under.value() > 0
  claim result.value() == seen(half, favoring(half, place, end), place, rest.value())
  claim 0 < result.over.value() <= result.under.value()

  :series(first, second) = half else return ratio(rest, microohms(half, end))
  (own, partner) = if place == 0 {
    (one_at(first, end), one_at(second, -end))
  } else {
    (one_at(second, end), one_at(first, -end))
  }

  whole = ratio(rest, Exact { over: Integer.from_int(own + partner), under: Integer.from_int(1) })
  Exact { over: whole.over.mul_int(own), under: whole.under.mul_int(own + partner) }
}
