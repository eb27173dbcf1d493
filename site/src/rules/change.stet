// What someone has done to a wheel at the bench.
import ./doodle { sample_count }
import ./wheel { Wheel }

pub type Points = Int where 1 <= it <= 300
pub type Speed = Int where 1 <= it <= 30
pub type Degrees = Int where 0 <= it <= 359

// A value that's none is the wheel's own. The direction is apart from the turns, so that a wheel
// which is faster than any Speed can still be sent the other way.
pub data Change {
  size: Points? = none,
  turns: Speed? = none,
  is_reversed: Bool = false,
  start: Degrees? = none,
}

// There's one for each of a doodle's wheels, mounted or not.
pub type Changes = List<Change> where it.size == sample_count - 1

pub fn no_changes() -> Changes {
  claim every made in result { made.is_empty() }

  List.filled(sample_count - 1, Change {})
}

pub fn Change.is_empty(self) -> Bool {
  @size is none and @turns is none and not @is_reversed and @start is none
}

pub fn Change.applied_to(self, own: Wheel) -> Wheel {
  claim match @size {
    some(points) => result.radius == F64(points)
    none => identical(result.radius, own.radius)
  }

  claim match @start {
    some(degrees) => identical(result.phase, F64(degrees).to_radians())
    none => identical(result.phase, own.phase)
  }

  claim result.turns.abs() == (@turns else own.turns.abs())
  claim if own.turns != 0 { ((result.turns > 0) != (own.turns > 0)) == @is_reversed }

  // No change stops a wheel, which would pass for a jam, and an empty one leaves no trace.
  claim if own.turns != 0 { result.turns != 0 }
  claim if @is_empty() { identical(result, own) }

  speed = @turns else own.turns.abs()
  Wheel {
    turns: if (own.turns > 0) != @is_reversed { speed } else { -speed },
    radius: if @size is some(points) { F64(points) } else { own.radius },
    phase: if @start is some(degrees) { F64(degrees).to_radians() } else { own.phase },
  }
}

pub table Dial | label: Str | unit: Str  | lowest: Int | highest: Int {
  size         | "Size"     | "points"   | 1           | 300
  turns        | "Turns"    | "in a lap" | 1           | 30
  start        | "Start"    | "degrees"  | 0           | 359
}

// What the dial shows for a wheel, which is to a tenth.
pub fn Dial.reading(self, measured: Wheel) -> F64 { @rounded(measured, 10.0) }

fn Dial.rounded(self, measured: Wheel, parts: F64) -> F64 {
  match self {
    :size => (measured.radius * parts).round() / parts
    :turns => F64(measured.turns.abs())
    :start =>
      ((measured.phase.to_degrees() + 360.0) * parts).round().floor_mod(360.0 * parts) / parts
  }
}

// These two give the next whole number that the dial takes, if there's one that way.
pub fn Dial.above(self, shown: F64) -> Int? {
  if shown >= F64(@highest) { return none }
  (shown.floor() + 1.0).to_int_clamped(@lowest, @highest)
}

pub fn Dial.below(self, shown: F64) -> Int? {
  if shown <= F64(@lowest) { return none }
  (shown.ceil() - 1.0).to_int_clamped(@lowest, @highest)
}

// The transform's rounding is no difference, as where a square's wheel starts at 225 degrees.
fn Dial.is_own(self, number: Int, own: Wheel) -> Bool { @rounded(own, 1e6) == F64(number) }

spec fn Change.setting(self, dial: Dial) -> Int? {
  match dial {
    :size => @size
    :turns => @turns
    :start => @start
  }
}

// Returns none if the number is out of the dial's range. Going back to the wheel's own value undoes
// that part of the change.
pub fn Change.with_dial(self, dial: Dial, number: Int, own: Wheel) -> Change? {
  claim (result is not none) == (dial.lowest <= number <= dial.highest)
  claim if result is some(made) {
    made.setting(dial) == if dial.is_own(number, own) { none } else { some(number) }
  }

  // Setting one value never disturbs another.
  claim if result is some(made) {
    made.is_reversed == @is_reversed
      and every other: Dial { other == dial or made.setting(other) == @setting(other) }
  }

  if number < dial.lowest or number > dial.highest { return none }
  is_own = dial.is_own(number, own)
  match dial {
    :size => Change { ..self, size: if is_own { none } else { Points(number) } }
    :turns => Change { ..self, turns: if is_own { none } else { Speed(number) } }
    :start => Change { ..self, start: if is_own { none } else { Degrees(number) } }
  }
}
