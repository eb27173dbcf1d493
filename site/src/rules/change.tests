import math { pi }

// It's smaller and faster than the dials go.
const speck = Wheel { turns: -87, radius: 0.26, phase: -0.75 * pi }

fn set(dial: Dial, number: Int, earlier: Change = Change {}) -> Change {
  earlier.with_dial(dial, number, speck) else panic("the number was refused")
}

test "a value that isn't set stays the wheel's own, even outside the dial's range" {
  expect set(:size, 60).applied_to(speck) == Wheel { ..speck, radius: 60.0 }
  expect set(:turns, 4).applied_to(speck) == Wheel { ..speck, turns: -4 }
  expect Change { is_reversed: true }.applied_to(speck) == Wheel { ..speck, turns: 87 }
}

test "a start of 90 points down the wall" {
  arm = set(:start, 90).applied_to(speck).arm(0)
  expect arm.x.is_near(0.0, 1e-9) and arm.y.is_near(0.26, 1e-9)
}

test "a dial takes both ends of its range, and nothing past them" {
  (dial, low, high) = each((Dial.size, 1, 300), (Dial.turns, 1, 30), (Dial.start, 0, 359))
  for number in [low, high] {
    expect dial.reading(set(dial, number).applied_to(speck)) == F64(number)
  }

  for number in [low - 1, high + 1] { expect Change {}.with_dial(dial, number, speck) is none }
}

test "a dial reads to a tenth, and a start never reads as 360 or below 0" {
  expect Dial.all.map(dial => dial.reading(speck)) == [0.3, 87.0, 225.0]
  expect "{Dial.start.reading(Wheel { ..speck, phase: -1e-5 })}" == "0"
}

test "going back to the wheel's own value is no change" {
  expect set(:start, 225, earlier: set(:start, 226)).is_empty()
}

test "a step goes to the next whole number that's in range" {
  expect Dial.size.above(25.5) == 26 and Dial.size.below(25.5) == 25
  expect Dial.size.above(25.0) == 26 and Dial.size.below(25.0) == 24
  expect Dial.size.above(0.3) == 1 and Dial.size.below(0.3) is none
  expect Dial.turns.above(87.0) is none and Dial.turns.below(87.0) == 30
  expect Dial.start.above(359.0) is none and Dial.start.below(0.0) is none
}
