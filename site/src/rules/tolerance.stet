// How far the brush may stray from the doodle.

// A distance in hundredths of a percent of the doodle's span, so that a small doodle is held to the
// same likeness as a large one.
pub type Stray = Int where it >= 0

// The slider's stops, from the loosest to the tightest.
pub const stops: List<Stray> = [
  4000, 3500, 3000, 2500, 2200, 2000, 1800, 1600, 1400, 1200, 1000, 900, 800, 700, 600, 500, 450,
  400, 350, 300, 250, 220, 200, 180, 160, 140, 120, 100, 90, 80, 70, 60, 50, 40, 30,
]

pub const loosest: Stray = stops[0]
pub const tightest: Stray = stops[stops.size - 1]

pub fn within_ends(limit: Stray) -> Stray { limit.clamp(tightest, loosest) }

// The place among the stops of the one that's nearest to a tolerance, or the looser of two.
pub fn nearest_stop(limit: Stray) -> Size {
  claim result < stops.size
  claim every stop in stops { (stops[result] - limit).abs() <= (stop - limit).abs() }
  claim every stop in stops {
    if (stop - limit).abs() == (stops[result] - limit).abs() { stop <= stops[result] }
  }

  var nearest: Size = 0
  for place, stop in stops {
    if (stop - limit).abs() < (stops[nearest] - limit).abs() { nearest = place }
  }

  nearest
}

// These two give the next stop, if there's one that way.
pub fn looser_stop(limit: Stray) -> Stray? {
  claim match result {
    some(next) => stops.has(next) and next > limit and not stops.any(stop => limit < stop < next)
    none => limit >= loosest
  }

  stops.last_where(stop => stop > limit)
}

pub fn tighter_stop(limit: Stray) -> Stray? {
  claim match result {
    some(next) => stops.has(next) and next < limit and not stops.any(stop => next < stop < limit)
    none => limit <= tightest
  }

  stops.first_where(stop => stop < limit)
}

// This rounds up, so that a brush which is just over the tolerance never passes as within it.
pub fn stray(distance: F64, span: F64) -> Stray {
  claim if 0.0 <= distance <= 1e6 and 1.0 <= span <= 1e3 {
    F64(result - 1) * span / 10_000.0 - 1e-6 <= distance <= F64(result) * span / 10_000.0 + 1e-6
  }

  (distance / span * 10_000.0).ceil().to_int_clamped(0)
}

pub fn percent(amount: Stray) -> Text { "{F64(amount) / 100.0}%" }

expect stops == stops.sorted().reversed()

expect [9000, 3750, 3749, 159, 130, 129, 30, 0].map(limit => stops[nearest_stop(limit)])
  == [4000, 4000, 3500, 160, 140, 120, 30, 30]

expect stray(100.0, 400.0) == 2500 and stray(100.001, 400.0) == 2501
expect percent(2500) == "25%" and percent(250) == "2.5%" and percent(7) == "0.07%"
