// Where Fewer and More go. The wheels stop at the first count that meets the tolerance, so both
// buttons pass over a count that's no closer than a smaller one.
import ./machine { Machine }
import ./tolerance { Stray }

// The tolerance that More sets, or none if it has nowhere to go.
pub fn tolerance_for_more(rig: Machine) -> Stray? {
  claim match result {
    some(limit) => any next in rig.count() + 1..=rig.fit.wheels.size {
      limit == rig.fit.strays[next]
        and rig.fit.is_first_to_meet(next, limit)
        and every passed in rig.count() + 1..next { not rig.fit.is_closest_yet(passed) }
    }
    none => every other in rig.count() + 1..=rig.fit.wheels.size {
      not rig.fit.is_closest_yet(other)
    }
  }

  rig.fit.strays[rig.count()..].first_where(worst => worst < rig.fit.strays[rig.count()])
}

// The same for Fewer, which never takes off the only wheel that's left.
pub fn tolerance_for_fewer(rig: Machine) -> Stray? {
  claim match result {
    some(limit) => any next in 1..rig.count() {
      limit == rig.fit.strays[next]
        and rig.fit.is_first_to_meet(next, limit)
        and every passed in next + 1..rig.count() { not rig.fit.is_closest_yet(passed) }
    }
    none => every other in 1..rig.count() { not rig.fit.is_closest_yet(other) }
  }

  closest = rig.fit.strays[..rig.count()].min() else panic("a wheel is always mounted")
  if closest < rig.fit.strays[0] { closest } else { none }
}
