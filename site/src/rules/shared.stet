// What a link holds, and the machine that it opens to. link.stet writes it as text.
import ./change { Changes }
import ./doodle { Doodle }
import ./fit { Fit }
import ./machine { Machine }
import ./tolerance { Stray, loosest, tightest }

pub data Tinkering { tolerance: Stray, changes: Changes }

// All that an address holds. It has no tinkering unless a wheel is changed.
pub data Shared { drawn: Doodle, tinkering: Tinkering? }

pub fn Shared.of(drawn: Doodle, rig: Machine) -> Shared {
  claim (result.tinkering is none) == rig.is_as_built()

  if rig.is_as_built() { return Shared { drawn, tinkering: none } }
  Shared { drawn, tinkering: Tinkering { tolerance: rig.tolerance, changes: rig.changes } }
}

// A plain link opens at the present tolerance, brought within the slider's ends.
pub fn Shared.machine(self, slider: Stray) -> Machine {
  claim result.is_free()
  claim if @tinkering is none {
    result.is_as_built() and result.tolerance == max(tightest, min(slider, loosest))
  }

  var rig = Machine(Fit(@drawn), @tinkering?.tolerance else tolerance.within_ends(slider))
  if @tinkering is some(tinkering) { rig.set_changes(tinkering.changes) }
  rig
}
