// The doodle on the wall, and the machine that retraces it.
import ../rules/chain
import ../rules/doodle { Doodle }
import ../rules/fit { Fit }
import ../rules/machine { Machine }
import ../rules/presets { Preset }
import ../rules/tolerance { Stray }
import ./walk

const first_tolerance = 200

pub var drawn = Preset.cat.doodle()
pub var rig = Machine(Fit(@drawn), first_tolerance)

pub live wheels = @rig.wheels()
pub live picture = @rig.picture()
pub live axles = chain.axles(@rig.hub(), @wheels, walk.tick)
pub live brush = @axles[@wheels.size]

pub fn mount(next: Doodle) {
  @drawn = next
  @rig = Machine(Fit(next), @rig.tolerance)
  walk.start_over()
}

pub fn set_tolerance(limit: Stray) { @rig.set_tolerance(limit) }
