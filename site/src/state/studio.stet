// The doodle on the wall, and the machine that retraces it.
import ../rules/bulges { Loss }
import ../rules/change { Changes }
import ../rules/fit { Fit }
import ../rules/link { Shared }
import ../rules/machine { Machine }
import ../rules/presets { Preset }
import ../rules/tolerance { Stray }
import ./glide
import ./lens
import ./walk

const first_tolerance = 200

pub var drawn = Preset.cat.doodle()
pub var rig = Machine(Fit(@drawn), first_tolerance)

// The wheel whose button the pointer is on.
pub var pointed_out: Size? = none

// The wheel that's on the bench, which is always a mounted one.
pub var picked: Size = 0

pub live jammed = @rig.jammed()
pub live free_wheels = @rig.free_wheels()
pub live wheels = @rig.wheels()
pub live picture = @rig.picture()
pub live loss: Loss? = if @jammed.is_empty() { none } else { Loss(@rig) }

// It goes by the picture with no jams, which during one is the dotted line.
pub live tinkered_stray: Stray? = if @rig.changed_on_wall() == 0 {
  none
} else {
  @rig.stray_of(@loss?.whole else @picture)
}

// Where the machine shows, which is what taps and the close-up go by.
pub live pose = @rig.pose(walk.tick).moved_by(glide.lag)

// What a link to the wall has to hold.
pub fn to_share() -> Shared { Shared.of(@drawn, @rig) }

pub fn mount(opened: Shared) {
  @drawn = opened.drawn
  @rig = opened.machine(@rig.tolerance)
  @picked = 0
  forget_missing_wheel()
  glide.settle()
  lens.set_close(false)
  walk.start_over()
}

pub fn set_tolerance(limit: Stray) {
  hub = @rig.hub()
  @rig.set_tolerance(limit)
  @picked = min(@picked, @rig.count() - 1)
  glide.follow_hub(hub, @rig.hub())
  forget_missing_wheel()
  walk.end_first_lap()
}

pub fn set_changes(next: Changes) {
  hub = @rig.hub()
  @rig.set_changes(next)
  glide.follow_hub(hub, @rig.hub())
  walk.end_first_lap()
}

// A button that's taken from under the pointer never hears it leave.
fn forget_missing_wheel() {
  if @pointed_out is some(index) and index >= @rig.count() { @pointed_out = none }
}

pub fn point_out(index: Size?) { @pointed_out = index }

pub fn pick(index: Size) { @picked = index }

pub fn free_all() {
  hub = @rig.hub()
  @rig.free_all()
  glide.follow_hub(hub, @rig.hub())
}

// The slider may have taken the wheel off while a finger was still on it.
pub fn toggle(index: Size) {
  if index >= @rig.count() { return }
  hub = @rig.hub()
  @rig.toggle(index, walk.tick)
  glide.follow_hub(hub, @rig.hub())
  walk.end_first_lap()
}
