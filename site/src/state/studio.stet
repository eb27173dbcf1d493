// The doodle on the wall, and the machine that retraces it.
//
// To change the machine, call `set_tolerance`, `set_changes`, `toggle` or `free_all`. Each does the
// whole job, including the glide and the address. To change the doodle, call `address.go_to`.
import ../rules/bulges { Loss }
import ../rules/change { Changes }
import ../rules/fit { Fit }
import ../rules/machine { Machine }
import ../rules/pose { Pose }
import ../rules/presets { Preset }
import ../rules/shared { Shared }
import ../rules/tolerance { Stray }
import ./address
import ./glide
import ./lens
import ./walk

const first_tolerance = 200

pub var drawn = Preset.cat.doodle()
pub var rig = Machine(Fit(@drawn), first_tolerance)

// The wheel whose button the pointer is on.
pub var pointed_out: Size? = none

// The wheel that's on the bench, which is always a mounted one.
pub var picked: Size = 0

pub live jammed = @rig.jammed()
pub live free_wheels = @rig.free_wheels()
pub live wheels = @rig.wheels()
pub live picture = @rig.picture()
pub live loss: Loss? = if @jammed.is_empty() { none } else { Loss(@rig) }

// It goes by the picture with no jams, which during one is the dotted line.
pub live tinkered_stray: Stray? = if @rig.changed_on_wall() == 0 {
  none
} else {
  @rig.stray_of(@loss?.whole else @picture)
}

// Where the machine shows, which is what taps and the close-up go by.
pub live pose = Pose(@rig, walk.tick).moved_by(glide.lag)

// What a link to the wall has to hold.
pub fn to_share() -> Shared { Shared.of(@drawn, @rig) }

// The address calls this once it holds something new.
pub fn mount(opened: Shared) {
  @drawn = opened.drawn
  @rig = opened.machine(@rig.tolerance)
  @picked = 0
  forget_missing_wheel()
  glide.settle()
  lens.set_close(false)
  walk.start_over()
}

pub fn set_tolerance(limit: Stray) {
  if limit == @rig.tolerance { return }
  change_machine(() => @rig.set_tolerance(limit))
  @picked = min(@picked, @rig.count() - 1)
  forget_missing_wheel()

  // The address holds the tolerance only while a wheel is changed.
  if not @rig.is_as_built() { address.match_wall() }
}

pub fn set_changes(next: Changes) {
  if next == @rig.changes { return }
  change_machine(() => @rig.set_changes(next))
  address.match_wall()
}

// The slider may have taken the wheel off while a finger was still on it.
pub fn toggle(index: Size) {
  if index >= @rig.count() { return }
  change_machine(() => @rig.toggle(index, walk.tick))
}

pub fn free_all() { change_machine(() => @rig.free_all()) }

// The machine glides to wherever the change puts its hub, and the whole picture shows at once.
fn change_machine(make_change: fn()) {
  hub = @rig.hub()
  make_change()
  glide.follow_hub(hub, @rig.hub())
  walk.end_first_lap()
}

// A button that's taken from under the pointer never hears it leave.
fn forget_missing_wheel() {
  if @pointed_out is some(index) and index >= @rig.count() { @pointed_out = none }
}

pub fn point_out(index: Size?) { @pointed_out = index }

pub fn pick(index: Size) { @picked = index }
