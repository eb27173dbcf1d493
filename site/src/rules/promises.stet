// Rules that span several calls, stated for the prover. The page never runs them.
import ./chain
import ./doodle { Doodle }
import ./fit { Fit }
import ./machine { Machine }
import ./pose { Pose }
import ./shared { Shared }
import ./wheel { Tick, lap }
import ./stepping
import ./tolerance { Stray }

// The brush passes through each point of the picture in turn, whichever wheels are jammed.
pub proof fn brush_paints_picture(rig: Machine, step: Size) {
  require step <= chain.picture_steps

  claim identical(Pose(rig, step * lap / chain.picture_steps).brush, rig.picture()[step])
}

// Nothing alters the fit. So whatever came between, once every wheel is free, and the changes and
// the tolerance are back where they were, the machine and its picture are too.
pub proof fn free_machines_agree(before: Machine, after: Machine) {
  require identical(after.fit, before.fit) and after.tolerance == before.tolerance
  require before.is_free() and after.is_free() and after.changes == before.changes

  claim identical(after, before) and identical(after.picture(), before.picture())
  claim every tick: Tick { identical(Pose(after, tick), Pose(before, tick)) }
}

// Once every wheel is put back and free, the machine is the doodle's own at that tolerance.
pub proof fn putting_back_restores(rig: Machine) {
  require rig.is_as_built() and rig.is_free()

  claim identical(rig, Machine(rig.fit, rig.tolerance))
  claim chain.is_picture_of(rig.picture(), rig.fit.target.hub, rig.fit.wheels[..rig.count()])
}

pub fn jamming_leaves_arms(before: Machine, index: Size, tick: Tick) -> ProofOnly<Bool> {
  require index < before.count() and not before.is_jammed(index)

  claim result

  var after = copy before
  after.toggle(index, tick)

  // Until the hub moves, the chain ends where it did.
  hub = before.hub()
  (earlier, later) =
    (chain.brush(hub, before.wheels(), tick), chain.brush(hub, after.wheels(), tick))
  proof chain.same_arms_same_end(hub, before.wheels(), after.wheels(), tick)
  proof_only(identical(later, earlier))
}

pub fn freeing_restores(
  before: Machine,
  index: Size,
  jammed_at: Tick,
  freed_at: Tick,
) -> ProofOnly<Bool> {
  require index < before.count() and not before.is_jammed(index)

  claim result

  var after = copy before
  after.toggle(index, jammed_at)
  after.toggle(index, freed_at)
  (earlier, later) = (before.picture(), after.picture())
  proof_only(identical(after, before) and identical(later, earlier))
}

pub fn fewer_undoes_more(before: Machine) -> ProofOnly<Bool> {
  claim result

  var after = copy before
  after.set_tolerance(stepping.tolerance_for_more(before) else return proof_only(true))
  after.set_tolerance(stepping.tolerance_for_fewer(after) else return proof_only(false))
  prove after.count() == before.count()
  prove identical(after.jams, before.jams)
  prove identical(after.wheels(), before.wheels())
  (earlier, later) = (before.picture(), after.picture())
  proof_only(
    identical(after.jams, before.jams)
      and identical(after.changes, before.changes)
      and identical(later, earlier)
  )
}

// What a tinkered link holds is enough to get the very same machine and picture, with no jams.
pub fn opening_restores(drawn: Doodle, rig: Machine, slider: Stray) -> ProofOnly<Bool> {
  proved require identical(rig.fit, Fit(drawn)) and not rig.is_as_built()

  claim result

  var freed = copy rig
  freed.free_all()
  opened = Shared.of(drawn, rig).machine(slider)
  (earlier, later) = (freed.picture(), opened.picture())
  is_taken = fit.mounts_a_wheel(drawn, rig.tolerance)
  proof_only(is_taken and identical(opened, freed) and identical(later, earlier))
}
