import math { pi }
import ./change { Change }
import ./pose { Pose }
import ./shapes { square, worst_miss }
import ./stepping
import ./wheel { lap }

// At 5%, a square takes three wheels.
fn three_wheels() -> Machine { Machine(Fit(square()), 500) }

test "a jammed wheel stops where it stands, and the others go on" {
  var rig = three_wheels()
  hub = rig.hub()
  before = chain.brush(hub, rig.wheels(), lap / 5)
  rig.toggle(1, lap / 5)
  expect chain.brush(hub, rig.wheels(), lap / 5) == before
  expect rig.wheels().map(it => Int(it.turns)) == [1, 0, 5]
  expect rig.picture() != three_wheels().picture()
}

test "a jam lasts while its wheel stays on, and no longer" {
  var rig = three_wheels()
  rig.toggle(0, 7)
  rig.toggle(2, 9)
  rig.set_tolerance(1000)
  rig.set_tolerance(500)
  expect rig.jams == [some(7), none, none]
}

type Act = tap(u8, Tick) | slide(u8) | more | fewer | tinker(u8, Change)

fn tinker(edit rig: Machine, index: Size, made: Change) {
  var next = rig.changes
  next[index] = made
  rig.set_changes(next)
}

fn machine_after(acts: [Act]) -> Machine {
  var rig = three_wheels()
  for act in acts {
    match act {
      :tap(index, tick) => rig.toggle(index % rig.count(), tick)
      :slide(stop) => rig.set_tolerance(tolerance.stops[stop % tolerance.stops.size])
      :more => if stepping.tolerance_for_more(rig) is some(limit) { rig.set_tolerance(limit) }
      :fewer => if stepping.tolerance_for_fewer(rig) is some(limit) { rig.set_tolerance(limit) }
      :tinker(index, made) => tinker(edit rig, index % rig.count(), made)
    }
  }

  rig
}

// A changed wheel's arm, from the bench's words alone.
fn model_arm(own: Wheel, made: Change, tick: Tick) -> Vector {
  size = made.size.map(it => F64(it)) else own.radius
  start = made.start.map(it => F64(it) * pi / 180.0) else own.phase
  is_clockwise = if made.is_reversed { own.turns < 0 } else { own.turns > 0 }
  swept = 2.0 * pi * F64(made.turns else own.turns).abs() * F64(tick) / F64(lap)
  Vector.polar(size, if is_clockwise { start + swept } else { start - swept })
}

test "whatever is changed or jammed, each arm reaches the next axle, and the last reaches the brush" (
  acts: List<Act>,
  tick: Tick,
) {
  rig = machine_after(acts)
  pose = Pose(rig, tick)
  joints = pose.axles + [pose.brush]
  for index, jam in rig.jams {
    arm = model_arm(rig.fit.wheels[index], rig.changes[index], jam else tick)
    expect joints[index + 1].distance_to(joints[index] + arm) < 1e-9
  }
}

test "putting back and freeing every wheel restores the picture, whatever came before" (
  acts: List<Act>,
) {
  var rig = machine_after(acts)
  rig.set_changes(change.no_changes())
  for index in 0..rig.count() {
    if rig.is_jammed(index) { rig.toggle(index, 0) }
  }

  expect rig.picture() == Machine(rig.fit, rig.tolerance).picture()
}

test "a change frees its own wheel and no other, and so does undoing it" {
  var rig = three_wheels()
  rig.toggle(2, 9)
  for made in [Change { start: 45 }, Change {}] {
    rig.toggle(1, 7)
    tinker(edit rig, 1, made)
    expect rig.jams == [none, none, some(9)]
  }
}

test "a wheel that's taken off keeps its changes" {
  var rig = three_wheels()
  tinker(edit rig, 2, Change { size: 50 })
  rig.set_tolerance(1000)
  expect rig.changed_on_wall() == 0 and rig.changed_off_wall() == 1 and not rig.is_as_built()
  rig.set_tolerance(500)
  expect rig.wheels()[2].radius == 50.0
}

test "the tinkered stray is the worst along the line that has no jams" (acts: List<Act>) {
  var rig = machine_after(acts)
  rig.free_all()
  reported = F64(rig.stray_of(rig.picture()))
  exact = worst_miss(square().corners, rig.picture()) / 400.0 * 10_000.0
  expect exact - 1e-6 <= reported <= exact + 1.0 + 1e-6
}
