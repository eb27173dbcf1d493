import ./shapes { square }
import ./wheel { lap }

// At 5%, a square takes three wheels.
fn three_wheels() -> Machine { Machine(Fit(square()), 500) }

test "a jammed wheel stops where it stands, and the others go on" {
  var rig = three_wheels()
  hub = rig.hub()
  before = chain.brush(hub, rig.wheels(), lap / 5)
  rig.toggle(1, lap / 5)
  expect chain.brush(hub, rig.wheels(), lap / 5) == before
  expect rig.wheels().map(it => Int(it.turns)) == [1, 0, 5]
  expect rig.picture() != three_wheels().picture()
}

test "a jam lasts while its wheel stays on, and no longer" {
  var rig = three_wheels()
  rig.toggle(0, 7)
  rig.toggle(2, 9)
  rig.set_tolerance(1000)
  rig.set_tolerance(500)
  expect rig.jams == [some(7), none, none]
}

type Step = tap(u8, Tick) | slide(u8)

fn machine_after(steps: [Step]) -> Machine {
  var rig = three_wheels()
  for step in steps {
    match step {
      :tap(index, tick) => rig.toggle(index % rig.count(), tick)
      :slide(stop) => rig.set_tolerance(tolerance.stops[stop % tolerance.stops.size])
    }
  }

  rig
}

test "whatever is jammed, each arm reaches the next axle, and the last reaches the brush" (
  steps: List<Step>,
  tick: Tick,
) {
  rig = machine_after(steps)
  pose = rig.pose(tick)
  joints = pose.axles + [pose.brush]
  for index, jam in rig.jams {
    arm = rig.fit.wheels[index].arm(jam else tick)
    expect joints[index + 1].distance_to(joints[index] + arm) < 1e-9
  }
}

test "freeing every wheel restores the picture, whatever came before" (steps: List<Step>) {
  var rig = machine_after(steps)
  for index in 0..rig.count() {
    if rig.is_jammed(index) { rig.toggle(index, 0) }
  }

  expect rig.picture() == Machine(rig.fit, rig.tolerance).picture()
}
