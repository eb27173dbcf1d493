// The parts of a picture that the jammed wheels were responsible for.
import ./chain
import ./machine { Machine }
import ./vector { Vector }

// A point that's this near a line is on it. Any nearer, and rounding could put it on either side.
const hair = 1e-6

// `whole` is the picture with every wheel free, and `core` is what the unjammed wheels draw by
// themselves. A bulge is a stretch of the first that lies outside the second.
pub data Loss { whole: List<Vector>, core: List<Vector>, bulges: List<List<Vector>> }

pub fn Loss.new(rig: Machine) -> Loss {
  claim chain.is_picture_of(result.whole, rig.fit.target.hub, rig.free_wheels())
  claim chain.is_picture_of(
    result.core,
    rig.fit.target.hub,
    rig.wheels().filter(it => it.turns != 0),
  )

  // The gold is measured from the very line that's painted.
  claim identical(result.core, rig.picture())

  // Every bulge that's counted has a dot, and all of its dots are outside that line.
  claim every bulge in result.bulges { is_stretch_outside(bulge, result.core) }

  whole = chain.picture(rig.fit.target.hub, rig.free_wheels())
  core = rig.picture()
  Loss { whole, core, bulges: stretches_outside(whole, core) }
}

pub fn Loss.is_all_round(self) -> Bool { @bulges.any(bulge => bulge.size == @whole.size) }

spec fn is_stretch_outside(dots: [Vector], fence: [Vector]) -> Bool {
  not dots.is_empty() and every dot in dots { lies_outside(dot, fence) }
}

// Both lines end where they began.
fn stretches_outside(line: [Vector], fence: [Vector]) -> List<List<Vector>> {
  claim if not line.is_empty() {
    every found in result { is_stretch_outside(found, fence) }
  }

  is_inside = line.map(point => not lies_outside(point, fence))

  // Starting inside the fence keeps a bulge at the line's start in one piece.
  start = is_inside.find(true) else return [line]
  steps = line.size - 1
  var stretches = List<List<Vector>>(), stretch = List<Vector>()
  for step in 1..=steps {
    invariant every found in stretches { is_stretch_outside(found, fence) }
    invariant every dot in stretch { lies_outside(dot, fence) }

    index = (start + step) % steps
    if not is_inside[index] {
      stretch.push(line[index])
    } else if not stretch.is_empty() {
      stretches.push(replace(edit stretch, []))
    }
  }

  stretches
}

// Whether the point isn't on the fence, and the fence doesn't go round it. The times that it goes
// round are counted by where it crosses a ray to the right.
fn lies_outside(point: Vector, fence: [Vector]) -> Bool {
  (top, bottom) = (point.y - hair, point.y + hair)
  var times = 0
  for index in 1..fence.size {
    from = fence[index - 1]
    to = fence[index]
    if (from.y < top and to.y < top) or (from.y > bottom and to.y > bottom) { continue }
    if distance_to_side(point, from, to) <= hair { return false }
    if (from.y <= point.y) == (to.y <= point.y) { continue }
    crossing = from.x + (to.x - from.x) * (point.y - from.y) / (to.y - from.y)
    if crossing > point.x {
      times += if to.y > from.y { 1 } else { -1 }
    }
  }

  times == 0
}

fn distance_to_side(point: Vector, from: Vector, to: Vector) -> F64 {
  (side, offset) = (to - from, point - from)
  along = offset.x * side.x + offset.y * side.y
  full = side.x * side.x + side.y * side.y
  if along <= 0.0 { return offset.length() }
  if along >= full { return point.distance_to(to) }
  offset.distance_to(side * (along / full))
}
