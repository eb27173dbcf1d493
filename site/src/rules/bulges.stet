// The parts of a picture that the jammed wheels were responsible for.
import ./chain
import ./machine { Machine }
import ./vector { Vector }

// `whole` is the picture with every wheel free, and `core` is what the unjammed wheels draw by
// themselves. A bulge is a stretch of the first that lies outside the second.
pub data Loss { whole: List<Vector>, core: List<Vector>, bulges: List<List<Vector>> }

pub fn Loss.new(rig: Machine) -> Loss {
  claim chain.is_picture_of(result.whole, rig.fit.target.hub, rig.free_wheels())
  claim chain.is_picture_of(
    result.core,
    rig.fit.target.hub,
    rig.wheels().filter(it => it.turns != 0),
  )

  // The gold is measured from the very line that's painted.
  claim identical(result.core, rig.picture())

  whole = chain.picture(rig.fit.target.hub, rig.free_wheels())
  core = rig.picture()
  Loss { whole, core, bulges: stretches_outside(whole, core) }
}

pub fn Loss.is_all_round(self) -> Bool { @bulges.any(bulge => bulge.size == @whole.size) }

// Both lines end where they began.
fn stretches_outside(line: [Vector], fence: [Vector]) -> List<List<Vector>> {
  is_inside = line.map(point => winding(point, fence) != 0)

  // Starting inside the fence keeps a bulge at the line's start in one piece.
  start = is_inside.find(true) else return [line]
  steps = line.size - 1
  var stretches = List<List<Vector>>(), stretch = List<Vector>()
  for step in 1..=steps {
    index = (start + step) % steps
    if not is_inside[index] {
      stretch.push(line[index])
    } else if not stretch.is_empty() {
      stretches.push(replace(edit stretch, []))
    }
  }

  stretches
}

// How many times the fence goes round the point, found by where it crosses a ray to the right.
fn winding(point: Vector, fence: [Vector]) -> Int {
  var times = 0
  for index in 1..fence.size {
    from = fence[index - 1]
    to = fence[index]
    if (from.y <= point.y) == (to.y <= point.y) { continue }
    crossing = from.x + (to.x - from.x) * (point.y - from.y) / (to.y - from.y)
    if crossing > point.x {
      times += if to.y > from.y { 1 } else { -1 }
    }
  }

  times
}
