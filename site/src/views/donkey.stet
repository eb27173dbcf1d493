// The donkey is a little model in three dimensions, so that it turns smoothly as it goes round.
// Each part is a rod with round ends, which from any side looks like a line with round caps.
import ../rules/vector { Vector }
import ../rules/wheel { Tick, turned }
import ./svg

pub const track_radius = 140.0

// We look down on the yard at a slant, so a step toward us shows as this much of a step down.
pub const slant = 0.36

const strides_a_lap = 14

// How far forward, to the side and up a point is, from the ground under the donkey's middle.
type Joint = (F64, F64, F64)
type Coat = fur | pale | dark | blanket | leather
data Rod { from: Joint, to: Joint, width: F64, coat: Coat }

pub fn position(tick: Tick) -> Vector { project((0.0, 0.0, 0.0), tick) }
pub fn harness(tick: Tick) -> Vector { project((2.0, 0.0, 84.0), tick) }

// Where a joint is over the yard, with the well at the origin and y toward us.
fn over_ground(joint: Joint, tick: Tick) -> Vector {
  outward = Vector.polar(1.0, turned(1, tick) + 0.6)
  forward = Vector(-outward.y, outward.x)
  forward * joint.0 + outward * (track_radius + joint.1)
}

fn project(joint: Joint, tick: Tick) -> Vector {
  ground = over_ground(joint, tick)
  Vector(ground.x, ground.y * slant - joint.2)
}

fn nearness(part: Rod, tick: Tick) -> F64 {
  over_ground(part.from, tick).y + over_ground(part.to, tick).y + slant * (part.from.2 + part.to.2)
}

fn rod(from: Joint, to: Joint, width: F64, coat: Coat) -> Rod { Rod { from, to, width, coat } }

fn trunk(stride: F64) -> List<Rod> {
  swish = 7.0 * stride.sin()
  [
    rod((-22.0, 0.0, 58.0), (20.0, 0.0, 58.0), 42.0, :fur),
    rod((-7.0, 0.0, 72.0), (7.0, 0.0, 72.0), 22.0, :blanket),
    rod((2.0, 0.0, 80.0), (2.0, 0.0, 85.0), 10.0, :leather),
    rod((28.0, 0.0, 66.0), (43.0, 0.0, 88.0), 23.0, :fur),
    rod((21.0, 0.0, 79.0), (38.0, 0.0, 103.0), 7.0, :dark),
    rod((-41.0, 0.0, 67.0), (-49.0, swish, 46.0), 4.0, :fur),
    rod((-49.0, swish, 45.0), (-50.0, swish * 1.3, 36.0), 8.0, :dark),
  ]
}

fn head(stride: F64) -> List<Rod> {
  nod = 1.5 * (2.0 * stride).sin()
  var parts: List<Rod> = [
    rod((48.0, 0.0, 93.0 + nod), (58.0, 0.0, 85.0 + nod), 27.0, :fur),
    rod((66.0, 0.0, 79.0 + nod), (69.0, 0.0, 77.0 + nod), 21.0, :pale),
  ]

  for side in [-1.0, 1.0] {
    parts.extend([
      rod(
        (44.0, side * 6.0, 105.0 + nod),
        (37.0 + side * 5.0, side * 13.0, 130.0 - nod),
        9.0,
        :fur,
      ),
      rod(
        (43.0 + side, side * 8.5, 112.0 + nod),
        (38.5 + side * 4.5, side * 12.5, 127.0 - nod),
        3.5,
        :pale,
      ),
      rod((56.0, side * 9.0, 94.0 + nod), (56.0, side * 9.0, 93.0 + nod), 4.5, :dark),
      rod((75.0, side * 4.0, 79.0 + nod), (75.0, side * 4.0, 78.5 + nod), 2.5, :dark),
    ])
  }

  parts
}

fn leg(forward: F64, side: F64, stride: F64) -> List<Rod> {
  swing = 13.0 * stride.sin()
  lift = 6.0 * max(stride.cos(), 0.0)
  knee = (forward + swing * 0.6 + lift, side, 24.0 + lift * 0.5)
  ankle = (forward + swing, side, 7.0 + lift)
  [
    rod((forward, side, 48.0), knee, 12.0, :fur),
    rod(knee, ankle, 8.0, :fur),
    rod(ankle, (ankle.0 + 1.0, side, 2.0 + lift), 9.0, :dark),
  ]
}

// The parts are in order from the furthest to the nearest.
fn pose(tick: Tick) -> List<Rod> {
  stride = turned(strides_a_lap, tick)
  legs = leg(22.0, 10.0, stride)
    + leg(22.0, -10.0, stride + 3.1)
    + leg(-26.0, 10.0, stride + 2.4)
    + leg(-26.0, -10.0, stride + 5.5)
  (legs + trunk(stride) + head(stride)).sorted_by(part => nearness(part, tick))
}

pub view Donkey(tick: Tick) {
  <g class="donkey">
    <ellipse class="footprint" rx="40" ry="12" transform={svg.translate(position(tick))}/>
    for index, part in pose(tick) key index {
      <path
        class="coat-{part.coat.name}"
        d={svg.line([project(part.from, tick), project(part.to, tick)])}
        stroke-width={part.width}
      />
    }
  </g>
}
