// A machine as it stands at one moment of the lap.
import ./chain
import ./machine { Machine }
import ./vector { Vector }
import ./wheel { Tick }

// Where each mounted wheel's axle is, and where the brush is.
pub data Pose { axles: List<Vector>, brush: Vector }

pub fn Pose.new(rig: Machine, tick: Tick) -> Pose {
  claim identical(result.brush, chain.end_of_chain(rig.fit.target.hub, rig.turning(), tick))
  claim if rig.is_free() {
    identical(result.brush, chain.end_of_chain(rig.hub(), rig.wheels(), tick))
  }

  claim result.axles.size == rig.jams.size
  claim every index, axle in result.axles {
    identical(axle, chain.end_of_chain(rig.hub(), rig.wheels()[..index], tick))
  }

  var axles = chain.axles(rig.hub(), rig.wheels(), tick)
  axles.truncate(rig.count())

  // The stuck arms and the sitting back cancel out. Leaving out both keeps rounding from taking the
  // brush off the picture.
  Pose { axles, brush: chain.brush(rig.fit.target.hub, rig.turning(), tick) }
}

pub fn Pose.moved_by(self, step: Vector) -> Pose {
  Pose { axles: @axles.map(axle => axle + step), brush: @brush + step }
}
