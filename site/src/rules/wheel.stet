// One wheel, and the clock that all of them turn by.
import math { pi }
import ./vector { Vector }

// Time is counted in whole ticks of the donkey's walk, so no rounding builds up from lap to lap.
pub const lap = 1_048_576

pub type Tick = Int where 0 <= it <= lap
pub type Turns = Int where -lap <= it <= lap
pub type Radius = F64 where it >= 0.0

// A wheel makes `turns` turns in each lap, clockwise if that's positive. Its arm runs from its axle
// to the point of its rim that carries the next wheel, and starts the lap at the angle `phase`.
pub data Wheel { turns: Turns, radius: Radius, phase: F64 }

// How far round something is at `tick`, in radians, if it makes this many turns in a lap.
pub fn turned(turns: Turns, tick: Tick) -> F64 {
  F64((turns * tick).floor_mod(lap)) * (2.0 * pi / F64(lap))
}

pub fn Wheel.angle(self, tick: Tick) -> F64 { @phase + turned(@turns, tick) }
pub fn Wheel.arm(self, tick: Tick) -> Vector { Vector.polar(@radius, @angle(tick)) }

// A stuck wheel is what a jam makes of a free one, and no other wheel makes no turns. Claims spell
// that out, so that a slip here can't change them too.
pub fn Wheel.is_stuck(self) -> Bool { @turns == 0 }

// Whether this wheel stands, all through the lap, just as `free` stood at `tick`.
pub spec fn Wheel.is_stuck_as(self, free: Wheel, tick: Tick) -> Bool {
  @turns == 0
    and identical(@radius, free.radius)
    and every later: Tick { identical(@angle(later), free.angle(tick)) }
}

// A jammed wheel still makes a whole number of turns in a lap, which is none.
pub fn Wheel.stuck_at(self, tick: Tick) -> Wheel {
  claim result.is_stuck_as(self, tick)

  Wheel { turns: 0, radius: @radius, phase: @angle(tick) }
}
