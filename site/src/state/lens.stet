// The close-up, which follows the brush so that the smallest wheels can be seen and tapped.
import ../rules/doodle { wall_size }
import ../rules/vector { Vector }
import ./studio

const middle = Vector(wall_size / 2.0, wall_size / 2.0)

// A smaller wheel would be hidden by its own axle. It's left undrawn, but still moves the brush.
const smallest_drawn = 0.6

pub var is_close = false

// A point of the picture shows at `point * zoom + shift`.
pub live zoom = if @is_close { 5.0 } else { 1.0 }
pub live shift = if @is_close { middle - studio.pose.brush * @zoom } else { Vector {} }

// The places in the chain of the wheels that are drawn. An enlarged one may follow some that
// aren't.
pub live drawn_places: List<Size> = List
  .filled_by(studio.wheels.size, index => Size(index))
  .filter(index => studio.wheels[index].radius * @zoom >= smallest_drawn)

pub fn set_close(wanted: Bool) { @is_close = wanted }
pub fn point_under(shown: Vector) -> Vector { (shown - @shift) / @zoom }
