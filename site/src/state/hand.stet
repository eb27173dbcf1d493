// What the pointer is doing on the wall. Nothing else changes until it's lifted, so a gesture
// that's interrupted leaves no trace.
import widgets/toasts
import ../rules/aim
import ../rules/doodle { Doodle, wall_size }
import ../rules/stroke { Stroke }
import ../rules/vector { Vector }
import ./address
import ./lens
import ./studio

// How near to a rim a tap has to be.
const reach = 9.0

// The wheel is chosen as the pointer goes down, since it will have moved on by the time that's
// lifted.
data Press { pointer: Int, line: Stroke, wheel: Size? }

var press: Press? = none
var hover: Vector? = none

pub live hovered_wheel = if @hover is some(point) { wheel_at(point) } else { none }

// The line so far, once it's more than a tap.
pub live sketch: Stroke? = if @press is some(held) and not held.line.is_tap {
  held.line
} else {
  none
}

fn on_wall(event: PointerEvent) -> Vector { Vector(event.x, event.y) * (wall_size / event.width) }

fn wheel_at(point: Vector) -> Size? {
  aimed = lens.point_under(point)
  wheels = lens.drawn_places.map(index => studio.wheels[index])
  axles = lens.drawn_places.map(index => studio.pose.axles[index])
  found = aim.cross_at(aimed, wheels, axles, lens.zoom)
    else aim.wheel_at(aimed, wheels, axles, reach / lens.zoom)
  lens.drawn_places[try found]
}

pub fn put_down(event: PointerEvent) {
  is_second_finger = @press is some(held) and held.pointer != event.id
  if event.button != 0 or is_second_finger { return }
  point = on_wall(event)
  @press = Press { pointer: event.id, line: Stroke(point), wheel: wheel_at(point) }
}

pub fn move(event: PointerEvent) {
  @hover = if event.touch { none } else { on_wall(event) }
  if edit @press is some(held) and held.pointer == event.id { held.line.move_to(on_wall(event)) }
}

pub fn lift(event: PointerEvent) {
  held = @press else return
  if held.pointer != event.id { return }
  @press = none
  if not held.line.is_tap {
    finish(held.line)
  } else if held.wheel is some(index) {
    studio.toggle(index)
  }
}

pub fn cancel() { @press = none }
pub fn leave() { @hover = none }

fn finish(line: Stroke) {
  match Doodle.of(line.points) {
    some(drawn) => address.go_to(drawn)
    none if doodle.is_too_small(line.points) =>
      toasts.show("That’s too small for the wheels. Try drawing it bigger.")
    none => toasts.show("That’s too long for the wheels to follow. Try a shorter line.")
  }
}

// A button that's let go in another window is never reported.
task cancel_on_leaving {
  loop {
    await Window.wait_for(["blur"])
    cancel()
  }
}
