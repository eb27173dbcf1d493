// What the pointer is doing on the wall. Nothing else changes until it's lifted, so a gesture
// that's interrupted leaves no trace.
import widgets/toasts
import ../rules/doodle { Doodle, wall_size }
import ../rules/stroke { Stroke }
import ../rules/vector { Vector }
import ./studio

data Press { pointer: Int, line: Stroke }

var press: Press? = none

// The line so far, once it's more than a tap.
pub live sketch: Stroke? = if @press is some(held) and not held.line.is_tap {
  held.line
} else {
  none
}

fn on_wall(event: PointerEvent) -> Vector { Vector(event.x, event.y) * (wall_size / event.width) }

pub fn put_down(event: PointerEvent) {
  is_second_finger = @press is some(held) and held.pointer != event.id
  if event.button != 0 or is_second_finger { return }
  @press = Press { pointer: event.id, line: Stroke(on_wall(event)) }
}

pub fn move(event: PointerEvent) {
  if edit @press is some(held) and held.pointer == event.id { held.line.move_to(on_wall(event)) }
}

pub fn lift(event: PointerEvent) {
  held = @press else return
  if held.pointer != event.id { return }
  @press = none
  if not held.line.is_tap { finish(held.line) }
}

pub fn cancel() { @press = none }

fn finish(line: Stroke) {
  match Doodle.of(line.points) {
    some(drawn) => studio.mount(drawn)
    none => toasts.show("That’s too small for the wheels. Try drawing it bigger.")
  }
}

// A button that's let go in another window is never reported.
task cancel_on_leaving {
  loop {
    await Window.wait_for(["blur"])
    cancel()
  }
}
