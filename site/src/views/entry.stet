// The bench's field for a number, and the way that a typed one counts before the next press.
import browser
import ../state/studio

// What's typed counts only at Enter or on leaving, or else a refused 31 would first have set 3.
pub view Entry(label: Str, shown: Text, on.enter: Int?, on.up, on.down) {
  var text = shown

  // An unfinished entry mustn't pass to another wheel, even one with the same value.
  task start_over {
    restart on shown, studio.picked, studio.drawn

    @text = shown
  }

  task count_before_next_press {
    run while @text != shown

    leave_field_at_press()
  }

  fn finish() {
    on.enter(@text.trim().to_int())
    @text = shown
  }

  <input
    class="entry"
    inputmode="numeric"
    autocomplete="off"
    aria-label={label}
    value={edit @text}
    on.change={finish()}
    on.keydown.up.prevent={on.up()}
    on.keydown.down.prevent={on.down()}
  />
}

// Left to itself, the browser lets a slider or a finger act before the field is left. So these
// listeners leave it first, and last as long as the task that adds them. A press reaches them in
// this order, and `capture` puts one ahead of the pressed control's own.
fn leave_field_at_press() {
  // 1. Most presses leave the field as they begin. A press on another field does that by itself.
  document.on_pointerdown(
    press => if pressed(press, "button, .entry") is none { document.active_element?.blur() },
    capture: true,
  )

  // 2. A button mustn't take the focus yet. The entry may scroll the rack or move the gallery, and
  // so take the button from under the press.
  document.on_mousedown(press => if pressed(press, "button") is not none {
    press.prevent_default()
  })

  // 3. It takes the focus once its click is sure, and before it acts.
  document.on_click(click => pressed(click, "button")?.focus(prevent_scroll: true), capture: true)
}

fn pressed(event: Event, selector: Str) -> browser.Element? {
  event.target?.as<browser.Element>()?.closest(selector)
}
