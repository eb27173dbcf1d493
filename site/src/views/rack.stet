// A button for each wheel, since the small ones are hard to catch on the wall.
import widgets/list_keys
import ../state/studio
import ../state/walk
import ./svg
import ./wheels { Cartwheel }
import ./words

// Turning hundreds of icons that are scrolled out of sight would slow every frame.
const turning_icons = 40

pub view Rack() {
  // The rack is one stop for the Tab key, and the arrows move along it.
  var last_focused: Size = 0
  live tab_stop = if @last_focused < studio.wheels.size { @last_focused } else { 0 }

  fn move_focus(event: KeyEvent) {
    // These are the browser's shortcuts, such as Back.
    if event.alt or event.ctrl or event.meta { return }
    move = list_keys.move_for(event.key, :row) else return
    next = list_keys.item_after(move, @tab_stop, studio.wheels.size, :stop, _ => true) else return
    event.prevent_default()
    Window.focus("wheel-{next}")
  }

  <div class="rack">
    <p class="muted">"The wheels, largest first, with their turns in each donkey lap"</p>
    <div class="pegs" role="toolbar" aria-label="Wheels to jam" on.keydown={move_focus(event)}>
      for index, jam in studio.rig.jams key index {
        <Peg
          index={index}
          is_jammed={jam is not none}
          tabindex={if index == @tab_stop { 0 } else { -1 }}
          on.focus={@last_focused = index}
        />
      }
    </div>
  </div>
}

view Peg(index: Size, is_jammed: Bool, ...button) {
  live free = studio.rig.fit.wheels[index]
  live angle = studio.wheels[index].angle(if index < turning_icons { walk.tick } else { 0 })

  // To scale, most of the wheels would be specks.
  live radius = 6.0 + 16.0 * (@free.radius / studio.wheels[0].radius).sqrt()

  <button
    ...
    id="wheel-{index}"
    class="plain tile"
    class.jammed={is_jammed}
    aria-label="Wheel {index + 1}, {words.spin(@free)}"
    aria-pressed={is_jammed}
    on.click={studio.toggle(index)}
    on.pointerenter={studio.point_out(index)}
    on.pointerleave={studio.point_out(none)}
  >
    <svg viewBox="-24 -24 48 48" aria-hidden="true">
      <g transform={svg.rotate(@angle)}>
        <Cartwheel radius={@radius}/>
      </g>
    </svg>
    "{@free.turns.abs()} {if @free.turns > 0 { "↻" } else { "↺" }}"
  </button>
}
