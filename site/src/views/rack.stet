// A button for each wheel, since the small ones are hard to catch on the wall.
import icons { Icon }
import page
import widgets/list_keys
import ../state/studio
import ../state/tinkering
import ../state/walk
import ./keys
import ./svg
import ./wheels { Cartwheel }
import ./words

// Turning hundreds of icons that are scrolled out of sight would slow every frame.
const turning_icons = 40

live largest_radius =
  studio.wheels.map(it => it.radius).max() else panic("a wheel is always mounted")

pub view Rack() {
  // The rack is one stop for the Tab key, and the arrows move along it.
  var last_focused: Size = 0
  live tab_stop = if @last_focused < studio.wheels.size { @last_focused } else { 0 }

  live order = if studio.rig.changed_on_wall() == 0 {
    "largest first"
  } else {
    "largest first as built"
  }

  fn move_focus(event: KeyEvent) {
    if keys.is_for_browser(event) { return }
    move = list_keys.move_for(event.key, :row) else return
    next = list_keys.item_after(move, @tab_stop, studio.wheels.size, :stop, _ => true) else return
    event.prevent_default()
    Window.focus("wheel-{next}")
  }

  // Only the rack scrolls, since scrolling the page would take the bench from under the pointer.
  task show_pick {
    restart on tinkering.marked

    index = tinkering.marked else return
    await next_draw()
    (some(row), some(first), some(peg)) =
      (page.rect("#pegs"), page.rect("#wheel-0"), page.rect("#wheel-{index}")) else return
    Window.scroll("pegs", (peg.x - first.x - (row.width - peg.width) / 2.0).to_int_clamped(0), 0)
  }

  <div class="rack">
    <div class="caption">
      <p class="muted">"The wheels, {@order}, with their turns in each donkey lap"</p>
      <button class="small" aria-expanded={tinkering.is_open} on.click={tinkering.toggle()}>
        <Icon name={icons.wrench}/>"Tinker"
      </button>
    </div>
    <div
      id="pegs"
      class="pegs"
      role="toolbar"
      aria-label="Wheels to jam"
      on.keydown={move_focus(event)}
    >
      for index, jam in studio.rig.jams key index {
        <Peg
          index={index}
          is_jammed={jam is not none}
          tabindex={if index == @tab_stop { 0 } else { -1 }}
          on.focus={@last_focused = index}
        />
      }
    </div>
  </div>
}

view Peg(index: Size, is_jammed: Bool, ...button) {
  live free = studio.free_wheels[index]
  live is_changed = studio.rig.is_changed(index)
  live angle = studio.wheels[index].angle(if index < turning_icons { walk.tick } else { 0 })

  // To scale, most of the wheels would be specks.
  live radius = 6.0 + 16.0 * (@free.radius / @largest_radius).sqrt()

  <button
    ...
    id="wheel-{index}"
    class="plain tile"
    class.jammed={is_jammed}
    aria-label="Wheel {index + 1}, {words.spin(@free)}{if @is_changed { ", changed" } else { "" }}"
    aria-pressed={is_jammed}
    aria-current={if tinkering.marked == index { "true" }}
    on.click={studio.toggle(index)}
    on.pointerenter={studio.point_out(index)}
    on.pointerleave={studio.point_out(none)}
  >
    <span class="place">"{index + 1}"</span>
    if @is_changed { <span class="changed"><Icon name={icons.wrench}/></span> }
    <svg viewBox="-24 -24 48 48" aria-hidden="true">
      <g transform={svg.rotate(@angle)}>
        <Cartwheel radius={@radius}/>
      </g>
    </svg>
    <span class="turns">"{@free.turns.abs()} {if @free.turns > 0 { "↻" } else { "↺" }}"</span>
  </button>
}
