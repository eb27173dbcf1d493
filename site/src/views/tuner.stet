// The controls for the tolerance, and what it comes to in wheels.
import ../rules/tolerance { percent, stops }
import ../state/studio
import ./chart { Chart }

pub view Tuner() {
  live limit = studio.rig.tolerance
  live count = studio.rig.count()
  live stop: Int = tolerance.nearest_stop(@limit)

  // The slider's own keys would set off from the nearest stop, and so could skip it.
  fn step_by_key(event: KeyEvent) {
    if event.alt or event.ctrl or event.meta { return }
    match event.key {
      "ArrowUp" | "ArrowRight" => move_to(tolerance.tighter_stop(@limit))
      "ArrowDown" | "ArrowLeft" => move_to(tolerance.looser_stop(@limit))
      "Home" => move_to(tolerance.loosest)
      "End" => move_to(tolerance.tightest)
      else => return
    }

    event.prevent_default()
  }

  <section class="tuner">
    <h2>"Choose how close is close enough"</h2>
    <div class="reading">
      <Stepper label="Fewer" next={studio.rig.tolerance_for_fewer()}/>
      <output class="count">{@count.with_noun("wheel", "wheels")}</output>
      <Stepper label="More" next={studio.rig.tolerance_for_more()}/>
      <span class="limit">"Tolerance " <b>{percent(@limit)}</b></span>
    </div>
    <div class="slider">
      "Rough"
      <input
        type="range"
        aria-label="Tolerance"
        aria-valuetext={percent(@limit)}
        min="0"
        max={stops.size - 1}
        value={@stop}
        on.input={studio.set_tolerance(stops[value])}
        on.keydown={step_by_key(event)}
      />
      "Fine"
    </div>
    <Chart/>
    <p class="verdict muted">{verdict(studio.rig.fit.strays, @count, @limit)}</p>
  </section>
}

// It keeps the focus as it turns off, which a disabled button wouldn't.
view Stepper(label: Str, next: tolerance.Stray?) {
  <button class="small" aria-disabled={next is none} on.click={move_to(next)}>{label}</button>
}

fn move_to(next: tolerance.Stray?) {
  if next is some(limit) { studio.set_tolerance(limit) }
}

fn verdict(strays: [tolerance.Stray], count: Size, limit: tolerance.Stray) -> Text {
  subject = if studio.jammed.is_empty() { "The brush" } else { "Unjammed, the brush" }
  built = percent(strays[count])
  (achieved, as_built): (Text, Str) = match studio.tinkered_stray {
    none => ("{subject} strays by {built} of the doodle’s size.", "")
    some(tinkered) =>
      ("{subject} strays by {built} as built, and {percent(tinkered)} as tinkered.", " as built")
  }

  if strays[count] > limit {
    return "{achieved} That misses the tolerance{as_built}, but there are no more wheels to add."
  }

  if count <= 1 { return achieved }
  "{achieved} With one wheel fewer, it would stray by {percent(strays[count - 1])}{as_built}."
}
