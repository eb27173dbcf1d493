// The controls for the tolerance, and what it comes to in wheels.
import ../rules/stepping
import ../rules/tolerance { percent, stops }
import ../state/studio
import ./chart { Chart }
import ./keys

pub view Tuner() {
  live limit = studio.rig.tolerance
  live count = studio.rig.count()
  live thumb: Int = tolerance.nearest_stop(@limit)

  fn step_by_key(event: KeyEvent) {
    (looser, tighter) = (tolerance.looser_stop(@limit), tolerance.tighter_stop(@limit))
    move_to(keys.step_slider(event, looser, tighter, ends: (tolerance.loosest, tolerance.tightest)))
  }

  <section class="tuner">
    <h2>"Choose how close is close enough"</h2>
    <div class="reading">
      <Stepper label="Fewer" next={stepping.tolerance_for_fewer(studio.rig)}/>
      <output class="count">{@count.with_noun("wheel", "wheels")}</output>
      <Stepper label="More" next={stepping.tolerance_for_more(studio.rig)}/>
      <span class="limit">"Tolerance " <b>{percent(@limit)}</b></span>
    </div>
    <div class="slider">
      "Rough"
      <input
        type="range"
        aria-label="Tolerance"
        aria-valuetext={percent(@limit)}
        min="0"
        max={stops.size - 1}
        value={@thumb}
        on.input={studio.set_tolerance(stops[value])}
        on.keydown={step_by_key(event)}
      />
      "Fine"
    </div>
    <Chart/>
    <p class="verdict muted">{verdict(studio.rig.fit.strays, @count, @limit)}</p>
  </section>
}

// It keeps the focus as it turns off, which a disabled button wouldn't.
view Stepper(label: Str, next: tolerance.Stray?) {
  <button class="small" aria-disabled={next is none} on.click={move_to(next)}>{label}</button>
}

fn move_to(next: tolerance.Stray?) {
  if next is some(limit) { studio.set_tolerance(limit) }
}

fn verdict(strays: [tolerance.Stray], count: Size, limit: tolerance.Stray) -> Text {
  subject = if studio.jammed.is_empty() { "The brush" } else { "Unjammed, the brush" }
  built = percent(strays[count])
  (achieved, as_built): (Text, Str) = match studio.tinkered_stray {
    none => ("{subject} strays by {built} of the doodle’s size.", "")
    some(tinkered) =>
      ("{subject} strays by {built} as built, and {percent(tinkered)} as tinkered.", " as built")
  }

  if strays[count] > limit {
    return "{achieved} That misses the tolerance{as_built}, but there are no more wheels to add."
  }

  if count <= 1 { return achieved }
  "{achieved} With one wheel fewer, it would stray by {percent(strays[count - 1])}{as_built}."
}
