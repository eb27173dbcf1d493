// What the jammed wheels were doing for the picture.
import ../rules/bulges { Loss }
import ../state/studio
import ./words

pub view Jams() {
  <section>
    <h2>"Jam a wheel"</h2>
    <p class="report" class.muted={studio.jammed.is_empty()} role="status">{report()}</p>
    if not studio.jammed.is_empty() {
      <p class="muted">"The dots trace the earlier picture. The blue line is what’s left."</p>
      <button on.click={studio.free_all()}>
        if studio.jammed.size == 1 { "Free the wheel" } else { "Free them all" }
      </button>
    }
  </section>
}

fn report() -> Text {
  loss = studio.loss
    else return "Tap a wheel, on the wall or in the row of wheels, to see which bulges it makes. "
      + "Tap it again to free it."

  [index] = studio.jammed
    else return "{studio.jammed.size} wheels are jammed. Together, they {effect(loss)}."

  spin = words.spin(studio.free_wheels[index])
  "Wheel {index + 1} is jammed. With {spin} in each lap, it {effect(loss)}."
}

fn effect(loss: Loss) -> Text {
  if loss.is_all_round() { return "pushed out the whole outline in gold" }
  match loss.bulges.size {
    0 => "made no bulge, and only pulled the line in to the dots"
    1 => "pushed out the bulge in gold"
    else => "pushed out the {loss.bulges.size} bulges in gold"
  }
}
