// What the jammed wheels were doing for the picture.
import ../state/studio
import ./words

pub view Jams() {
  <section>
    <h2>"Jam a wheel"</h2>
    <p class="report" class.muted={studio.jammed.is_empty()} role="status">{report()}</p>
    if not studio.jammed.is_empty() {
      <button on.click={studio.free_all()}>
        if studio.jammed.size == 1 { "Free the wheel" } else { "Free them all" }
      </button>
    }
  </section>
}

fn report() -> Text {
  match studio.jammed {
    [] => "Tap a wheel, on the wall or in the row below it, to see which bulges it makes. Tap it again to free it."
    [index] =>
      "Wheel {index + 1} is jammed. It made {words.spin(studio.rig.fit.wheels[index])} in each lap."
    else => "{studio.jammed.size} wheels are jammed."
  }
}
