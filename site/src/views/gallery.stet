// The doodles to choose from.
import widgets/dialog
import ../rules/doodle { Doodle, wall_size }
import ../rules/presets { Preset }
import ../state/address
import ../state/shelf
import ../state/studio
import ./svg

pub view Gallery() {
  // The section takes the focus when "Forget mine" goes.
  <section tabindex="-1">
    <h2>"Draw one looping line"</h2>
    <p class="muted">"Sketch right on the wall, or borrow one of these."</p>
    <div class="gallery">
      for preset in Preset.all {
        <Thumbnail label={preset.label} shown={preset.doodle()}/>
      }
      for index, own in shelf.own.doodles key index {
        <Thumbnail label="Yours {index + 1}" shown={own}/>
      }
    </div>
    if not shelf.own.doodles.is_empty() {
      <button class="link small forget" on.click={ask_to_forget()}>"Forget mine"</button>
    }
  </section>
}

action ask_to_forget() {
  skip if running

  detail = "They’ll go from this browser’s gallery. The wall stays as it is."
  if await dialog.confirm(
    "Forget your doodles?",
    detail: detail,
    accept: "Forget",
    is_destructive: true,
  ) {
    shelf.forget_all()
  }
}

view Thumbnail(label: Str, shown: Doodle) {
  <button class="plain tile" aria-pressed={shown == studio.drawn} on.click={address.go_to(shown)}>
    <svg viewBox="0 0 {wall_size} {wall_size}" aria-hidden="true">
      <path d={svg.ring(shown.corners)}/>
    </svg>
    {label}
  </button>
}
