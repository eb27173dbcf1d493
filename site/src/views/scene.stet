// The scene is a stack of drawings, so that the landscape isn't redrawn as the wheels turn.
import ../rules/doodle { wall_size }
import ../state/layout
import ./landscape { Landscape }
import ./wall { Wall }
import ./well { Well }

pub view Scene() {
  live frame = layout.current
  live view_box = "{@frame.left} {@frame.top} {@frame.width} {@frame.height}"

  <div class="scene" style.--wide-width={layout.wide.width} style.--wall-size={wall_size}>
    <svg class="backdrop" viewBox={@view_box} aria-hidden="true"><Landscape/></svg>
    <div
      class="layer"
      style.left="{-100.0 * @frame.left / @frame.width}%"
      style.top="{-100.0 * @frame.top / @frame.height}%"
      style.width="{100.0 * wall_size / @frame.width}%"
    >
      <Wall/>
    </div>
    <svg
      class="layer yard"
      viewBox={@view_box}
      role="img"
      aria-label="A donkey walking round a well"
    >
      <Well/>
    </svg>
  </div>
}
