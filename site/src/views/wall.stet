// The whitewashed wall, with the doodle and the machine's picture of it.
import ../rules/bulges { Loss }
import ../rules/chain
import ../rules/doodle { wall_size }
import ../rules/stroke { Stroke }
import ../rules/wheel { lap }
import ../state/address
import ../state/glide
import ../state/hand
import ../state/lens
import ../state/studio
import ../state/walk
import ./svg
import ./wheels { Chain }

pub view Wall() {
  <svg
    class="wall"
    viewBox="0 0 {wall_size} {wall_size}"
    role="img"
    aria-label="The wall, where you draw and the wheels paint"
    on.pointerdown={hand.put_down(event)}
    on.pointermove={hand.move(event)}
    on.pointerup={hand.lift(event)}
    on.pointerleave={hand.leave()}
    on.pointercancel={hand.cancel()}
  >
    if hand.sketch is some(line) {
      <Sketch line={line}/>
    } else {
      <g class.close={lens.is_close} transform="{svg.translate(lens.shift)} scale({lens.zoom})">
        <Mural/>
      </g>
      if not address.has_shown_own and studio.jammed.is_empty() and not lens.is_close {
        <text class="invitation" x={wall_size / 2.0} y="618">
          "Drag on the wall to draw your own"
        </text>
      }
    }
  </svg>
}

view Mural() {
  if studio.loss is some(loss) { <Bulges loss={loss}/> }
  <path class="doodle" class.faint={studio.loss is not none} d={svg.ring(studio.drawn.corners)}/>
  <Picture/>
  <Chain/>
}

// The whole picture shows faintly, and is painted in as far as the brush has been.
view Picture() {
  live line = svg.line(studio.picture)
  live distances = doodle.distances_along(studio.picture)
  live painted = @distances[walk.tick * chain.picture_steps / lap]
  live dashes = if walk.is_first_lap {
    "{@painted} {@distances[chain.picture_steps]}"
  } else {
    "none"
  }

  <g class="blue-line" transform={svg.translate(glide.lag)}>
    <path class="picture" d={@line}/>
    <path class="paint" d={@line} stroke-dasharray={@dashes}/>
  </g>
}

// The dashes show how the loop will be closed if the line ends here.
view Sketch(line: Stroke) {
  <path class="closing" d={svg.line([line.end(), line.start()])}/>
  <path class="sketch" d={svg.line(line.points)}/>
  <circle class="home" r="12" transform={svg.translate(line.start())}/>
}

view Bulges(loss: Loss) {
  // The picture may run off the wall, but none of it is more than its span from its start.
  live start = loss.whole[0]
  live reach = doodle.span(loss.whole) + 1.0

  <mask id="outside-core">
    <rect
      x={@start.x - @reach}
      y={@start.y - @reach}
      width={2.0 * @reach}
      height={2.0 * @reach}
      fill="white"
    />
    <path d={svg.ring(loss.core)} fill="black"/>
  </mask>
  <path class="bulge-fill" d={svg.ring(loss.whole)} mask="url(#outside-core)"/>
  <path class="earlier" d={svg.line(loss.whole)}/>
  for index, bulge in loss.bulges key index { <path class="bulge" d={svg.line(bulge)}/> }
}
