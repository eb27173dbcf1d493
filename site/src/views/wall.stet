// The whitewashed wall, with the doodle and the machine's picture of it.
import ../rules/chain
import ../rules/doodle { wall_size }
import ../rules/wheel { lap }
import ../state/studio
import ../state/walk
import ./svg
import ./wheels { Chain }

pub view Wall() {
  <svg class="wall" viewBox="0 0 {wall_size} {wall_size}" role="img" aria-label="The wall">
    <path class="doodle" d={svg.ring(studio.drawn.corners)}/>
    <Picture/>
    <Chain/>
  </svg>
}

// The whole picture shows faintly, and is painted in as far as the brush has been.
view Picture() {
  live line = svg.line(studio.picture)
  live distances = doodle.distances_along(studio.picture)
  live painted = @distances[walk.tick * chain.picture_steps / lap]
  live dashes = if walk.is_first_lap {
    "{@painted} {@distances[chain.picture_steps]}"
  } else {
    "none"
  }

  <path class="picture" d={@line}/>
  <path class="paint" d={@line} stroke-dasharray={@dashes}/>
}
