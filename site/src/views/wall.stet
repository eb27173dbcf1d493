// The whitewashed wall, with the doodle and the machine's picture of it.
import ../rules/doodle { wall_size }
import ../state/studio
import ./svg

pub view Wall() {
  <svg class="wall" viewBox="0 0 {wall_size} {wall_size}" role="img" aria-label="The wall">
    <path class="doodle" d={svg.ring(studio.drawn.corners)}/>
    <path class="picture" d={svg.line(studio.picture)}/>
  </svg>
}
