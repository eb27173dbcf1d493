// The chain of wheels, as it stands at this moment.
import math { pi }
import ../rules/aim
import ../rules/vector { Vector }
import ../state/hand
import ../state/lens
import ../state/studio
import ../state/tinkering
import ../state/walk
import ./svg

pub view Chain() {
  live lit = if hand.hovered_wheel is none { studio.pointed_out } else { hand.hovered_wheel }

  <g class="chain">
    for index in lens.drawn_places {
      <g
        class="wheel"
        class.jammed={studio.rig.is_jammed(index)}
        class.lit={@lit == index}
        transform={placement(index)}
      >
        <Cartwheel radius={studio.wheels[index].radius} zoom={lens.zoom}/>
        if studio.rig.is_jammed(index) { <Wedge radius={studio.wheels[index].radius}/> }
      </g>
    }
  </g>
  if tinkering.marked is some(index) { <Halo index={index}/> }
  <circle
    class="brush"
    r={if lens.is_close { 1.5 } else { 5.5 }}
    transform={svg.translate(studio.pose.brush)}
  />
}

fn placement(index: Size) -> Text {
  "{svg.translate(studio.pose.axles[index])} {svg.rotate(studio.wheels[index].angle(walk.tick))}"
}

// It stands clear of the rim, and so shows where a wheel is even if that's too small to be drawn.
view Halo(index: Size) {
  <circle
    class="halo"
    r={studio.wheels[index].radius + 10.0 / lens.zoom}
    transform={svg.translate(studio.pose.axles[index])}
  />
}

// A wheel round the origin, whose arm points along the x axis.
pub view Cartwheel(radius: F64, zoom: F64 = 1.0) {
  live timber = min(radius * 0.16, 1.2 + radius * 0.025) / zoom.sqrt()

  <circle class="rim" r={radius} stroke-width={@timber}/>
  <path class="spokes" d={spokes(radius)} stroke-width={@timber * 0.5}/>
  <path class="arm" d="M0,0 H{radius}" stroke-width={@timber * 0.9}/>
  <circle class="axle" r={@timber * 1.4}/>
}

// Two crossed sticks through the spokes.
view Wedge(radius: F64) {
  <path
    class="wedge"
    d="M-1-1L1 1M-1 1L1-1"
    stroke-width="0.45"
    transform="scale({aim.cross_size(radius, lens.zoom)})"
  />
}

fn spokes(radius: F64) -> Text {
  count = if radius > 90.0 { 12 } else if radius > 25.0 { 8 } else { 6 }
  ends = List.filled_by(count, index => Vector.polar(radius, 2.0 * pi * F64(index) / F64(count)))
  ends.map(end => svg.line([Vector {}, end])).join("")
}
