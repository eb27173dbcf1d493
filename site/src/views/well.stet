// The well, and the gearing that carries the donkey's walk to the wall. The donkey pushes a sweep,
// whose shaft turns the well wheel once a lap, and a rope runs from that to the chain's hub.
import ../rules/vector { Vector }
import ../rules/wheel { turned }
import ../state/hand
import ../state/layout
import ../state/lens
import ../state/studio
import ../state/walk
import ./donkey { Donkey, slant, track_radius }
import ./svg

// These are measured from the ground at the middle of the well.
const well_wheel = Vector(0.0, -246.0)
const crown_gear = Vector(0.0, -184.0)
const sweep_root = Vector(0.0, -150.0)

const pulley_radius = 9.0

pub view Well() {
  live foot = layout.current.well
  live scale = layout.current.well_scale
  live is_donkey_behind = donkey.position(walk.tick).y < 0.0

  <g transform="{svg.translate(@foot)} scale({@scale})">
    <ellipse class="track" rx={track_radius} ry={track_radius * slant}/>
    <path class="frame" d="M-208-20V-258M208-20V-258M-220-246H220"/>
    <path class="frame brace" d="M-208-200l46-46M208-200l-46-46"/>
    if @is_donkey_behind { <HarnessedDonkey/> }
    <Stonework/>
    <Gearing/>
    if not @is_donkey_behind { <HarnessedDonkey/> }
  </g>
  if hand.sketch is none and not lens.is_close {
    <Rope from={@foot + well_wheel * @scale} to={studio.pose.axles[0]}/>
  }
}

view HarnessedDonkey() {
  live harness = donkey.harness(walk.tick)
  live bend = Vector(@harness.x * 0.9, @harness.y - 60.0)

  <path class="sweep" d="M{svg.pair(sweep_root)} Q{svg.pair(@bend)} {svg.pair(@harness)}"/>
  <Donkey tick={walk.tick}/>
}

view Stonework() {
  <ellipse class="shadow" cy="4" rx="72" ry="25"/>
  <path class="stone" d="M-60-48V0a60 21 0 0 0 120 0V-48Z"/>
  <path class="mortar" d="M-60-32a60 21 0 0 0 120 0M-60-16a60 21 0 0 0 120 0"/>
  <path
    class="mortar"
    d="M-44-34v16M-14-28v16M18-28v16M46-35v16M-30-14v16M2-11v16M33-14v16M-45-2v16M-14 4v16M19 4v16M47-3v16"
  />
  <ellipse class="coping" cy="-48" rx="63" ry="22"/>
  <ellipse class="depths" cy="-48" rx="47" ry="15"/>
  <ellipse class="water" cy="-43" rx="38" ry="9.5"/>
}

view Gearing() {
  live angle = turned(1, walk.tick)

  <path class="shaft" d="M0-44V{crown_gear.y}"/>
  <g transform="{svg.translate(crown_gear)} scale(1 {slant}) {svg.rotate(@angle)}"><Gear/></g>
  <g class="well-wheel" transform="{svg.translate(well_wheel)} {svg.rotate(@angle)}"><Gear/></g>
}

view Gear() {
  for n in 0..18 {
    <path
      class="peg"
      d={if n % 3 == 0 { "M0 0H57" } else { "M46 0H57" }}
      transform="rotate({n * 20})"
    />
  }
  <circle class="felloe" r="45"/>
}

view Rope(from: Vector, to: Vector) {
  live length = from.distance_to(to)

  <g class="rope" transform="{svg.translate(from)} {svg.rotate((to - from).angle())}">
    <circle class="pulley" r={pulley_radius}/>
    <circle class="pulley" cx={@length} r={pulley_radius}/>
    <path
      class="strands"
      d="M0 {-pulley_radius}H{@length}M{@length} {pulley_radius}H0"
      stroke-dashoffset={-turned(1, walk.tick).to_degrees()}
    />
  </g>
}
