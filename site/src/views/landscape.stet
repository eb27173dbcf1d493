// All that stands still: the sky, the hills, the yard and the wall's masonry.
import ../rules/doodle { wall_size }
import ../state/layout
import ./svg

// Each is an x, a y and a scale.
const olives = [(-425, 392, 0.8), (-372, 386, 0.6), (-105, 404, 0.9), (-48, 396, 0.65)]
const cypresses = [(-335, 400, 0.9), (-314, 404, 0.65), (-150, 418, 0.7)]
const clouds = [(-215, 50, 1.0), (-455, 170, 0.7), (-130, 175, 0.55)]

const tufts = [
  (-450, 660, 1.2), (-400, 470, 0.8), (-60, 665, 1.3), (-90, 470, 0.8), (-510, 530, 1.2),
  (30, 500, 1.1),
]

pub view Landscape() {
  <rect class="ground" x="-480" y="-100" width="1160" height="780"/>
  <g transform={svg.translate(layout.current.countryside)}><Countryside/></g>
  <Masonry/>
}

view Countryside() {
  <Sky/>
  <path class="far-hills" d="M-580 320q60 44 100 10q70-62 150-34t150 6 180-14H680V480H-580Z"/>
  <path class="near-hills" d="M-580 376q50 10 100-4q100-30 210 6t270-10H680V480H-580Z"/>
  for index, spot in olives key index {
    <g transform={placed(spot)}>
      <path class="trunk" d="M0 0q-3-12 1-24"/>
      <path class="olive" d="M-18-18a12 12 0 0 1 0-22a18 16 0 0 1 34-2a12 12 0 0 1 2 24Z"/>
    </g>
  }
  for index, spot in cypresses key index {
    <path class="cypress" d="M-5 0Q-18-30 0-78Q18-30 5 0Z" transform={placed(spot)}/>
  }
  <path class="ground" d="M-580 448l100-10q220-22 480 2H680V680H-580Z"/>
  for index, spot in tufts key index {
    <path class="tuft" d="M-2 0q-1-7-7-10M0 0v-14M2 0q1-7 7-11" transform={placed(spot)}/>
  }
}

fn placed(spot: (Int, Int, F64)) -> Text { "translate({spot.0} {spot.1}) scale({spot.2})" }

view Sky() {
  <linearGradient id="sky" x2="0" y2="1">
    <stop class="zenith" offset="0"/>
    <stop class="horizon" offset="0.8"/>
  </linearGradient>
  <rect x="-580" y="-70" width="1260" height="520" fill="url(#sky)"/>
  for n in 1..40 {
    <circle class="star" cx={n * n * 53 % 457 - 470} cy={n * 89 % 317 - 50} r={1 + n % 4 / 3}/>
  }
  <circle class="sun" cx="-360" cy="50" r="38"/>
  for index, spot in clouds key index {
    <path
      class="cloud"
      d="M0 0a16 16 0 0 1 12-27a28 28 0 0 1 52-10a20 20 0 0 1 32 12a13 13 0 0 1 6 25Z"
      transform={placed(spot)}
    />
  }
}

view Masonry() {
  <rect class="shade" x="-16" y={wall_size} width={wall_size + 32.0} height="18" rx="9"/>
  <rect class="plaster" x="-6" y="-10" width={wall_size + 12.0} height={wall_size + 18.0}/>
  <rect class="shade" x="-6" y="-10" width={wall_size + 12.0} height="16"/>
  <rect class="footing" x="-8" y={wall_size} width={wall_size + 16.0} height="11" rx="2"/>
  <path
    class="bricks"
    d="M4 626h30m5 0h30m5 0h22M4 611h13m5 0h30M4 596h26M602 40h32m-50 15h30m5 0h15"
  />
  for n in 0..24 {
    <path
      class="roof"
      class.faded={n % 3 == 1}
      d="M{n * 28 - 16} -10l2-24q12-7 24 0l2 24q-14 12-28 0Z"
    />
  }
}
