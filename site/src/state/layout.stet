// How the scene is arranged for the window. Its coordinates are the wall's, so the wall stays put,
// and the well and the countryside move.
import ../rules/vector { Vector }

pub data Layout {
  left: F64,
  top: F64,
  width: F64,
  height: F64,
  well: Vector,
  well_scale: F64,
  countryside: Vector,
}

pub const wide = Layout {
  left: -470.0,
  top: -60.0,
  width: 1136.0,
  height: 736.0,
  well: Vector(-238.0, 580.0),
  well_scale: 1.0,
  countryside: Vector {},
}

// On an upright phone the well is beyond the wall, which leaves the wall next to its controls.
const tall = Layout {
  left: -4.0,
  top: -384.0,
  width: 648.0,
  height: 1046.0,
  well: Vector(320.0, -108.0),
  well_scale: 0.85,
  countryside: Vector(560.0, -615.0),
}

pub var current = for_window()

// A phone on its side needs the yard beside the wall, where a swipe scrolls and doesn't draw.
fn for_window() -> Layout {
  is_on_its_side = Window.matches_media("(orientation: landscape) and (min-width: 568px)")
  if Window.matches_media("(max-width: 40rem)") and not is_on_its_side { tall } else { wide }
}

task follow_window {
  loop {
    await Window.wait_for(["resize"])
    @current = for_window()
  }
}
