// The donkey's walk, which is the clock that the wheels turn by.
import ../rules/wheel { Tick, lap }
import ./lens

pub table Pace | label: Str | laps_a_minute: F64 {
  rest         | "Rest"     | 0.0
  amble        | "Amble"    | 5.0
  trot         | "Trot"     | 15.0
}

pub var pace = if Window.matches_media("(prefers-reduced-motion: reduce)") {
  Pace.rest
} else {
  Pace.amble
}

pub var tick: Tick = 0

// On a doodle's first lap, the wall only has paint where the brush has been.
pub var is_first_lap = false

pub fn set_pace(next: Pace) { @pace = next }

// A resting donkey would never finish the first lap, so then the whole picture shows at once.
pub fn start_over() {
  @tick = 0
  @is_first_lap = @pace != :rest
}

// Someone who changes the machine wants to see all of what that did.
pub fn end_first_lap() { @is_first_lap = false }

task keep_walking {
  run while @pace != :rest

  var last_frame = await Window.next_frame()
  loop {
    now = await Window.next_frame()

    // A hidden tab gets no frames, so a long gap counts as a short one.
    minutes = min(now - last_frame, 250.0) / 60_000.0
    last_frame = now

    // A close-up is in slow motion, so that the brush is as easy to follow as before.
    advance(minutes * @pace.laps_a_minute / lens.zoom)
  }
}

fn advance(laps: F64) {
  reached = @tick + (laps * F64(lap)).round().to_int_clamped(0, lap)
  if reached >= lap { @is_first_lap = false }
  @tick = reached % lap
}
