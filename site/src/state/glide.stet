// A change in the jams moves the machine's place, and it glides there.
import ../rules/vector { Vector }

const duration = 350ms

// How far the machine shows from its place.
pub var lag = Vector {}

// The machine sets off from where it shows, even if that's partway through another glide.
pub fn follow_hub(from: Vector, to: Vector) {
  if from == to { return }
  if Window.matches_media("(prefers-reduced-motion: reduce)") {
    settle()
  } else {
    close_gap(@lag + from - to)
  }
}

pub fn settle() {
  close_gap.stop()
  @lag = Vector {}
}

// It goes by the clock, so that slow frames don't make it last longer.
action close_gap(gap: Vector) {
  restart if running

  arrival = Clock.monotonic() + duration
  var share_left = 1.0
  while share_left > 0.0 {
    // This curve starts and ends gently.
    @lag = gap * (share_left * share_left * (3.0 - 2.0 * share_left))
    _ = await Window.next_frame()
    share_left = (arrival - Clock.monotonic()).float_seconds() / duration.float_seconds()
  }

  @lag = Vector {}
}
