// The keys that several controls treat alike.

// These are the browser's shortcuts, such as Back.
pub fn is_for_browser(event: KeyEvent) -> Bool { event.alt or event.ctrl or event.meta }

// A slider's value may be between its stops, or past its ends. Its own keys would set off from the
// thumb's stop, and so could skip that. This takes them over, and returns the value that the key
// leads to, if any. Without `ends`, Home and End are left to the slider.
pub fn step_slider<T: Copy>(event: KeyEvent, left: T?, right: T?, ends: (T, T)? = none) -> T? {
  if is_for_browser(event) { return none }
  next: T? = match event.key {
    "ArrowDown" | "ArrowLeft" => left
    "ArrowUp" | "ArrowRight" => right
    "Home" => (try ends).0
    "End" => (try ends).1
    else => return none
  }

  event.prevent_default()
  next
}
