// Helpers that read back what the page shows. Wheels are counted from 1, as they are on the page.
import test_tabs { BrowserTab, css }
import ../rules/tolerance
import ../rules/vector { Vector }

// All of the resting square's arms point at the top left corner, so it only moves down the
// diagonal.
pub fn is_on_diagonal(point: Vector, at: F64) -> Bool {
  point.x.is_near(at, 0.055) and point.y.is_near(at, 0.055)
}

// The selector of a wheel's button in the rack, whose id counts from 0.
pub fn peg(nth: Int) -> Text { "#wheel-{nth - 1}" }

// The numbers of the wheels that the rack shows as jammed.
pub fn jammed(tab: BrowserTab) -> List<Text> { tab.texts(css(".pegs [aria-pressed=true] .place")) }

pub fn jammed_turns(tab: BrowserTab) -> List<Text> {
  tab.texts(css(".pegs [aria-pressed=true] .turns"))
}

// The stop that the slider's thumb shows at.
pub fn thumb(tab: BrowserTab) -> tolerance.Stray {
  tolerance.stops[tab.value("Tolerance").to_int() else panic("a slider's value is a number")]
}

pub fn count_and_tolerance(tab: BrowserTab) -> Text {
  tab.texts(css(".count, .limit b")).join(" at ")
}

pub fn attribute(tab: BrowserTab, selector: Str, name: Str) -> Text {
  tab.attribute(css(selector), name) else panic("the attribute is missing")
}

// The numbers in a path or a transform.
pub fn numbers(text: Str) -> List<F64> {
  spaced = text.bytes.map(byte => if byte is '0'..='9' | '.' | '-' { byte } else { ' ' })
  spaced.words().list().map(word => word.to_float() else panic("that isn't a number"))
}

pub fn path(tab: BrowserTab, selector: Str) -> List<Vector> {
  found = numbers(attribute(tab, selector, "d"))
  List.filled_by(found.size / 2, index => Vector(found[2 * index], found[2 * index + 1]))
}

pub fn is_circle(points: [Vector], middle: Vector, radius: F64) -> Bool {
  points.size > 100 and points.all(point => point.distance_to(middle).is_near(radius, 0.1))
}

pub fn axle(tab: BrowserTab, nth: Int) -> Vector { position(tab, ".wheel:nth-child({nth})") }

pub fn radius(tab: BrowserTab, nth: Int) -> F64 {
  numbers(attribute(tab, ".wheel:nth-child({nth}) .rim", "r"))[0]
}

pub fn degrees(tab: BrowserTab, nth: Int) -> F64 {
  numbers(attribute(tab, ".wheel:nth-child({nth})", "transform"))[2].floor_mod(360.0)
}

pub fn position(tab: BrowserTab, selector: Str) -> Vector {
  found = numbers(attribute(tab, selector, "transform"))
  Vector(found[0], found[1])
}

// The bench, the rack and the wall all show the same pick.
pub fn expect_pick(tab: BrowserTab, nth: Int) {
  expect tab.value("Wheel") == "{nth}"
    and tab.texts(css(".pegs [aria-current] .place")) == ["{nth}"]
  expect position(tab, ".halo") == axle(tab, nth)
}

pub fn rope_end(tab: BrowserTab) -> Vector {
  angle = numbers(attribute(tab, ".rope", "transform"))[2].to_radians()
  length = numbers(attribute(tab, ".pulley[cx]", "cx"))[0]
  position(tab, ".rope") + Vector.polar(length, angle)
}

pub fn doodle_path(tab: BrowserTab) -> Text { attribute(tab, ".doodle", "d") }

// The label of the gallery's chosen doodle. If it marks several, they're all here.
pub fn chosen_doodle(tab: BrowserTab) -> Text {
  tab.texts(css(".gallery [aria-pressed=true]")).join(" and ")
}

// The paths of the thumbnails that follow the six presets.
pub fn own_paths(tab: BrowserTab) -> List<Text> {
  List.filled_by(
    tab.count(css(".gallery button")) - 6,
    index => attribute(tab, ".gallery button:nth-child({index + 7}) path", "d"),
  )
}

pub const triangle_path = "M100,100 500,150 250,450Z"
pub const square_path = "M120,120 520,120 520,520 120,520Z"
pub const square_middle = Vector(320.0, 320.0)
