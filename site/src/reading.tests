// Helpers with which the page tests work the page, and read back what it draws.
import test_tabs { BrowserTab, css, open_tab }
import ./rules/tolerance
import ./rules/vector { Vector }

// The square runs clockwise from (120, 120) to (520, 520), and its wheels can be worked out by
// hand. The one that makes n turns has a radius of 229.27 / n², for n = 1, -3, 5, -7 and so on, and
// all of them start out pointing at the top left corner. At 5% it has three.
pub fn open_square() -> BrowserTab {
  tab = open_tab("/")
  slide_to(tab, 500)
  tab.click("Square")
  tab
}

// The cat is 452 high, and at 0.3% it has the longest chain of any preset.
pub fn open_fine_cat() -> BrowserTab {
  tab = open_tab("/")
  tab.set_frame_rate(4)
  slide_to(tab, 30)
  tab
}

// The square at rest and at 2%, where it has 8 wheels.
pub fn open_resting_square() -> BrowserTab {
  tab = open_tab("/")
  for label in ["Rest", "Square"] { tab.click(label) }
  tab
}

pub fn open_bench() -> BrowserTab {
  tab = open_resting_square()
  tab.click("Tinker")
  tab
}

pub fn enter(tab: BrowserTab, field: Str, text: Str) {
  tab.type(field, text)
  tab.press("enter")
}

pub fn tinker(tab: BrowserTab, nth: Int, field: Str, number: Int) {
  enter(tab, "Wheel", "{nth}")
  enter(tab, field, "{number}")
}

pub fn is_on_diagonal(point: Vector, at: F64) -> Bool {
  point.x.is_near(at, 0.055) and point.y.is_near(at, 0.055)
}

// The numbers of the wheels that the rack shows as jammed.
pub fn jammed(tab: BrowserTab) -> List<Text> { tab.texts(css(".pegs [aria-pressed=true] .place")) }

pub fn slide_to(tab: BrowserTab, limit: tolerance.Stray) {
  tab.type("Tolerance", "{tolerance.stops.find(limit) else panic("the slider has no such stop")}")
}

// The stop that the slider's thumb shows at.
pub fn thumb(tab: BrowserTab) -> tolerance.Stray {
  tolerance.stops[tab.value("Tolerance").to_int() else panic("a slider's value is a number")]
}

pub fn reading(tab: BrowserTab) -> Text { tab.texts(css(".count, .limit b")).join(" at ") }

pub fn attribute(tab: BrowserTab, selector: Str, name: Str) -> Text {
  tab.attribute(css(selector), name) else panic("the attribute is missing")
}

// The numbers in a path or a transform.
pub fn numbers(text: Str) -> List<F64> {
  spaced = text.bytes.map(byte => if byte is '0'..='9' | '.' | '-' { byte } else { ' ' })
  spaced.words().list().map(word => word.to_float() else panic("that isn't a number"))
}

pub fn path(tab: BrowserTab, selector: Str) -> List<Vector> {
  found = numbers(attribute(tab, selector, "d"))
  List.filled_by(found.size / 2, index => Vector(found[2 * index], found[2 * index + 1]))
}

pub fn is_circle(points: [Vector], middle: Vector, radius: F64) -> Bool {
  points.size > 100 and points.all(point => point.distance_to(middle).is_near(radius, 0.1))
}

// Wheels are counted from 1 here, as they are on the page.
pub fn axle(tab: BrowserTab, nth: Int) -> Vector { position(tab, ".wheel:nth-child({nth})") }

pub fn radius(tab: BrowserTab, nth: Int) -> F64 {
  numbers(attribute(tab, ".wheel:nth-child({nth}) .rim", "r"))[0]
}

pub fn degrees(tab: BrowserTab, nth: Int) -> F64 {
  numbers(attribute(tab, ".wheel:nth-child({nth})", "transform"))[2].floor_mod(360.0)
}

pub fn position(tab: BrowserTab, selector: Str) -> Vector {
  found = numbers(attribute(tab, selector, "transform"))
  Vector(found[0], found[1])
}

pub fn rope_end(tab: BrowserTab) -> Vector {
  angle = numbers(attribute(tab, ".rope", "transform"))[2].to_radians()
  length = numbers(attribute(tab, ".pulley[cx]", "cx"))[0]
  position(tab, ".rope") + Vector.polar(length, angle)
}

// Presses at the first corner and drags through the rest, without letting go.
pub fn trace_out(tab: BrowserTab, corners: [(Int, Int)]) {
  for index, (x, y) in corners {
    tab.point_at(css(".wall"), F64(x), F64(y))
    if index == 0 { tab.pointer_down() }
  }
}

pub fn draw(tab: BrowserTab, corners: [(Int, Int)]) {
  trace_out(tab, corners)
  tab.pointer_up()
}

pub fn tap_wall(tab: BrowserTab, point: Vector) {
  tab.point_at(css(".wall"), point.x, point.y)
  tab.pointer_down()
  tab.pointer_up()
}

pub fn doodle_path(tab: BrowserTab) -> Text { attribute(tab, ".doodle", "d") }

// The paths of the thumbnails that follow the six presets.
pub fn own_paths(tab: BrowserTab) -> List<Text> {
  List.filled_by(
    tab.count(css(".gallery button")) - 6,
    index => attribute(tab, ".gallery button:nth-child({index + 7}) path", "d"),
  )
}

pub const triangle = [(100, 100), (500, 150), (250, 450)]
pub const triangle_path = "M100,100 500,150 250,450Z"
pub const square_path = "M120,120 520,120 520,520 120,520Z"
