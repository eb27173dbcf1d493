// The text of SVG's paths and transforms.
import ../rules/vector { Vector }

pub fn pair(point: Vector) -> Text { "{short(point.x)},{short(point.y)}" }

// SVG paints nothing for a lone point, so that gets a stroke to itself, which shows as a dot.
pub fn line(points: [Vector]) -> Text {
  if points is [lone] { return "M{pair(lone)} {pair(lone)}" }
  "M{points.map(pair).join(" ")}"
}

pub fn ring(points: [Vector]) -> Text { "{line(points)}Z" }
pub fn translate(point: Vector) -> Text { "translate({pair(point)})" }
pub fn rotate(radians: F64) -> Text { "rotate({short(radians.to_degrees())})" }

fn short(number: F64) -> F64 { (number * 100.0).round() / 100.0 }

expect ring([Vector(1.0, 2.5), Vector(3.14159, 4.0)]) == "M1,2.5 3.14,4Z"
