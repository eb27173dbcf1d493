// Phrases that several views use.
import ../rules/wheel { Wheel }

pub fn spin(turning: Wheel) -> Text {
  direction = if turning.turns > 0 { "clockwise" } else { "counterclockwise" }
  "{turning.turns.abs().with_noun("turn", "turns")} {direction}"
}
