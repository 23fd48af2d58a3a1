// Turns the table's geometry into the text that SVG wants.
import ../rules/curve { Curve }
import ../rules/vector { Vector }

// The picture is centered on the origin, and has room for the guests round the largest table.
pub const width = 1160.0
pub const height = 860.0
pub const view_box = "{-width / 2.0} {-height / 2.0} {width} {height}"

pub fn pair(point: Vector) -> Text { "{number(point.x)},{number(point.y)}" }
pub fn pairs(points: [Vector]) -> Text { points.map(pair).join(" ") }
pub fn move_to(point: Vector) -> Text { "translate({pair(point)})" }

pub fn closed_path(curves: [Curve]) -> Text {
  pieces = curves.map(curve => "C {pairs([curve.start_control, curve.end_control, curve.end])}")
  "M {pair(curves[0].start)} {pieces.join(" ")} Z"
}

// Adding zero turns a negative zero into a plain one.
fn number(value: F64) -> Text { (value.round_to(1) + 0.0).to_fixed(1) }

// The string runs from gold at its start to rose at its end.
pub fn string_hue(leg: Int, legs: Int) -> Int { (50 - 75 * leg / legs).floor_mod(360) }

pub fn degrees(aim: Int) -> Text { "{aim / 10}.{aim % 10}" }
