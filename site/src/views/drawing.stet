// Turns the table's geometry into the text that SVG wants.
import ../rules/curve { Curve }
import ../rules/vector { Vector }

// The picture is centered on the origin, and has room for the guests round the largest table.
pub const width = 1160.0
pub const height = 860.0
pub const view_box = "{-width / 2.0} {-height / 2.0} {width} {height}"

pub fn pair(point: Vector) -> Text { "{number(point.x)},{number(point.y)}" }
pub fn pairs(points: [Vector]) -> Text { points.map(pair).join(" ") }
pub fn move_to(point: Vector) -> Text { "translate({pair(point)})" }

// SVG has no rational curves, so each is drawn as three plain ones that match its points and
// tangents.
pub fn closed_path(curves: [Curve]) -> Text {
  pieces =
    curves.flat_map(curve => List.filled_by(3, i => part_of(curve, F64(i) / 3.0, F64(i + 1) / 3.0)))
  "M {pair(curves[0].start)} {pieces.join(" ")} Z"
}

fn part_of(curve: Curve, from: F64, to: F64) -> Text {
  (start, end, arm) = (curve.point(from), curve.point(to), (to - from) / 3.0)
  "C {pairs([start + curve.tangent(from) * arm, end - curve.tangent(to) * arm, end])}"
}

// Adding zero turns a negative zero into a plain one.
fn number(value: F64) -> Text { (value.round_to(1) + 0.0).to_fixed(1) }

// The string runs from gold at its start to rose at its end.
pub fn string_hue(leg: Int, legs: Int) -> Int { (50 - 75 * leg / legs).floor_mod(360) }

pub fn degrees(aim: Int) -> Text { "{aim / 10}.{aim % 10}" }
