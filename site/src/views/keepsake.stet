// The string drawing as an SVG file of its own.
import ../rules/setting { Setting }
import ../rules/vector { Vector }
import ./drawing

pub fn svg(laid: Setting, trail: [Vector]) -> Text {
  edge = drawing.closed_path(laid.rim.curves)
  legs = trail.size - 1
  lines = List.filled_by(legs, leg => thread(trail[leg..leg + 2], leg, legs))

  """
    <svg xmlns="http://www.w3.org/2000/svg" viewBox="-500 -380 1000 760">
    <rect x="-500" y="-380" width="1000" height="760" fill="#1f1519"/>
    <path d="{edge}" stroke="#96592f" stroke-width="36"/>
    <path d="{edge}" fill="#10393b"/>
    {lines.join("\n")}
    </svg>
    """
}

fn thread(ends: [Vector], leg: Int, legs: Int) -> Text {
  color = "hsl({drawing.string_hue(leg, legs)}, 95%, 74%)"
  "<polyline points=\"{drawing.pairs(ends)}\" stroke=\"{color}\" stroke-width=\"1.5\"/>"
}
