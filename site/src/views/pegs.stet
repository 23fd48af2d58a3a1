// The carpenter's pegs, which show where a handle would make dinner fair.
import ../rules/shape { Handle }
import ../state/carpenter
import ./drawing

// None of these is near the butler's green, and neighbors are far apart.
pub table color_of(handle: Handle) -> Literal {
  0 => "#ff6b5e"
  1 => "#62d5ff"
  2 => "#ffe14d"
  3 => "#c9a0ff"
  4 => "#ff9f40"
  5 => "#ffffff"
  6 => "#ff7ad9"
  7 => "#7f9dff"
}

// Colors alone aren't enough for everyone, so a large handle's pegs are square and a small one's
// are round.
pub view Pegs() {
  <g class="pegs" aria-hidden="true">
    for handle in 0..shape.handle_count {
      own = carpenter.shown_pegs.filter(peg => peg.handle == handle)
      rounding = if shape.is_large(handle) { 0.0 } else { 3.2 }
      <g style.color={color_of(handle)}>
        for i, peg in own key i {
          <g class="peg" transform={drawing.move_to(peg.at)}>
            <rect x="-3.2" y="-3.2" width="6.4" height="6.4" rx={rounding}/>
          </g>
        }
      </g>
    }
  </g>
}
