// The things on the table that can be taken hold of.
import ../rules/grip { Grip }
import ../rules/shape
import ../rules/vector { Vector }
import ../state/carpenter
import ../state/hand
import ../state/host
import ../state/playback
import ./advice { Dial }
import ./drawing
import ./pegs

const handle_names: List<Text> = [
  "Top", "Upper right", "Right", "Lower right", "Bottom", "Lower left", "Left", "Upper left",
]

pub view Handles() {
  for handle in 0..shape.handle_count {
    radius = if shape.is_large(handle) { 15.0 } else { 10.0 }
    <Piece
      grip={:handle(handle)}
      at={host.laid.knots[handle].at}
      label="{handle_names[handle]} handle"
    >
      <g
        class.pegged={carpenter.shown_pegs.any(peg => peg.handle == handle)}
        style.color={pegs.color_of(handle)}
      >
        <circle class="brass" r={radius}/>
        <circle class="gleam" r={radius * 0.45}/>
      </g>
    </Piece>
  }
}

pub view Saltcellar() {
  if playback.stage == :aiming {
    <Dial/>
    <Arrow/>
  }

  // The salt is always picked up from where it started, so its ring stays there once it has gone.
  if host.may_move_salt {
    <Piece grip={:salt} at={host.laid.salt} label="Saltcellar">
      <circle class="start" r="11"/>
    </Piece>
  }
  <g class="salt" transform={drawing.move_to(playback.salt)}>
    <circle class="glass" r="15"/>
    <circle class="cap" r="10"/>
    <path class="holes" d="M 0 0 h 0 M 5 0 h 0 M -5 0 h 0 M 0 5 h 0 M 0 -5 h 0"/>
  </g>
}

view Arrow() {
  <g transform={drawing.move_to(host.laid.salt)}>
    <path
      class="arrow"
      d="M 0 -22 V -84 M -10 -71 L 0 -86 L 10 -71"
      transform="rotate({drawing.degrees(host.plan.aim)})"
    />
  </g>
}

// The room hears the pointer for every piece. A piece itself only needs the arrow keys.
view Piece(grip: Grip, at: Vector, label: Str, children: view()) {
  <g
    class="piece"
    class.held={hand.dragged == grip}
    transform={drawing.move_to(at)}
    tabindex="0"
    role="application"
    aria-label={label}
    aria-description="Move it with the arrow keys."
    on.keydown={nudge(grip, event)}
  >
    <circle class="halo" r="26"/>
    children()
  </g>
}

fn nudge(grip: Grip, event: KeyEvent) {
  if event.ctrl or event.meta or event.alt { return }
  direction = match event.key {
    "ArrowLeft" => Vector { x: -1.0 }
    "ArrowRight" => Vector { x: 1.0 }
    "ArrowUp" => Vector { y: -1.0 }
    "ArrowDown" => Vector { y: 1.0 }
    else => return
  }

  event.prevent_default()
  event.stop_propagation()
  hand.hold_key(event)
  hand.nudge(grip, direction * (if event.shift { 1.0 } else { 10.0 }))
}
