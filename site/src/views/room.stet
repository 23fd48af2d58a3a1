// The dining room, seen from above.
import ../rules/guests { Guest }
import ../rules/rim
import ../state/host
import ./drawing
import ./guest { Diner }

pub view Room() {
  <svg class="room" viewBox={drawing.view_box} role="group" aria-label="The table">
    <Table/>
    <polyline class="chalk" points={drawing.pairs(host.outcome.shot.trail(F64.infinity()))}/>
    for seat, place in host.laid.seats key seat {
      <Diner seat={seat} place={place} watching={host.laid.salt} mood={:waiting} visits={0}/>
    }
    <Saltcellar/>
  </svg>
}

// The cloth covers the inner half of each stroke, so the wood's inner edge is exactly the rim's
// curve.
view Table() {
  live edge = drawing.closed_path(host.laid.rim.curves)

  <defs>
    <radialGradient id="lamplight" gradientUnits="userSpaceOnUse" cx="0" cy="-40" r="480">
      <stop offset="0" stop-color="#17504e"/>
      <stop offset="1" stop-color="#0b2c30"/>
    </radialGradient>
    <clipPath id="tabletop"><path d={@edge}/></clipPath>
  </defs>
  <path class="shadow" d={@edge} stroke-width={2.0 * rim.thickness + 10.0}/>
  <path class="wood dark-edge" d={@edge} stroke-width={2.0 * rim.thickness}/>
  <path class="wood" d={@edge} stroke-width={2.0 * rim.thickness - 7.0}/>
  <path class="wood shine" d={@edge} stroke-width="9"/>
  <path class="cloth" d={@edge} fill="url(#lamplight)"/>
  <g clip-path="url(#tabletop)">
    <path class="rim-shade" d={@edge}/>
    for seat, place in host.laid.seats key seat {
      <g style.color={Guest.at(seat).color}>
        <circle class="reach" cx={place.at.x} cy={place.at.y} r={host.plan.reach}/>
      </g>
    }
  </g>
}

view Saltcellar() {
  <g class="salt" transform={drawing.move_to(host.laid.salt)}>
    <circle class="glass" r="14"/>
    <circle class="cap" r="9"/>
    <path class="holes" d="M 0 0 h 0 M 4.5 0 h 0 M -4.5 0 h 0 M 0 4.5 h 0 M 0 -4.5 h 0"/>
  </g>
}
