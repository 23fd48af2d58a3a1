// The dining room, seen from above.
import ../rules/fairness
import ../rules/guests { Guest }
import ../rules/rim
import ../rules/vector { Vector }
import ../state/carpenter
import ../state/hand
import ../state/host
import ../state/playback
import ./drawing
import ./guest { Diner, Mood }
import ./labels
import ./pegs { Pegs }
import ./pieces { Handles, Saltcellar }

pub view Room() {
  var window_width = Window.size().0

  live least_name_size = labels.least_name_size(@window_width)
  live counts_at = labels.counts_at(host.laid)
  live names_at = labels.names_at(host.laid, @counts_at, @least_name_size)

  task follow_window {
    loop {
      await Window.wait_for(["resize"])
      @window_width = Window.size().0
    }
  }

  <svg
    class="room"
    class.may-aim={host.may_aim}
    style.--least-name-size="{@least_name_size}px"
    viewBox={drawing.view_box}
    role="group"
    aria-label="The table"
    on.pointerdown={press(event)}
    on.pointermove={hand.drag_to(event.id, point_of(event))}
  >
    <Table/>
    // The pegs are always under the line. They're only over the guests while every count is 0.
    if playback.stage != :aiming {
      <Pegs/>
      <String/>
    }
    for seat, place in host.laid.seats key seat {
      <Diner
        seat={seat}
        place={place}
        name_at={@names_at[seat]}
        count_at={@counts_at[seat]}
        watching={playback.salt}
        mood={mood_of(seat)}
        visits={playback.counts.get(seat) else 0}
      />
    }
    if playback.stage == :aiming {
      <Pegs/>
      <polyline
        class="chalk"
        class.bold={not carpenter.pegs.is_empty()}
        points={drawing.pairs(host.own_outcome.shot.trail(F64.infinity()))}
      />
    }
    if host.may_bend { <Handles/> }
    <Saltcellar/>
    if host.refused is some(refused) { <RefusedRim refused={refused}/> }
  </svg>
}

fn press(event: PointerEvent) {
  if event.button != 0 { return }

  // A fingertip is the same size on the glass however small the picture is.
  slack = if event.touch { max(26.0, 22.0 * drawing.width / event.width) } else { 26.0 }
  hand.begin_drag(event.id, point_of(event), slack)
}

fn point_of(event: PointerEvent) -> Vector {
  from_corner = Vector { x: event.x, y: event.y } * (drawing.width / event.width)
  from_corner - Vector { x: drawing.width, y: drawing.height } / 2.0
}

fn mood_of(seat: Int) -> Mood {
  if playback.stage != :finished { return :waiting }
  if playback.shown_outcome.verdict == :fair { return :delighted }
  if fairness.is_slighted(playback.counts, seat) { :put_out } else { :pleased }
}

// The cloth covers the inner half of each stroke, so the wood's inner edge is exactly the rim's
// curve.
view Table() {
  live edge = drawing.closed_path(host.laid.rim.curves)

  <defs>
    <radialGradient id="lamplight" gradientUnits="userSpaceOnUse" cx="0" cy="-40" r="480">
      <stop offset="0" stop-color="#17504e"/>
      <stop offset="1" stop-color="#0b2c30"/>
    </radialGradient>
    <clipPath id="tabletop"><path d={@edge}/></clipPath>
  </defs>
  <path class="shadow" d={@edge} stroke-width={2.0 * rim.thickness + 10.0}/>
  <path class="wood dark-edge" d={@edge} stroke-width={2.0 * rim.thickness}/>
  <path class="wood" d={@edge} stroke-width={2.0 * rim.thickness - 7.0}/>
  <path class="wood shine" d={@edge} stroke-width="9"/>
  <path class="cloth" d={@edge} fill="url(#lamplight)"/>
  <path class="rim-shade" d={@edge} clip-path="url(#tabletop)"/>
  <g class="reaches" clip-path="url(#tabletop)">
    for seat, place in host.laid.seats key seat {
      <g style.color={Guest.at(seat).color} class.lit={is_holding_salt(seat)}>
        <circle class="reach" cx={place.at.x} cy={place.at.y} r={host.plan.reach}/>
      </g>
    }
  </g>
}

fn is_holding_salt(seat: Int) -> Bool {
  playback.stage == :rolling and host.laid.reach_of(seat).holds(playback.salt)
}

// The string is wound round a pin at each bounce, and changes color along its length.
view String() {
  <g class="string">
    for leg, to in playback.trail[min(1, playback.trail.size)..] key leg {
      from = playback.trail[leg]
      hue = drawing.string_hue(leg, playback.bounces_in_all)
      <line x1={from.x} y1={from.y} x2={to.x} y2={to.y} stroke="hsl({hue} 95% 74%)"/>
      <circle cx={from.x} cy={from.y} r="3"/>
    }
  </g>
}

// The rim that was asked for, with a mark on what's wrong with it.
view RefusedRim(refused: host.Refused) {
  <g class="refused">
    <path class="outline" d={drawing.closed_path(refused.curves)}/>
    <g class="fault" transform={drawing.move_to(refused.why.at)}>
      <circle r="19"/>
      <path d="M -7 -7 L 7 7 M 7 -7 L -7 7"/>
    </g>
  </g>
}
