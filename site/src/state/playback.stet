// Plays the shot out. Its whole course is known from the start, so this only keeps how far along it
// is.
import ./chimes
import ./host
import ./progress

// The salt sets off slowly enough to follow, and gathers speed so that a long shot doesn't drag.
const first_speed = 480.0
const speed_gain = 0.4
const top_speed = 4200.0

pub type Stage = aiming | rolling | finished

pub var stage = Stage.aiming
var distance = 0.0

// The string that the salt has left so far, and where the salt is.
pub live trail = if @stage == :aiming { [] } else { host.outcome.shot.trail(@distance) }
pub live salt = @trail.last() else host.laid.salt

pub live bounces = if @stage == :finished {
  host.outcome.shot.legs.size
} else {
  max(@trail.size - 2, 0)
}

pub live counts = if @stage == :aiming {
  List.filled(host.plan.guests, Size(0))
} else {
  host.outcome.counts_after(@distance)
}

pub fn start_or_skip() {
  if @stage == :rolling { finish() } else { start() }
}

fn start() {
  host.forget_refusal()
  @distance = 0.0
  @stage = :rolling
  if Window.matches_media("(prefers-reduced-motion: reduce)") { finish() }
}

fn finish() {
  @distance = F64.infinity()
  @stage = :finished
  if host.outcome.verdict != :fair { return }

  chimes.toast(host.plan.guests)
  if host.dinner is some(dinner) { progress.note_fair(dinner) }
}

pub fn clear() { @stage = :aiming }

task roll {
  run while @stage == :rolling

  var last_frame = await Window.next_frame()
  while @distance < host.outcome.shot.length() {
    now = await Window.next_frame()

    // A hidden tab gets no frames, so a long gap counts as a short one.
    seconds = min(now - last_frame, 100.0) / 1000.0
    last_frame = now
    advance(min(first_speed + speed_gain * @distance, top_speed) * seconds)
  }

  finish()
}

fn advance(step: F64) {
  before = host.outcome.counts_after(@distance)
  @distance += step
  for seat, count in host.outcome.counts_after(@distance) {
    if count > before[seat] { chimes.ring(seat) }
  }
}
