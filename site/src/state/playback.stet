// Plays the shot out. Its whole course is known from the start, so this only keeps how far along it
// is.
import ../rules/pace { Distance }
import ../rules/win { Win }
import ./chimes
import ./host
import ./progress

pub type Stage = aiming | rolling | finished

pub var stage = Stage.aiming
var distance: Distance = 0.0

// The string that the salt has left so far, and where the salt is.
pub live trail = if @stage == :aiming { [] } else { host.outcome.shot.trail(@distance) }
pub live salt = @trail.last() else host.laid.salt

pub live bounces = if @stage == :finished {
  host.outcome.shot.legs.size
} else {
  max(@trail.size - 2, 0)
}

pub live counts = if @stage == :aiming {
  List.filled(host.plan.guests, Size(0))
} else {
  host.outcome.counts_after(@distance)
}

tested claim if @stage == :finished { @counts == host.outcome.counts() }

pub fn start_or_skip() {
  if @stage == :rolling { finish() } else { start() }
}

fn start() {
  host.forget_refusal()
  @distance = 0.0
  @stage = :rolling
  if Window.matches_media("(prefers-reduced-motion: reduce)") { finish() }
}

fn finish() {
  @distance = F64.infinity()
  @stage = :finished
  if host.outcome.verdict != :fair { return }

  chimes.toast(host.plan.guests)
  if host.dinner is some(dinner) and Win.of(dinner, host.laid) is some(win) {
    progress.note_fair(win)
  }
}

pub fn clear() { @stage = :aiming }

task roll {
  run while @stage == :rolling

  var last_frame = await Window.next_frame()
  while @distance < host.outcome.shot.length() {
    now = await Window.next_frame()
    advance(now - last_frame)
    last_frame = now
  }

  finish()
}

fn advance(gap: F64) {
  before = host.outcome.counts_after(@distance)
  @distance = pace.after_frame(@distance, gap)
  for seat, count in host.outcome.counts_after(@distance) {
    if count > before[seat] { chimes.ring(seat) }
  }
}
