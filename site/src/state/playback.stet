// Plays the shot out. Its whole course is known from the start, so this only keeps how far along it
// is, and how far it has been rolled on.
import ../rules/pace { Distance }
import ../rules/rolling { Total }
import ../rules/win { Win }
import ./chimes
import ./host
import ./progress

pub type Stage = aiming | rolling | finished

pub var stage = Stage.aiming
var distance: Distance = 0.0

// This is none until the shot is rolled on. It's kept out of the plan, so that nothing saves it.
var rolled_to: Total? = none

pub live bounces_in_all: Total = @rolled_to else host.plan.bounces
pub live can_roll_on = @stage == :finished and rolling.after_roll(@bounces_in_all) is not none

// The shot on the screen, which may have been rolled on. Only `host.own_outcome` can win a dinner.
pub live shown_outcome = if @rolled_to is some(longer) {
  host.laid.pass_salt_for(host.plan.aim, longer)
} else {
  host.own_outcome
}

// The string that the salt has left so far, and where the salt is.
pub live trail = if @stage == :aiming { [] } else { @shown_outcome.shot.trail(@distance) }
pub live salt = @trail.last() else host.laid.salt

pub live bounces_so_far = if @stage == :finished {
  @shown_outcome.shot.legs.size
} else {
  max(@trail.size - 2, 0)
}

pub live counts = if @stage == :aiming {
  List.filled(host.plan.guests, Size(0))
} else {
  @shown_outcome.counts_after(@distance)
}

tested claim if @stage == :finished { @counts == @shown_outcome.counts() }
tested claim if @stage == :aiming { @rolled_to is none }

pub fn start_or_skip() {
  if @stage == :rolling { finish() } else { start() }
}

fn start() {
  @rolled_to = none
  set_off(0.0)
}

pub fn roll_on() {
  // Neither this nor what plays the roll out can save a table or its Undo. The exceptions only
  // record wins and help. The compiler counts reading a saved table as a way to `note_help`.
  claim never uses Storage.set except [progress.note_fair, progress.note_help]

  if @stage != :finished { return }
  longer = rolling.after_roll(@bounces_in_all) else return
  stopped_at = @shown_outcome.shot.length()
  @rolled_to = longer
  set_off(stopped_at)
}

fn set_off(from: Distance) {
  host.forget_refusal()
  @distance = from
  @stage = :rolling
  if Window.matches_media("(prefers-reduced-motion: reduce)") { finish() }
}

fn finish() {
  claim never uses Storage.set except [progress.note_fair, progress.note_help]

  @distance = F64.infinity()
  @stage = :finished
  if @shown_outcome.verdict != :fair { return }

  chimes.toast(host.plan.guests)

  // A dinner's number of bounces is one of its rules.
  if @rolled_to is not none { return }
  if host.dinner is some(dinner) and Win.of(dinner, host.laid) is some(win) {
    progress.note_fair(win)
  }
}

pub fn clear() {
  @stage = :aiming
  @rolled_to = none
}

task roll {
  run while @stage == :rolling

  var last_frame = await Window.next_frame()
  while @distance < @shown_outcome.shot.length() {
    now = await Window.next_frame()
    advance(now - last_frame)
    last_frame = now
  }

  finish()
}

fn advance(gap: F64) {
  claim never uses Storage.set except [progress.note_help]

  before = @shown_outcome.counts_after(@distance)
  @distance = pace.after_frame(@distance, gap)
  for seat, count in @shown_outcome.counts_after(@distance) {
    if count > before[seat] { chimes.ring(seat) }
  }
}
