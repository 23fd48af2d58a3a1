// How far the salt has rolled as a shot plays out on the screen.
import ./setting { Outcome }

// The salt sets off slowly enough to follow, and gathers speed so that a long shot doesn't drag.
const first_speed = 480.0
const speed_gain = 0.4
const top_speed = 4200.0

// This is infinite once the shot is over.
pub type Distance = F64 where it >= 0.0

// Where the salt has got to after a frame that came this many milliseconds after the last.
pub fn after_frame(distance: Distance, gap: F64) -> Distance {
  claim result >= distance

  if not (gap > 0.0) { return distance }

  // A hidden tab gets no frames, so a long gap counts as a short one.
  seconds = min(gap, 100.0) / 1000.0
  distance + min(first_speed + speed_gain * distance, top_speed) * seconds
}

pub proof fn no_count_falls(outcome: Outcome, distance: Distance, gap: F64) {
  claim every seat, count in outcome.counts_after(distance) {
    count <= outcome.counts_after(after_frame(distance, gap))[seat]
  }
}

expect after_frame(0.0, 50.0) == 24.0 and after_frame(20_000.0, 60_000.0) == 20_420.0
expect after_frame(7.0, -16.0) == 7.0
