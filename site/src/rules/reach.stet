// What a guest can reach, and when the salt comes into it.
import ./shot { Leg, Shot }
import ./vector { Vector }

// Seats and bounces are placed only to within rounding, which mustn't decide whether salt on the
// very edge of a circle is a visit. This is well above that, and far too small to see.
const rounding = 1e-6

// A disc round the guest's place at the rim. Its edge counts as part of it.
pub data Reach { center: Vector, radius: F64 }

pub fn Reach.holds(self, point: Vector) -> Bool { @center.distance_to(point) <= @radius + rounding }

// How far the salt has gone at each of this guest's visits. Setting it down within reach is a
// visit.
pub fn Reach.visits(self, shot: Shot) -> List<F64> {
  // A disc has no dents, so a straight leg can enter it only once, and only if it starts outside.
  spec at_start = if @holds(shot.start) { 1 } else { 0 }
  claim result.size
    == at_start + shot.legs.count(leg => not @holds(leg.from) and @is_touched_by(leg))

  // Salt that never leaves a guest's reach is one visit, however often it bounces there.
  claim if @holds(shot.start) and every leg in shot.legs { @holds(leg.from) } { result.size == 1 }

  // A guest who had the salt bounce within reach is never said to have been left out.
  claim if any leg in shot.legs { @holds(leg.hit.at) } { result.size >= 1 }

  var distances = List<F64>(), passed = 0.0
  var is_within = @holds(shot.start)
  if is_within { distances.push(0.0) }
  for leg in shot.legs {
    if not is_within and @is_touched_by(leg) { distances.push(passed + @entry_along(leg)) }
    is_within = @holds(leg.hit.at)
    passed += leg.length()
  }

  distances
}

pub proof fn longer_visits_no_less(reach: Reach, short: Shot, long: Shot) {
  require identical(short.start, long.start) and short.legs.size <= long.legs.size
  require every i, leg in short.legs { identical(long.legs[i], leg) }
  claim reach.visits(short).size <= reach.visits(long).size

  prove identical(long.legs, short.legs + long.legs[short.legs.size..])
}

// The end is tested by itself, so that rounding can't put it within reach on a leg that missed.
fn Reach.is_touched_by(self, leg: Leg) -> Bool {
  @holds(leg.hit.at) or @holds(@center.nearest_between(leg.from, leg.hit.at))
}

// How far along a leg it crosses the edge of the disc, going in.
fn Reach.entry_along(self, leg: Leg) -> F64 {
  heading = (leg.hit.at - leg.from).with_length(1.0)
  to_center = @center - leg.from
  aside = heading.cross(to_center)
  half_chord = max(@radius * @radius - aside * aside, 0.0).sqrt()
  (heading.dot(to_center) - half_chord).clamp(0.0, leg.length())
}
