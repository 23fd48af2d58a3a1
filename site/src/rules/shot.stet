// One long bank shot, from where the salt is set down to its last bounce.
import ./angle { Angle }
import ./rim { Hit, Rim }
import ./vector { Vector }

// A straight run, which ends where it hits the rim.
pub data Leg { from: Vector, heading: Angle, hit: Hit }

pub fn Leg.length(self) -> F64 { @from.distance_to(@hit.at) }

pub type Shot { pub readonly start: Vector, pub readonly legs: List<Leg> }
  claim if not @legs.is_empty() { identical(@legs[0].from, @start) }
  claim every i in 1..@legs.size { follows(@legs[i - 1], @legs[i]) }
  // No bounce sends the salt on through the wood, or along it.
  claim every i in 1..@legs.size { angle.heads_in(@legs[i].heading, @legs[i - 1].hit.rim) }

// The salt leaves the rim from the point where it arrived, and at the angle at which it arrived.
spec fn follows(before: Leg, after: Leg) -> Bool {
  identical(after.from, before.hit.at)
    and angle.turn(before.hit.rim, after.heading) == angle.turn(before.heading, before.hit.rim)
}

pub fn Shot.across(table_rim: Rim, start: Vector, aim: Angle, bounces: Size) -> Shot {
  claim identical(result.start, start)
  claim result.legs.size <= bounces
  claim if result.legs.first() is some(first) {
    identical(first.from, start) and first.heading == aim
  }

  claim every leg in result.legs {
    identical(table_rim.first_hit(leg.from, leg.heading), some(leg.hit))
  }

  // It only stops early if there's no rim ahead of it.
  claim if result.legs.size < bounces {
    match result.legs.last() {
      some(last) =>
        table_rim.first_hit(last.hit.at, angle.rebound(last.heading, last.hit.rim)) is none
      none => table_rim.first_hit(start, aim) is none
    }
  }

  var legs = List<Leg>(), from = start, heading = aim
  for _ in 0..bounces {
    // A closed rim is always hit. If rounding ever hid it, stopping is better than leaving the
    // table.
    hit = table_rim.first_hit(from, heading) else break
    legs.push(Leg { from, heading, hit })
    from = hit.at
    heading = angle.rebound(heading, hit.rim)
  }

  Shot { start, legs }
}

// Asking for more bounces changes none of the earlier ones.
pub proof fn longer_begins_alike(table_rim: Rim, start: Vector, aim: Angle, few: Size, more: Size) {
  require few <= more

  spec short = Shot.across(table_rim, start, aim, few)
  spec long = Shot.across(table_rim, start, aim, more)
  claim short.legs.size <= long.legs.size
  claim every i, leg in short.legs { identical(long.legs[i], leg) }

  first_legs_agree(table_rim, start, aim, few, more, short.legs.size)
}

proof fn first_legs_agree(
  table_rim: Rim,
  start: Vector,
  aim: Angle,
  few: Size,
  more: Size,
  legs: Size,
) {
  spec short = Shot.across(table_rim, start, aim, few)
  spec long = Shot.across(table_rim, start, aim, more)

  require few <= more and legs <= short.legs.size

  claim legs <= long.legs.size and every i in 0..legs { identical(long.legs[i], short.legs[i]) }

  if legs > 0 { first_legs_agree(table_rim, start, aim, few, more, legs - 1) }
}

pub fn Shot.length(self) -> F64 { @legs.sum(leg => leg.length()) }

// The start, each bounce that the salt has made after going this far, and then where it is.
pub fn Shot.trail(self, distance: F64) -> List<Vector> {
  var points: List<Vector> = [@start], passed = 0.0
  for leg in @legs {
    if distance < passed + leg.length() {
      points.push(leg.from.toward(leg.hit.at, (distance - passed) / leg.length()))
      break
    }

    points.push(leg.hit.at)
    passed += leg.length()
  }

  points
}
