import ./plan { ArmLength, GuestCount, Spot }
import ./samples
import ./shape { Shape }
import ./tracing { Tracing }

const for_four = Plan { shape: :round, salt: Spot {}, aim: 0, guests: 4, reach: 50, bounces: 12 }

test "guests sit evenly round the rim, clockwise from the top" {
  seats = Setting.of(for_four).seats.map(seat => Spot.near(seat.at))
  expect seats.map(at => (at.x, at.y)) == [(205, -205), (205, 205), (-205, 205), (-205, -205)]
}

test "on any table, each guest sits in the middle of an equal share of the rim" (
  start: Shape,
  seed: Int,
  guests: GuestCount,
) {
  set_time_limit(3m)
  laid = Setting.of(Plan { ..samples.bent(start, seed), guests })
  traced = Tracing.of(laid.rim.curves)
  share = traced.length_to(F64(traced.points.size)) / F64(guests)
  for seat, place in laid.seats {
    position = traced.position_nearest(place.at)
    expect traced.point(position).distance_to(place.at) < 1e-6
    expect traced.length_to(position).is_near((F64(seat) + 0.5) * share, 1.0)
  }
}

test "a shot back and forth between two guests leaves out the others" {
  outcome = Setting.of(for_four).pass_salt(450)
  expect outcome.counts() == [6, 0, 6, 0]
  expect outcome.verdict == :left_out([1, 3])
}

test "a square through all four places is fair, and its counts grow in turn" {
  outcome = Setting.of(Plan { ..for_four, salt: Spot { y: -205 }, bounces: 13 }).pass_salt(900)
  expect outcome.counts() == [4, 3, 3, 3] and outcome.verdict == :fair
  expect outcome.counts_after(150.0) == [0, 0, 0, 0]
  expect outcome.counts_after(160.0) == [1, 0, 0, 0]
  expect outcome.counts_after(600.0) == [1, 1, 0, 0]
}

test "any plan is either refused or can be played to its end" (plan: Plan, bend: Bool) {
  setting = Setting.of(if bend { plan } else { plan.reshaped(plan.shape) }) catch _ {
    expect bend
    return
  }

  outcome = setting.pass_salt(plan.aim)
  expect outcome.shot.legs.size == plan.bounces
  expect outcome.counts_after(outcome.shot.length()) == outcome.counts()
}

test "on a bent table too, every visit has been counted by the last bounce" (
  start: Shape,
  seed: Int,
  party: Plan,
) {
  set_time_limit(3m)
  plan = Plan { ..party, shape: start, pulls: samples.bent(start, seed).pulls }
  outcome = Setting.of(plan).pass_salt(plan.aim)
  expect outcome.shot.legs.size == plan.bounces
  expect outcome.counts_after(outcome.shot.length()) == outcome.counts()
}

test "a twin shot stays close on the round table" {
  laid = Setting.of(Plan { ..for_four, salt: Spot { x: 70, y: 100 }, bounces: 96 })
  expect laid.twin_parts_at(laid.pass_salt(each(0..12) * 300).shot) is none
}

// Along an ellipse's length, each bounce multiplies a gap by (1 + e) / (1 - e), which is 7.33 here.
// The twin is 0.007 off at the first bounce, 0.03 at the second, and so past 30 at the sixth.
test "a twin shot strays from the long axis of the ellipse" {
  laid = Setting.of(Plan { ..for_four, shape: :ellipse })
  expect laid.twin_parts_at(laid.pass_salt(900).shot) == 6
}

// The stadium's ends are at ±400, so the salt stands on the very edge of one guest's circle.
test "the guest on the left can reach as far as the one on the right" {
  on_right = Plan { ..for_four, shape: :stadium, guests: 2, salt: Spot { x: 350 } }
  on_left = Plan { ..on_right, salt: Spot { x: -350 } }
  expect Setting.of(on_right).pass_salt(0).counts() == [2, 1]
  expect Setting.of(on_left).pass_salt(0).counts() == [1, 2]
}

// On these shapes two guests sit at the very ends, and the middle one of an odd party at the
// bottom.
type Even = Shape where it != :egg

test "salt that runs along the very edge of a circle visits that guest, and a unit wider misses" (
  start: Even,
  reach: ArmLength,
  choice: u8,
) {
  knots = samples.unbent(start).knots()
  (end, bottom, odd) = (Spot.near(knots[2].at).x, Spot.near(knots[4].at).y, Int(choice) % 5 + 1)
  for (gap, visits) in [(reach, 1), (reach + 1, 0)] {
    for (guests, seat, salt, aim) in [
      (2, 0, Spot { x: end - gap, y: 7 }, 0),
      (2, 1, Spot { x: gap - end, y: 7 }, 0),
      (2 * odd + 1, odd, Spot { x: -7, y: bottom - gap }, 900),
      (2 * odd + 1, odd, Spot { x: 7, y: bottom - gap }, 2700),
    ] {
      outcome = Setting.of(Plan { ..for_four, shape: start, guests, reach, salt }).pass_salt(aim)
      expect outcome.counts_after(14.0)[seat] == visits
    }
  }
}

test "a shot's mirror image gives each guest the count of the one opposite" (
  start: Even,
  party: Plan,
  tens: (u8, u8),
) {
  salt = Spot { x: Int(tens.0) % 20 * 10, y: Int(tens.1) % 13 * 10 }
  plan = Plan { ..party.reshaped(start), salt, reach: party.reach / 10 * 10, bounces: 12 }
  mirrored = Plan { ..plan, salt: Spot { ..salt, x: -salt.x } }
  for aim in [0, 900, 1800, 2700] {
    (one, other) =
      (Setting.of(plan).pass_salt(aim), Setting.of(mirrored).pass_salt((3600 - aim) % 3600))
    expect one.counts() == other.counts().reversed()
  }
}
