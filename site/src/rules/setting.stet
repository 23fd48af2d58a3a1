// A table that has been built and laid, and what comes of passing the salt across it.
import ./angle
import ./fairness { Verdict }
import ./plan { Aim, Plan }
import ./reach { Reach }
import ./rim { Place, Rim }
import ./shape { Knot }
import ./shot { Shot }
import ./vector { Vector }

pub type Setting {
  pub readonly plan: Plan,
  pub readonly knots: List<Knot>,
  pub readonly rim: Rim,
  pub readonly seats: List<Place>,
  pub readonly salt: Vector,
}
  // The rim is the one that the plan describes, and runs through the handles that are drawn.
  claim identical(@knots, @plan.knots())
  claim identical(@rim.curves, shape.curves_through(@plan.knots()))
  // The salt is on that table, and where the plan puts it if there's room there.
  claim @rim.surrounds(@salt, rim.salt_margin)
  claim if @rim.surrounds(@plan.salt.vector(), rim.salt_margin) {
    identical(@salt, @plan.salt.vector())
  }
  claim @seats.size == @plan.guests

// Fails with a `rim.Refusal` if the plan's table can't be built.
pub fn Setting.of(plan: Plan) -> Setting {
  claim if succeeds { result.plan == plan }
  claim succeeds == (Rim.along(shape.curves_through(plan.knots())) succeeds)

  knots = plan.knots()
  table_rim = Rim.along(shape.curves_through(knots))

  // Every guest gets the same length of rim, and sits in the middle of it.
  share = table_rim.length() / F64(plan.guests)
  seats = List.filled_by(plan.guests, seat => table_rim.place_at((F64(seat) + 0.5) * share))
  Setting { plan, knots, rim: table_rim, seats, salt: table_rim.free_spot_near(plan.salt.vector()) }
}

pub fn Setting.reach_of(self, seat: Int) -> Reach {
  claim identical(result.center, @seats[seat].at) and result.radius == F64(@plan.reach)

  Reach { center: @seats[seat].at, radius: F64(@plan.reach) }
}

// visits[seat] says how far the salt had gone at each of that guest's visits.
pub type Outcome { pub readonly shot: Shot, visits: List<List<F64>>, pub readonly verdict: Verdict }
  // Dinner is called fair just when the visits that were found make it so.
  claim (@verdict is :fair) == every mine in @visits {
    mine.size > 0 and every theirs in @visits { mine.size - theirs.size <= 1 }
  }

// The table's own shot, which is the only one that wins a dinner or that the helpers judge.
pub fn Setting.pass_salt(self, aim: Aim) -> Outcome {
  claim identical(result, @pass_salt_for(aim, @plan.bounces))

  @pass_salt_for(aim, @plan.bounces)
}

pub fn Setting.pass_salt_for(self, aim: Aim, bounces: Size) -> Outcome {
  // An aim is in tenths of a degree, and a heading in millionths.
  claim identical(result.shot, Shot.across(@rim, @salt, aim * 100_000, bounces))
  claim result.visits.size == @plan.guests
  claim result.verdict == fairness.judge(result.counts())
  claim every seat, visits in result.visits {
    identical(visits, @reach_of(seat).visits(result.shot))
  }

  shot = Shot.across(@rim, @salt, aim * angle.degree / 10, bounces)
  visits = List.filled_by(@seats.size, seat => @reach_of(seat).visits(shot))
  Outcome { shot, visits, verdict: fairness.judge(visits.map(each => each.size)) }
}

// Tells a steady pattern from a scatter, by sending a twin that's aimed a thousandth of a degree to
// the right. This is the number of the first bounce at which they're a saltcellar's width apart.
pub fn Setting.twin_parts_at(self, shot: Shot) -> Int? {
  aim = (try shot.legs.first()).heading + angle.degree / 1000
  twin = Shot.across(@rim, shot.start, aim % angle.full_turn, shot.legs.size)
  for i, leg in twin.legs {
    if leg.hit.at.distance_to(shot.legs[i].hit.at) > 30.0 { return i + 1 }
  }

  none
}

pub fn Outcome.counts(self) -> List<Size> { @visits.map(each => each.size) }

// The counts as they stand when the salt has gone this far.
pub fn Outcome.counts_after(self, distance: F64) -> List<Size> {
  claim result.size == @visits.size
  claim every seat, count in result { count <= @counts()[seat] }

  // Once the shot is over, they're the very counts that the verdict is about.
  claim if distance == F64.infinity() { result == @counts() }

  // It's written this way round so that no visit can be lost, even if its distance isn't a number.
  @visits.map(each => each.count(visit => not (visit > distance)))
}
