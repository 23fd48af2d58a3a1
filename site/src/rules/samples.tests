// Tables for the random tests, bent as a player would bend them: one drag after another, keeping
// the last shape that wasn't refused. Eight handles pulled at once would nearly always be refused.
import random
import ./plan { Plan, Spot }
import ./rim { Rim }
import ./shape { Shape, handle_count }
import ./vector { Vector }

pub fn unbent(start: Shape) -> Plan {
  Plan { shape: start, salt: Spot {}, aim: 0, guests: 4, reach: 50, bounces: 96 }
}

pub fn rim_of(plan: Plan) -> Rim { Rim.along(shape.curves_through(plan.knots())) }

pub fn bent(start: Shape, seed: Int) -> Plan { dragged(unbent(start), seed, size: 500.0) }

// A table that's shrunk until it's nearly refused, more one way than the other, and then bent.
pub fn tight(start: Shape, seed: Int) -> Plan {
  var rng = random.new(seed), plan = unbent(start)
  for _ in 0..6 {
    knots = plan.knots()
    down = knots[0].at * -(0.5 + 0.1 * rng.float())
    left = knots[2].at * -(0.5 + 0.1 * rng.float())
    plan = furthest(plan, part => plan.pulled(0, down * part, true).pulled(2, left * part, true))
  }

  dragged(plan, seed, size: 20.0)
}

// Every handle is dragged twice, and many of the drags end close to a refusal.
fn dragged(start: Plan, seed: Int, size: F64) -> Plan {
  var rng = random.new(seed), plan = start
  for turn in 0..2 * handle_count {
    by = Vector { x: rng.float() - 0.5, y: rng.float() - 0.5 } * size
    plan = furthest(plan, fraction => plan.pulled(turn % handle_count, by * fraction, false))
  }

  plan
}

// Goes all the way if that's accepted, and otherwise closes in on where the refusals begin.
fn furthest(start: Plan, part_way: fn(F64) -> Plan) -> Plan {
  var best = start, fraction = 1.0, step = 0.5
  for _ in 0..5 {
    tried = part_way(fraction)
    if is_accepted(tried) {
      if fraction == 1.0 { return tried }
      best = tried
      fraction += step
    } else {
      fraction -= step
    }

    step /= 2.0
  }

  best
}

fn is_accepted(plan: Plan) -> Bool {
  _ = rim_of(plan) catch _ { return false }
  true
}

test "the samples really are bent, by nearly every handle" {
  plan = bent(each(Shape.all), 1)
  expect plan.pulls.count(pull => pull.vector().length() > 20.0) >= 6
}
