import ./vector { Vector }
import ./win { Win }

fn is_fair(plan: Plan) -> Bool { Setting.of(plan).pass_salt(plan.aim).verdict == :fair }

fn solution(dinner: Dinner) -> Plan {
  start = opening(dinner)
  match dinner {
    :supper => Plan { ..start, aim: 380 }
    :corners => Plan { ..start, aim: 200 }
    :long => Plan { ..start, salt: Spot { y: 220 }, aim: 900 }
    :egg => start.pulled(4, Vector { y: -80.0 }, false)
    :stadium => Plan { ..start, aim: 1030 }
    :banquet => Plan {
      ..start.pulled(0, Vector { y: -90.0 }, true),
      salt: Spot { x: -380 },
      aim: 300,
    }
  }
}

test "every dinner opens unfair, and can be made fair within its rules" {
  dinner = each(Dinner.all)
  expect not is_fair(opening(dinner))
  expect dinner.allows(solution(dinner)) and is_fair(solution(dinner))
}

test "a dinner allows no change that it doesn't offer" {
  dinner = each(Dinner.all)
  start = opening(dinner)
  expect dinner.allows(start.turned(1)) == dinner.may_aim
  expect dinner.allows(start.pulled(1, Vector { x: 1.0 }, false)) == dinner.may_bend
  expect dinner.allows(Plan { ..start, salt: Spot { x: 1 } }) == dinner.may_move_salt
  expect not dinner.allows(Plan { ..start, guests: 2 })
    and not dinner.allows(Plan { ..start, reach: 140 })
}

test "only a fair shot that's within a dinner's rules wins it" {
  dinner = each(Dinner.all)
  expect Win.of(dinner, Setting.of(solution(dinner)))?.dinner == dinner
  expect Win.of(dinner, Setting.of(opening(dinner))) is none

  // The next dinner's solution is fair, but isn't this one's table.
  expect Win.of(dinner, Setting.of(solution(dinner.next() else :supper))) is none
}

test "as its story says, hardly any aim from the middle of the long table is fair" {
  laid = Setting.of(opening(:long))
  expect List
      .filled_by(360, degree => laid.pass_salt(degree * 10).verdict)
      .count(each => each == :fair)
    <= 3
}

test "a fair shot from where the rim pushed the glued salt wins nothing" {
  pushed = opening(:egg).pulled(4, Vector { y: -100.0 }, false)
  expect is_fair(pushed) and Win.of(:egg, Setting.of(pushed)) is none
  expect Dinner.egg.lay(pushed) fails Refusal { fault: :pushes_salt, .. }
}

test "an unsound rim is refused for its own fault, though it would push the glued salt too" {
  flattened = opening(:egg).pulled(4, Vector { y: -265.0 }, true)
  expect Dinner.egg.lay(flattened) fails Refusal { fault: :crosses_itself, .. }
}

test "the rim still pushes the salt at a dinner where it may be moved" {
  at_waist = Plan { ..opening(:banquet), salt: Spot { y: 100 } }
  laid = Dinner.banquet.lay(at_waist.pulled(4, Vector { y: -60.0 }, false))
  expect laid.salt.y < 80.0
}
