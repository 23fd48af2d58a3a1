const plain = Plan { shape: :round, salt: Spot {}, aim: 5, guests: 4, reach: 50, bounces: 12 }

fn pulls_of(plan: Plan) -> List<(Int, Int)> { plan.pulls.map(pull => (pull.x, pull.y)) }

test "pulls add up, and a new shape starts without them" {
  bent = plain.pulled(2, Vector { x: 30.0 }, false).pulled(2, Vector { x: 5.0, y: -4.0 }, false)
  expect pulls_of(bent) == [(0, 0), (0, 0), (35, -4), (0, 0), (0, 0), (0, 0), (0, 0), (0, 0)]
  expect bent.reshaped(:egg) == Plan { ..plain, shape: :egg }
}

test "a mirrored pull moves two large handles, or all four small ones" {
  by = Vector { x: 7.0, y: 2.0 }
  expect pulls_of(plain.pulled(6, by, true))
    == [(0, 0), (0, 0), (-7, -2), (0, 0), (0, 0), (0, 0), (7, 2), (0, 0)]
  expect pulls_of(plain.pulled(3, by, true))
    == [(0, 0), (7, -2), (0, 0), (7, 2), (0, 0), (-7, 2), (0, 0), (-7, -2)]
}

test "the aim wraps round" {
  expect plain.turned(-10).aim == 3595 and plain.turned(3595).aim == 0
}
