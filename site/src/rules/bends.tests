import ./shape { handle_count }

const opening = Plan {
  shape: :ellipse,
  salt: Spot { x: -40, y: 150 },
  aim: 820,
  guests: 6,
  reach: 90,
  bounces: 48,
}

fn all_pegs(dinner: Dinner?, plan: Plan, is_mirrored: Bool = false) -> List<Peg> {
  question = Question { dinner, plan, is_mirrored }
  List.filled_by(handle_count, handle => question.pegs_of(handle, offsets)).flat_map(pegs => pegs)
}

fn places(pegs: [Peg]) -> List<(Int, Int, Int)> {
  pegs.map(peg => (Int(peg.handle), Int(Spot.near(peg.at).x), Int(Spot.near(peg.at).y)))
}

fn smallest_place(pegs: [Peg]) -> (Int, Int, Int) {
  places([smallest(pegs) else panic("there are no pegs")])[0]
}

test "there are 2,528 bends, all different, by tens and no longer than 100" {
  expect Set.of(offsets).size * handle_count == 2528 and offsets.size * handle_count == 2528
  for by in offsets {
    expect by.x % 10 == 0 and by.y % 10 == 0 and 0.0 < by.vector().length() <= 100.0
  }
}

test "the opening table has 105 fair bends" {
  set_time_limit(2m)
  pegs = all_pegs(none, opening)
  expect List.filled_by(8, handle => pegs.count(peg => peg.handle == handle))
    == [1, 6, 3, 9, 70, 3, 3, 10]
  expect smallest_place(pegs) == (7, -273, -174)
}

test "with mirrored pulls it has 214, of which one pushes the salt" {
  set_time_limit(2m)
  pegs = all_pegs(none, opening, is_mirrored: true)
  expect pegs.size == 214 and smallest_place(pegs) == (0, 0, -230)
  expect places(pegs).has((0, 0, -160))
}

test "a bend that would push glued salt has no peg, though it's fair at the open table" {
  set_time_limit(2m)
  egg = dinners.opening(:egg)
  pegs = all_pegs(:egg, egg)
  expect pegs.size == 201 and smallest_place(pegs) == (0, -75, -275)
  expect not places(pegs).has((4, -65, 165))
  expect places(Question { dinner: none, plan: egg, is_mirrored: false }.pegs_of(4, offsets))
    .has((4, -65, 165))
}

test "the banquet has three fair bends, and none that's mirrored" {
  set_time_limit(2m)
  banquet = dinners.opening(:banquet)
  expect places(all_pegs(:banquet, banquet)) == [(1, 215, -205), (5, -185, 285), (6, -340, 20)]
  expect smallest(all_pegs(:banquet, banquet, is_mirrored: true)) is none
}

test "a dinner that can't be bent has no pegs" {
  set_time_limit(2m)
  question = Question { dinner: none, plan: dinners.opening(:supper), is_mirrored: false }
  expect not question.pegs_of(0, offsets).is_empty()
  expect Question { ..question, dinner: :supper }.pegs_of(0, offsets).is_empty()
}
