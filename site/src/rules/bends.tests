import ./plan { Coordinate }
import ./samples
import ./shape { Shape, handle_count }

const opening = Plan {
  shape: :ellipse,
  salt: Spot { x: -40, y: 150 },
  aim: 820,
  guests: 6,
  reach: 90,
  bounces: 48,
}

fn all_pegs(dinner: Dinner?, plan: Plan, is_mirrored: Bool = false) -> List<Peg> {
  question = Question { dinner, plan, is_mirrored }
  List.filled_by(handle_count, handle => question.pegs_of(handle, offsets)).flat_map(pegs => pegs)
}

fn places(pegs: [Peg]) -> List<(Int, Int, Int)> {
  pegs.map(peg => (Int(peg.handle), Int(Spot.near(peg.at).x), Int(Spot.near(peg.at).y)))
}

fn smallest_place(pegs: [Peg]) -> (Int, Int, Int) {
  places([smallest(pegs) else panic("there are no pegs")])[0]
}

test "there are 2,528 bends, all different, by tens and no longer than 100" {
  expect Set.of(offsets).size * handle_count == 2528 and offsets.size * handle_count == 2528
  for by in offsets {
    expect by.x % 10 == 0 and by.y % 10 == 0 and 0.0 < by.vector().length() <= 100.0
  }
}

test "the opening table has 105 fair bends" {
  set_time_limit(2m)
  pegs = all_pegs(none, opening)
  expect List.filled_by(8, handle => pegs.count(peg => peg.handle == handle))
    == [1, 6, 3, 9, 70, 3, 3, 10]
  expect smallest_place(pegs) == (7, -273, -174)
}

test "with mirrored pulls it has 214, of which one pushes the salt" {
  set_time_limit(2m)
  pegs = all_pegs(none, opening, is_mirrored: true)
  expect pegs.size == 214 and smallest_place(pegs) == (0, 0, -230)
  expect places(pegs).has((0, 0, -160))
}

test "a bend that would push glued salt has no peg, though it's fair at the open table" {
  set_time_limit(2m)
  egg = dinners.opening(:egg)
  pegs = all_pegs(:egg, egg)
  expect pegs.size == 201 and smallest_place(pegs) == (0, -75, -275)
  expect not places(pegs).has((4, -65, 165))
  expect places(Question { dinner: none, plan: egg, is_mirrored: false }.pegs_of(4, offsets))
    .has((4, -65, 165))
}

test "the banquet has three fair bends, and none that's mirrored" {
  set_time_limit(2m)
  banquet = dinners.opening(:banquet)
  expect places(all_pegs(:banquet, banquet)) == [(1, 215, -205), (5, -185, 285), (6, -340, 20)]
  expect smallest(all_pegs(:banquet, banquet, is_mirrored: true)) is none
}

test "a dinner that can't be bent has no pegs" {
  set_time_limit(2m)
  question = Question { dinner: none, plan: dinners.opening(:supper), is_mirrored: false }
  expect not question.pegs_of(0, offsets).is_empty()
  expect Question { ..question, dinner: :supper }.pegs_of(0, offsets).is_empty()
}

// Two guests with long arms make so many bends fair that a test can choose its pegs.
const easy = Question {
  dinner: none,
  plan: Plan { ..opening, guests: 2, reach: 140, salt: Spot {}, aim: 900, bounces: 12 },
  is_mirrored: false,
}

fn pegs_at(handle: Handle, bends: [(Coordinate, Coordinate)]) -> List<Peg> {
  pegs = easy.pegs_of(handle, bends.map(((x, y)) => Spot { x, y }))
  expect pegs.size == bends.size
  pegs
}

fn snapped(pegs: [Peg], handle: Handle, x: F64, y: F64) -> Spot? {
  start = easy.plan.knots()[handle].at
  snap(pegs, handle, start, start + Vector { x, y })?.by
}

test "ties go to the first handle, then the higher peg, then the one farther left" {
  ring = pegs_at(1, [(0, 10), (10, 0), (-10, 0), (0, -10)])
  expect smallest(ring)?.by == Spot { y: -10 } and smallest(ring[..3])?.by == Spot { x: -10 }
  expect smallest(ring + pegs_at(0, [(0, 10)]))?.handle == 0
  expect smallest(pegs_at(0, [(10, 10)]) + ring)?.handle == 1

  square = pegs_at(1, [(20, 20), (10, 20), (20, 10), (10, 10)])
  expect snapped(square, 1, 15.0, 15.0) == Spot { x: 10, y: 10 }
  expect snapped(square[..3], 1, 15.0, 15.0) == Spot { x: 20, y: 10 }
  expect snapped(square, 1, 16.0, 16.0) == Spot { x: 20, y: 20 }
}

test "a handle snaps from 12 away but not 13, onto its own pegs, and only once it has moved" {
  pegs = pegs_at(1, [(10, 0)])
  expect snapped(pegs, 1, 22.0, 0.0) == Spot { x: 10 } and snapped(pegs, 1, 23.0, 0.0) is none
  expect snapped(pegs, 1, 18.0, 8.0) == Spot { x: 10 } and snapped(pegs, 1, 19.0, 9.0) is none
  expect snapped(pegs, 1, 1.0, 0.0) == Spot { x: 10 } and snapped(pegs, 1, 0.0, 0.0) is none
  expect snapped(pegs, 3, 10.0, 0.0) is none
}

test "a peg beyond where a handle stops can be reached, and a handle at the wall still snaps" {
  pegs = pegs_at(0, [(0, -50), (0, -60)])
  expect snapped(pegs, 0, 0.0, -60.0) == Spot { y: -60 }
  expect snapped(pegs[1..], 0, 0.0, -150.0) == Spot { y: -60 }
}

test "on any table, a peg is just where its bend takes the handle, and a drag there takes it" (
  start: Shape,
  seed: Int,
  handle: Handle,
  is_mirrored: Bool,
) {
  set_time_limit(3m)
  plan = Plan { ..samples.bent(start, seed), guests: 2, reach: 140, bounces: 12 }
  from = plan.knots()[handle].at
  tried = offsets.chunks(20).map(few => few[seed.floor_mod(few.size)])
  pegs = Question { dinner: none, plan, is_mirrored }.pegs_of(handle, tried)
  for peg in pegs {
    expect peg.at.distance_to(from + peg.by.vector()) < 1e-6
    expect snap(pegs, handle, from, peg.at)?.plan == peg.plan
  }
}
