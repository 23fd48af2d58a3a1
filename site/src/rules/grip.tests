import random
import ./samples

fn table_of(plan: Plan) -> Setting? {
  Setting.of(plan) catch _ { return none }
}

const plain_stadium = samples.unbent(:stadium)

// Two hands make the same slides, one exactly level and the other up to 10 off at each end.
fn expect_crooked_hand_to_keep_up(seed: Int, handles: [Handle], is_mirrored: Bool, grasp: F64) {
  var rng = random.new(seed)
  var level = Setting.of(plain_stadium), crooked = Setting.of(plain_stadium)
  for handle in handles {
    grip = Grip.handle(handle)
    start = grip.position(level)
    end = start + Vector { x: F64(rng.below(561) - 280) }
    level = table_of(grip.moved(level, start, end, is_mirrored)) else continue

    from = grip.position(crooked) + Vector { y: grasp * (2.0 * rng.float() - 1.0) }
    to = end + Vector { y: [-10.0, 10.0, 20.0 * rng.float() - 10.0][rng.below(3)] }
    crooked = Setting.of(grip.dragged(crooked, from, to, is_mirrored))
    landed = grip.position(crooked)
    expect landed.x.is_near(grip.position(level).x, 1e-6)
    expect (landed.y - to.y).abs() <= max(10.0, grasp) + 0.5
  }
}

test "wherever a stadium's handle slides level, it goes for a crooked hand, however it's grasped" (
  handle: Handle,
  seed: Int,
  is_mirrored: Bool,
  is_off_center: Bool,
) {
  set_time_limit(3m)
  expect_crooked_hand_to_keep_up(
    seed,
    [handle; 6],
    is_mirrored,
    if is_off_center { 25.0 } else { 0.0 },
  )
}

test "so it does when that hand shortens it from both ends, or by all its shoulders" (
  seed: Int,
  is_by_ends: Bool,
) {
  set_time_limit(3m)
  handles: [Handle; 6] = if is_by_ends { [2, 6, 2, 6, 2, 6] } else { [1, 7, 3, 5, 1, 7] }
  expect_crooked_hand_to_keep_up(seed, handles, false, 0.0)
}

test "a slide that ends more than 10 off level is left to be refused" {
  (laid, from) = (Setting.of(plain_stadium), Vector { x: 400.0 })
  y = each(-11, 11)
  plan = Grip.handle(2).dragged(laid, from, Vector { x: 190.0, y: F64(y) }, false)
  expect plan.pulls[2] == Spot { x: -210, y } and not can_build(plan)
}

test "other handles are only leveled if that's needed, and never from more than 10 off" {
  (from, to) = (Vector { x: 400.0 }, Vector { x: 190.0, y: 3.0 })
  for (handle, y, after) in [(6, 1, 1), (1, 10, 0), (1, 11, 11)] {
    laid = Setting.of(plain_stadium.pulled(handle, Vector { y: F64(y) }, false))
    expect Grip.handle(2).dragged(laid, from, to, false).pulls[handle].y == after
  }
}
