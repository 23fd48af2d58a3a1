import ../rules/plan { GuestCount, Plan }
import ../rules/samples
import ../rules/setting { Setting }
import ../rules/shape { Shape }

test "at a starting shape that has no waist, every name is straight behind its guest" {
  start = each(Shape.all.filter(shape => shape != :peanut))
  seats = Setting.of(Plan { ..samples.unbent(start), guests: each(2..=12) }).seats
  for seat, name in names_at(seats) {
    expect (seats[seat].at - name).with_length(1.0).distance_to(seats[seat].inward()) < 1e-9
  }
}

// On a phone, a name is at most 16 wide for each letter and 30 high, and a count is 52 across.
fn expect_to_be_apart(seats: [Place]) {
  names = names_at(seats)
  for seat, name in names {
    half_width = 8.0 * F64(Guest.at(seat).label.size)
    for other, place in seats {
      (to_count, to_name) = (count_at(place) - name, names[other] - name)
      expect to_count.x.abs() > half_width + 26.0 or to_count.y.abs() > 15.0 + 26.0
      expect other == seat
        or to_name.x.abs() > half_width + 8.0 * F64(Guest.at(other).label.size)
        or to_name.y.abs() > 30.0
    }
  }
}

test "names keep apart on any table" (start: Shape, seed: Int, guests: GuestCount, is_tight: Bool) {
  set_time_limit(3m)
  plan = if is_tight { samples.tight(start, seed) } else { samples.bent(start, seed) }
  expect_to_be_apart(Setting.of(Plan { ..plan, guests }).seats)
}

test "names keep apart at every waist" {
  for y in 0..=130 by 5 {
    plan = samples.unbent(:peanut).pulled(0, Vector { y: F64(y) }, true)
    for guests in 2..=12 {
      expect_to_be_apart(Setting.of(Plan { ..plan, guests }).seats)
    }
  }
}
