import ../rules/plan { GuestCount, Plan }
import ../rules/samples
import ../rules/shape { Shape }

test "at a starting shape that has no waist, every name is straight behind its guest, and no count moves" {
  start = each(Shape.all.filter(shape => shape != :peanut))
  laid = Setting.of(Plan { ..samples.unbent(start), guests: each(2..=12) })
  (seats, counts) = (laid.seats, counts_at(laid))
  for seat, name in names_at(laid, counts, least_name_size(1280)) {
    expect counts[seat] == count_at(seats[seat], 1.0, Shift {})
    expect (seats[seat].at - name).with_length(1.0).distance_to(seats[seat].inward()) < 1e-9
  }
}

// At a size of 25.8, a name is at most 16 wide for each letter and 30 high. On a phone, a count is
// 52 across.
fn expect_to_be_apart(laid: Setting) {
  counts = counts_at(laid)
  expect_counts_to_show(laid, counts)
  for window_width in [1280, 390, 320] {
    size = least_name_size(window_width)
    expect size * F64(window_width) / 1160.0 >= 11.0
    expect_names_to_show(names_at(laid, counts, size), counts, max(size / 25.8, 1.0))
  }
}

fn expect_names_to_show(names: [Vector], counts: [Vector], scale: F64) {
  half_widths = List.filled_by(names.size, seat => 8.0 * scale * F64(Guest.at(seat).label.size))
  half_height = 15.0 * scale
  for seat, name in names {
    expect name.x.abs() + half_widths[seat] <= 580.0 and name.y.abs() + half_height <= 430.0
    for other, count in counts {
      (to_count, to_name) = (count - name, names[other] - name)
      expect to_count.x.abs() > half_widths[seat] + 26.0 or to_count.y.abs() > half_height + 26.0
      expect other == seat
        or to_name.x.abs() > half_widths[seat] + half_widths[other]
        or to_name.y.abs() > 2.0 * half_height
    }
  }
}

// A guest's shoulders are 72 across, and a handle is at most 48.
fn expect_counts_to_show(laid: Setting, counts: [Vector]) {
  for seat, count in counts {
    expect count.x.abs() <= 580.0 - 26.0 and count.y.abs() <= 430.0 - 26.0
    expect count.distance_to(head_at(laid.seats[seat])) < 190.0
    expect counts[..seat].all(other => other.distance_to(count) >= 52.0)
    expect laid.seats.all(place => head_at(place).distance_to(count) >= 36.0 + 26.0)
    expect laid.knots.all(knot => knot.at.distance_to(count) >= 24.0 + 26.0)
  }
}

test "names and counts keep apart on any table" (
  start: Shape,
  seed: Int,
  guests: GuestCount,
  is_tight: Bool,
) {
  set_time_limit(3m)
  plan = if is_tight { samples.tight(start, seed) } else { samples.bent(start, seed) }
  expect_to_be_apart(Setting.of(Plan { ..plan, guests }))
}

test "names and counts keep apart at every waist" {
  set_time_limit(3m)
  for y in 0..=130 by 5 {
    plan = samples.unbent(:peanut).pulled(0, Vector { y: F64(y) }, true)
    for guests in 2..=12 { expect_to_be_apart(Setting.of(Plan { ..plan, guests })) }
  }
}

test "so they do when a guest is deep in a notch, with no room on the floor" {
  plan = samples.bent(:peanut, each(336, 579, 1696, 1726))
  expect_to_be_apart(Setting.of(Plan { ..plan, guests: 12 }))
}
