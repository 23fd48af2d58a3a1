// Where each guest's head, count and name are drawn.
import ../rules/guests { Guest }
import ../rules/rim { Place }
import ../rules/setting { Setting }
import ../rules/vector { Vector }
import ./drawing

// guest.css draws names and counts larger on a phone, and these leave room for that. A name that's
// larger still gets room in proportion.
const usual_name_size = 25.8
const half_letter = 8.5
const half_line = 16.0
const count_radius = 26.0

const body_radius = 28.0
const half_shoulders = 36.0

// How far a count keeps from a handle or the salt, either of which can be anywhere on the rim.
const piece_room = 24.0 + count_radius

// The size at which a name is 11 pixels in a picture that fills the window, even beside a
// scrollbar.
pub fn least_name_size(window_width: Int) -> F64 {
  11.0 * drawing.width / F64(max(window_width - 16, 1))
}

pub fn head_at(place: Place) -> Vector { place.at - place.inward() * 58.0 }

// The middle of each guest's count. It goes beside them, on their other side if need be, or else as
// near to there as it's clear.
pub fn counts_at(laid: Setting) -> List<Vector> {
  heads = laid.seats.map(head_at)
  var counts = List<Vector>()
  for seat, place in laid.seats {
    // If it can't be plainly nearest to its guest, its color still says whose it is. Deep in a
    // notch, the only room may be on the cloth.
    (side, shift) = sided_shifts.first_where(((side, each)) => {
      count = count_at(place, side, each)
      is_plainly_nearest(count, seat, heads)
        and has_room(count, heads, counts)
        and laid.rim.is_clear_of(count, piece_room)
    })
      else sided_shifts.first_where(((side, each)) => {
        count = count_at(place, side, each)
        has_room(count, heads, counts) and laid.rim.is_clear_of(count, piece_room)
      })
      else sided_shifts.first_where(((side, each)) => {
        count = count_at(place, side, each)
        has_room(count, heads, counts)
          and count.distance_to(laid.salt) >= piece_room
          and laid.rim.surrounds(count, piece_room)
      })
      else sided_shifts[0]
    counts.push(count_at(place, side, shift))
  }

  counts
}

// The side is 1 for clockwise from the guest, and -1 for the other way.
fn count_at(place: Place, side: F64, shift: Shift) -> Vector {
  beside = place.along * (62.0 * side) + place.inward() * 6.0
  turned = beside * shift.around.cos() + beside.turned_right() * (shift.around.sin() * side)
  head_at(place) + turned.with_length(beside.length() + shift.away)
}

fn count_area(count: Vector) -> Area {
  Area { middle: count, half: Vector { x: count_radius, y: count_radius } }
}

fn has_room(count: Vector, heads: [Vector], others: [Vector]) -> Bool {
  heads.all(head => head.distance_to(count) >= half_shoulders + count_radius)
    and others.all(other => other.distance_to(count) >= 2.0 * count_radius + 4.0)
    and count_area(count).is_free([])
}

fn is_plainly_nearest(point: Vector, seat: Int, heads: [Vector]) -> Bool {
  heads.count(head => head.distance_to(point) < 1.25 * heads[seat].distance_to(point)) == 1
}

// The middle of each guest's name. It goes behind them, or else as near to there as it's clear.
pub fn names_at(laid: Setting, counts: [Vector], least_size: F64) -> List<Vector> {
  scale = max(least_size / usual_name_size, 1.0)
  var taken = counts.map(count_area)
  for seat, place in laid.seats {
    // In a crowd, it matters more that a name can be read than whom it's beside.
    shift = shifts.first_where(each => {
      area = name_area(seat, place, scale, each)
      area.is_free(taken) and area.is_beside(seat, laid.seats) and area.is_on_floor(seat, laid)
    })
      else shifts.first_where(each => {
        area = name_area(seat, place, scale, each)
        area.is_free(taken) and area.is_on_floor(seat, laid)
      })
      else shifts.first_where(each => name_area(seat, place, scale, each).is_free(taken))
      else Shift {}
    taken.push(name_area(seat, place, scale, shift))
  }

  taken[counts.size..].map(area => area.middle)
}

// How far a name or a count is moved round its guest, in radians, and away from them.
data Shift { around: F64 = 0.0, away: F64 = 0.0 }

const shifts = all_shifts()
const sided_shifts = shifts.flat_map(shift => [(1.0, shift), (-1.0, shift)])

// The smallest come first.
fn all_shifts() -> List<Shift> {
  var all = List<Shift>()
  for away in 0..=120 by 12 {
    for degrees in -170..=180 by 10 {
      all.push(Shift { around: F64(degrees).to_radians(), away: F64(away) })
    }
  }

  all.sorted_by(shift => (30.0 * shift.around.abs() + shift.away).ordered_bits())
}

// A name needs more room to the left or right of its guest, where it's end on.
fn name_area(seat: Int, place: Place, scale: F64, shift: Shift) -> Area {
  direction = place.along * shift.around.sin() - place.inward() * shift.around.cos()
  Area {
    middle: head_at(place)
      + direction * (39.0 + (10.0 + 13.0 * direction.x.abs()) * scale + shift.away),
    half: Vector { x: half_letter * F64(Guest.at(seat).label.size), y: half_line } * scale,
  }
}

// An upright rectangle, which reaches `half` each way from its middle.
data Area { middle: Vector, half: Vector }

// Whether it's within the picture, and meets none of the others.
fn Area.is_free(self, others: [Area]) -> Bool {
  @middle.x.abs() + @half.x <= drawing.width / 2.0
    and @middle.y.abs() + @half.y <= drawing.height / 2.0
    and others.all(
      other => @gap_to(other.middle).x > other.half.x or @gap_to(other.middle).y > other.half.y
    )
}

// Whether it's off the table, and covers no other guest and nobody's hands.
fn Area.is_on_floor(self, seat: Int, laid: Setting) -> Bool {
  for other, place in laid.seats {
    if @gap_to(place.at).length() < body_radius { return false }
    if other != seat and @gap_to(head_at(place)).length() < body_radius { return false }
  }

  laid.rim.is_clear_of(@middle, rim.thickness + @half.y)
}

// Whether all of it is nearest to this guest.
fn Area.is_beside(self, seat: Int, seats: [Place]) -> Bool {
  own = head_at(seats[seat])
  seats.all(place => {
    head = head_at(place)
    corner = @middle
      + Vector { x: @half.x.copysign(head.x - own.x), y: @half.y.copysign(head.y - own.y) }
    corner.distance_to(head) >= corner.distance_to(own)
  })
}

// How far outside it a point is, across and down.
fn Area.gap_to(self, point: Vector) -> Vector {
  Vector {
    x: max((point.x - @middle.x).abs() - @half.x, 0.0),
    y: max((point.y - @middle.y).abs() - @half.y, 0.0),
  }
}
