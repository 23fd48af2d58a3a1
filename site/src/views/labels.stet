// Where each guest's head, count and name are drawn.
import ../rules/guests { Guest }
import ../rules/rim { Place }
import ../rules/setting { Setting }
import ../rules/vector { Vector }
import ./drawing

// guest.css draws names and counts larger on a phone, and these leave room for that. A name that's
// larger still gets room in proportion.
const usual_name_size = 25.8
const half_letter = 8.5
const half_line = 16.0
const count_radius = 26.0

const body_radius = 28.0
const half_shoulders = 36.0

// How far a count keeps from a handle or the salt, either of which can be anywhere on the rim.
const piece_room = 24.0 + count_radius

// The size at which a name is 11 pixels in a picture that fills the window, even beside a
// scrollbar.
pub fn least_name_size(window_width: Int) -> F64 {
  11.0 * drawing.width / F64(max(window_width - 16, 1))
}

// From the rim to the middle of a head. guest.stet draws the hands 49 in front of that, which rests
// them on the middle of the wood.
const head_to_rim = 58.0

pub fn head_at(place: Place) -> Vector { place.at - place.inward() * head_to_rim }

// What a count settles for, best first. Each is tried at every shift before the next.
type CountFit = by_its_guest | anywhere_on_floor | on_cloth

// The middle of each guest's count. It goes beside them, on their other side if need be, or else as
// near to there as it's clear.
pub fn counts_at(laid: Setting) -> List<Vector> {
  heads = laid.seats.map(head_at)
  var counts = List<Vector>()
  for seat in 0..laid.seats.size { counts.push(place_count(seat, laid, heads, counts)) }
  counts
}

fn place_count(seat: Int, laid: Setting, heads: [Vector], others: [Vector]) -> Vector {
  place = laid.seats[seat]
  for fit in CountFit.all {
    for (side, shift) in sided_shifts {
      count = count_at(place, side, shift)
      if not has_room(count, heads, others) { continue }

      is_good_enough = match fit {
        :by_its_guest =>
          is_plainly_nearest(count, seat, heads) and laid.rim.is_clear_of(count, piece_room)
        // This gives up being nearest, but its color still says whose it is.
        :anywhere_on_floor => laid.rim.is_clear_of(count, piece_room)
        // This gives up the floor, since deep in a notch there may be no room there.
        :on_cloth =>
          count.distance_to(laid.salt) >= piece_room and laid.rim.surrounds(count, piece_room)
      }

      if is_good_enough { return count }
    }
  }

  // With no room anywhere, it stays in its usual place.
  count_at(place, 1.0, Shift {})
}

// A count's usual place is where it would touch its guest's shoulder, and then a little toward the
// table, which leaves it just clear.
const count_aside = half_shoulders + count_radius
const count_forward = 6.0

// The side is 1 for clockwise from the guest, and -1 for the other way.
fn count_at(place: Place, side: F64, shift: Shift) -> Vector {
  beside = place.along * (count_aside * side) + place.inward() * count_forward
  turned = beside * shift.around.cos() + beside.turned_right() * (shift.around.sin() * side)
  head_at(place) + turned.with_length(beside.length() + shift.away)
}

fn count_area(count: Vector) -> Area {
  Area { middle: count, half: Vector { x: count_radius, y: count_radius } }
}

fn has_room(count: Vector, heads: [Vector], others: [Vector]) -> Bool {
  heads.all(head => head.distance_to(count) >= half_shoulders + count_radius)
    and others.all(other => other.distance_to(count) >= 2.0 * count_radius + 4.0)
    and count_area(count).is_free([])
}

// A count that's almost as near to a neighbor would look like theirs, so every other head has to be
// at least this many times as far.
const plainly_farther = 1.25

fn is_plainly_nearest(point: Vector, seat: Int, heads: [Vector]) -> Bool {
  heads.count(head => head.distance_to(point) < plainly_farther * heads[seat].distance_to(point))
    == 1
}

// What a name settles for, best first. In a crowd, it matters more that it can be read than whom
// it's beside.
type NameFit = by_its_guest | anywhere_on_floor | anywhere

// The middle of each guest's name. It goes behind them, or else as near to there as it's clear.
pub fn names_at(laid: Setting, counts: [Vector], least_size: F64) -> List<Vector> {
  scale = max(least_size / usual_name_size, 1.0)
  var taken = counts.map(count_area)
  for seat in 0..laid.seats.size { taken.push(place_name(seat, laid, scale, taken)) }
  taken[counts.size..].map(area => area.middle)
}

fn place_name(seat: Int, laid: Setting, scale: F64, taken: [Area]) -> Area {
  place = laid.seats[seat]
  for fit in NameFit.all {
    for shift in shifts {
      area = name_area(seat, place, scale, shift)
      if not area.is_free(taken) { continue }

      is_good_enough = match fit {
        :by_its_guest => area.is_beside(seat, laid.seats) and area.is_on_floor(seat, laid)
        // This gives up being nearest to its own guest.
        :anywhere_on_floor => area.is_on_floor(seat, laid)
        // This gives up the floor too, and may cover the table or a guest.
        :anywhere => true
      }

      if is_good_enough { return area }
    }
  }

  // With no room anywhere, it stays in its usual place.
  name_area(seat, place, scale, Shift {})
}

// How far a name or a count is moved round its guest, in radians, and away from them.
data Shift { around: F64 = 0.0, away: F64 = 0.0 }

const shifts = all_shifts()
const sided_shifts = shifts.flat_map(shift => [(1.0, shift), (-1.0, shift)])

// The smallest come first.
fn all_shifts() -> List<Shift> {
  var all = List<Shift>()
  for away in 0..=120 by 12 {
    for degrees in -170..=180 by 10 {
      all.push(Shift { around: F64(degrees).to_radians(), away: F64(away) })
    }
  }

  all.sorted_by(shift => (30.0 * shift.around.abs() + shift.away).ordered_bits())
}

// A name's middle is this far from its guest's: first enough to pass their shoulders or a bun, and
// then room for its own letters, which grows with their size. It needs more of that to the left or
// right of its guest, where it's end on.
const past_guest = 39.0
const letter_room = 10.0
const end_on_room = 13.0

fn name_area(seat: Int, place: Place, scale: F64, shift: Shift) -> Area {
  direction = place.along * shift.around.sin() - place.inward() * shift.around.cos()
  distance = past_guest + (letter_room + end_on_room * direction.x.abs()) * scale + shift.away
  Area {
    middle: head_at(place) + direction * distance,
    half: Vector { x: half_letter * F64(Guest.at(seat).label.size), y: half_line } * scale,
  }
}

// An upright rectangle, which reaches `half` each way from its middle.
data Area { middle: Vector, half: Vector }

// Whether it's within the picture, and meets none of the others.
fn Area.is_free(self, others: [Area]) -> Bool {
  @middle.x.abs() + @half.x <= drawing.width / 2.0
    and @middle.y.abs() + @half.y <= drawing.height / 2.0
    and others.all(
      other => @gap_to(other.middle).x > other.half.x or @gap_to(other.middle).y > other.half.y
    )
}

// Whether it's off the table, and covers no other guest and nobody's hands.
fn Area.is_on_floor(self, seat: Int, laid: Setting) -> Bool {
  for other, place in laid.seats {
    if @gap_to(place.at).length() < body_radius { return false }
    if other != seat and @gap_to(head_at(place)).length() < body_radius { return false }
  }

  laid.rim.is_clear_of(@middle, rim.thickness + @half.y)
}

// Whether all of it is nearest to this guest.
fn Area.is_beside(self, seat: Int, seats: [Place]) -> Bool {
  own = head_at(seats[seat])
  seats.all(place => {
    head = head_at(place)
    corner = @middle
      + Vector { x: @half.x.copysign(head.x - own.x), y: @half.y.copysign(head.y - own.y) }
    corner.distance_to(head) >= corner.distance_to(own)
  })
}

// How far outside it a point is, across and down.
fn Area.gap_to(self, point: Vector) -> Vector {
  Vector {
    x: max((point.x - @middle.x).abs() - @half.x, 0.0),
    y: max((point.y - @middle.y).abs() - @half.y, 0.0),
  }
}
