// Where each guest's head, count and name are drawn.
import ../rules/guests { Guest }
import ../rules/rim { Place }
import ../rules/vector { Vector }
import ./drawing

// guest.css draws names and counts largest on a phone, and these leave room for that.
const half_letter = 8.5
const half_line = 16.0
const count_radius = 26.0

const body_radius = 28.0

pub fn head_at(place: Place) -> Vector { place.at - place.inward() * 58.0 }

pub fn count_at(place: Place) -> Vector {
  head_at(place) + place.along * 62.0 + place.inward() * 6.0
}

// The middle of each guest's name. It goes behind them, or else as near to there as it's clear.
pub fn names_at(seats: [Place]) -> List<Vector> {
  var taken = seats.map(place => Area {
    middle: count_at(place),
    half: Vector { x: count_radius, y: count_radius },
  })

  for seat, place in seats {
    // In a crowd, it matters more that a name can be read than whom it's beside.
    shift = shifts.first_where(each => {
      area = name_area(seat, place, each)
      area.is_free(taken) and area.is_beside(seat, seats)
    })
      else shifts.first_where(each => name_area(seat, place, each).is_free(taken))
      else Shift {}
    taken.push(name_area(seat, place, shift))
  }

  taken[seats.size..].map(area => area.middle)
}

// How far a name is moved round its guest, in radians, and away from them.
data Shift { around: F64 = 0.0, away: F64 = 0.0 }

const shifts = all_shifts()

// The smallest come first.
fn all_shifts() -> List<Shift> {
  var all = List<Shift>()
  for away in 0..=120 by 12 {
    for degrees in -170..=180 by 10 {
      all.push(Shift { around: F64(degrees).to_radians(), away: F64(away) })
    }
  }

  all.sorted_by(shift => (30.0 * shift.around.abs() + shift.away).ordered_bits())
}

// A name needs more room to the left or right of its guest, where it's end on.
fn name_area(seat: Int, place: Place, shift: Shift) -> Area {
  direction = place.along * shift.around.sin() - place.inward() * shift.around.cos()
  Area {
    middle: head_at(place) + direction * (49.0 + 13.0 * direction.x.abs() + shift.away),
    half: Vector { x: half_letter * F64(Guest.at(seat).label.size), y: half_line },
  }
}

// An upright rectangle, which reaches `half` each way from its middle.
data Area { middle: Vector, half: Vector }

// Whether it's within the picture, and meets none of the others.
fn Area.is_free(self, others: [Area]) -> Bool {
  @middle.x.abs() + @half.x <= drawing.width / 2.0
    and @middle.y.abs() + @half.y <= drawing.height / 2.0
    and others.all(
      other => @gap_to(other.middle).x > other.half.x or @gap_to(other.middle).y > other.half.y
    )
}

// Whether all of it is nearest to this guest, and it covers no other guest and nobody's hands.
fn Area.is_beside(self, seat: Int, seats: [Place]) -> Bool {
  own = head_at(seats[seat])
  for other, place in seats {
    if @gap_to(place.at).length() < body_radius { return false }
    if other == seat { continue }

    head = head_at(place)
    corner = @middle
      + Vector { x: @half.x.copysign(head.x - own.x), y: @half.y.copysign(head.y - own.y) }
    if @gap_to(head).length() < body_radius or corner.distance_to(head) < corner.distance_to(own) {
      return false
    }
  }

  true
}

// How far outside it a point is, across and down.
fn Area.gap_to(self, point: Vector) -> Vector {
  Vector {
    x: max((point.x - @middle.x).abs() - @half.x, 0.0),
    y: max((point.y - @middle.y).abs() - @half.y, 0.0),
  }
}
