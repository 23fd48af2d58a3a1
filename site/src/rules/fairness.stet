// Judges a dinner by how many visits each guest had. Guests are known by their seat numbers.

pub type Verdict = fair | left_out(seats: List<Int>) | uneven(favored: Int, slighted: Int)

// Dinner is fair when all counts are positive and differ by at most one.
pub fn judge(counts: [Size]) -> Verdict {
  require not counts.is_empty()

  spec is_everyone_visited = every count in counts { count > 0 }
  spec is_even = every a in counts {
    every b in counts { a - b <= 1 }
  }

  claim (result is :fair) == (is_everyone_visited and is_even)
  claim (result is :left_out(_)) == not is_everyone_visited

  // Nobody is named in a complaint who has no cause for it, and nobody who was missed goes unnamed.
  claim if result is :left_out(seats) {
    every seat in 0..counts.size { seats.has(seat) == (counts[seat] == 0) }
  }

  // Everyone who's named is at the table, and is named once, in the order that they sit.
  claim if result is :left_out(seats) {
    (every seat in seats { 0 <= seat < counts.size }) and every later in 0..seats.size {
      every earlier in 0..later { seats[earlier] < seats[later] }
    }
  }

  claim if result is :uneven(favored, slighted) {
    0 <= favored < counts.size
      and 0 <= slighted < counts.size
      and every count in counts { counts[slighted] <= count <= counts[favored] }
  }

  var missed = List<Int>(), favored = 0, slighted = 0
  for seat, count in counts {
    if count == 0 { missed.push(seat) }
    if count > counts[favored] { favored = seat }
    if count < counts[slighted] { slighted = seat }
  }

  if not missed.is_empty() { return :left_out(missed) }
  if counts[favored] - counts[slighted] > 1 { :uneven(favored, slighted) } else { :fair }
}

// Whether this guest has cause to complain.
pub fn is_slighted(counts: [Size], seat: Int) -> Bool {
  require 0 <= seat < counts.size

  counts[seat] == 0 or counts.any(count => count > counts[seat] + 1)
}

// What the guests' faces say always agrees with the verdict.
pub proof fn fair_means_nobody_is_slighted(counts: [Size]) {
  require not counts.is_empty()
  claim (judge(counts) is :fair) == every seat in 0..counts.size { not is_slighted(counts, seat) }
}
