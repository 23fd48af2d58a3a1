// The sentences that the page makes up from what's happened.
import ../rules/fairness { Verdict }
import ../rules/guests { Guest }
import ../rules/rim { Fault }

pub fn explain(verdict: Verdict, counts: [Size]) -> Text {
  (fewest, most) = (counts.min() else 0, counts.max() else 0)
  match verdict {
    :fair if fewest == most => "Every guest had {visits(most)}."
    :fair => "Every guest had {fewest} or {most} visits."
    :left_out(seats) if seats.size == counts.size => "The salt never came within anyone's reach."
    :left_out(seats) => "The salt never reached {names(seats)}."
    :uneven(favored, slighted) =>
      "{names([favored])} had {visits(most)}, and {names([slighted])} only {fewest}."
  }
}

// Anyone can see whom the chalk line misses, but only the butler can tell whether it's even.
pub fn forecast(verdict: Verdict, guests: Int, asks_butler: Bool) -> Text {
  match verdict {
    :left_out(seats) if seats.size == guests => "This line won't reach anyone."
    :left_out(seats) => "This line won't reach {names(seats)}."
    _ if not asks_butler => "This line reaches everyone. Will it favor anyone?"
    :fair => "The butler nods. This line is fair."
    :uneven(favored, slighted) =>
      "The butler frowns. This line favors {names([favored])} over {names([slighted])}."
  }
}

pub fn pattern(twin_parts_at: Int?) -> Text {
  match twin_parts_at {
    none =>
      "A steady pattern. Aimed 0.001° to the right, the salt would have drawn much the same one."
    some(bounce) =>
      "A scatter. Aimed 0.001° to the right, the salt would have strayed by bounce {bounce}."
  }
}

pub fn fair_bends(count: Int) -> Text {
  match count {
    0 => "No single bend is fair from here."
    1 => "1 bend is fair from here."
    else => "{count.with_commas()} bends are fair from here."
  }
}

pub table reason(fault: Fault) -> Str {
  :crosses_itself => "The rim would cross itself."
  :kinked         => "The rim can't bend that sharply."
  :pinched        => "The rim would run into itself."
  :inside_out     => "That would turn the table inside out."
  :too_large      => "That would leave no room for the chairs."
  :pushes_salt    => "The rim would push the glued saltcellar."
}

fn visits(count: Int) -> Text { count.with_noun("visit", "visits") }

fn names(seats: [Int]) -> Text {
  all = seats.map(seat => Guest.at(seat).label)
  if all.size <= 1 { return all.join("") }
  "{all[..all.size - 1].join(", ")} or {all[all.size - 1]}"
}

expect explain(:fair, [1, 1]) == "Every guest had 1 visit."
expect explain(:fair, [5, 4, 5]) == "Every guest had 4 or 5 visits."
expect explain(:left_out([1]), [2, 0]) == "The salt never reached Bo."
expect explain(:left_out([0, 1, 3]), [0, 0, 7, 0]) == "The salt never reached Ada, Bo or Dev."
expect explain(:left_out([0, 1]), [0, 0]) == "The salt never came within anyone's reach."
expect explain(:uneven(2, 0), [1, 2, 6]) == "Cleo had 6 visits, and Ada only 1."

expect fair_bends(1) == "1 bend is fair from here."
expect fair_bends(1435) == "1,435 bends are fair from here."

expect forecast(:fair, 3, false) == forecast(:uneven(2, 0), 3, false)
expect forecast(:fair, 3, true) == "The butler nods. This line is fair."
expect forecast(:uneven(2, 0), 3, true) == "The butler frowns. This line favors Cleo over Ada."
