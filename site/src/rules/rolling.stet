// Rolling on lets a shot that has ended go a little further than its table says.

const bounces_a_roll = 12
const most_bounces = 180

// How many bounces a shot has in all, whether or not it has been rolled on.
pub type Total = Int where 12 <= it <= most_bounces

// This is none if the shot can't be rolled on any further.
pub fn after_roll(total: Total) -> Total? {
  claim (result is none) == (total == 180)
  claim if result is some(longer) {
    longer == if total <= 168 { total + 12 } else { 180 }
  }

  if total == most_bounces { return none }
  min(total + bounces_a_roll, most_bounces)
}

expect after_roll(48) == 60 and after_roll(179) == 180 and after_roll(180) is none
