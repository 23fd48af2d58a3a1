// Rolling on lets a shot that has ended go a little further than its table says.
import ./plan { BounceCount, Plan }
import ./reach
import ./setting { Setting }
import ./shot

const bounces_a_roll = 12
const most_bounces = 180

// How many bounces a shot has in all, whether or not it has been rolled on.
pub type Total = Int where 12 <= it <= most_bounces

// This is none if the shot can't be rolled on any further.
pub fn after_roll(total: Total) -> Total? {
  claim (result is none) == (total == 180)
  claim if result is some(longer) {
    longer == if total <= 168 { total + 12 } else { 180 }
  }

  if total == most_bounces { return none }
  min(total + bounces_a_roll, most_bounces)
}

// Wherever the slider reaches, a roll has the string, visits and verdict that the slider would
// give.
pub proof fn same_as_the_slider(plan: Plan, bounces: BounceCount) {
  spec longer = Plan { ..plan, bounces }

  require Setting.of(plan) succeeds

  claim Setting.of(longer) succeeds
  claim identical(
    Setting.of(plan).pass_salt_for(plan.aim, bounces),
    Setting.of(longer).pass_salt(plan.aim),
  )
}

// Rolling on moves no leg that has been drawn, and takes no visit from anyone.
pub proof fn takes_nothing_back(laid: Setting, total: Total, longer: Total) {
  require after_roll(total) == longer

  require laid.pass_salt_for(laid.plan.aim, total) returns _
  require laid.pass_salt_for(laid.plan.aim, longer) returns _

  spec before = laid.pass_salt_for(laid.plan.aim, total)
  spec after = laid.pass_salt_for(laid.plan.aim, longer)
  claim before.shot.legs.size <= after.shot.legs.size
  claim every i, leg in before.shot.legs { identical(after.shot.legs[i], leg) }
  claim every seat, count in before.counts() { count <= after.counts()[seat] }

  shot.longer_begins_alike(laid.rim, laid.salt, laid.plan.aim * 100_000, total, longer)
  prove every seat in 0..laid.plan.guests {
    laid.reach_of(seat).visits(before.shot).size <= laid.reach_of(seat).visits(after.shot).size
  } by {
    reach.longer_visits_no_less(laid.reach_of(seat), before.shot, after.shot)
  }
}

expect after_roll(48) == 60 and after_roll(179) == 180 and after_roll(180) is none
