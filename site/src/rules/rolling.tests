import ./plan { BounceCount, Plan }
import ./samples
import ./setting { Setting }
import ./shape { Shape }

test "a roll sets off from the string and the counts that the shot ended with" (
  start: Shape,
  seed: Int,
  party: Plan,
  total: Total,
) {
  set_time_limit(3m)
  longer = after_roll(total) else return
  laid = Setting.of(Plan { ..party, shape: start, pulls: samples.bent(start, seed).pulls })
  (before, after) = (laid.pass_salt_for(party.aim, total), laid.pass_salt_for(party.aim, longer))
  expect before.shot.legs.size == total and after.shot.legs.size == longer

  ended = before.shot.length()
  expect after.shot.trail(ended)[..total + 1] == before.shot.trail(F64.infinity())
  expect after.counts_after(ended) == before.counts()
  expect after.counts_after(after.shot.length()) == after.counts()
}

test "a longer shot is the one that a table with that many bounces would have" (
  party: Plan,
  bounces: BounceCount,
) {
  plan = party.reshaped(party.shape)
  rolled = Setting.of(plan).pass_salt_for(plan.aim, bounces)
  expect rolled == Setting.of(Plan { ..plan, bounces }).pass_salt(plan.aim)
}
