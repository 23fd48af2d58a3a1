// Picking a dinner up from what the browser holds, which may have been edited by hand.
import ./dinners { Dinner }
import ./history { History, Step }
import ./plan { Plan }

// A saved dinner gives way to its opening unless it can be played on.
pub fn history_of(dinner: Dinner, saved: History?) -> History {
  claim every plan in result.all() { dinner.allows(plan) }
  claim result
    == if saved is some(kept)
        and (every plan in kept.all() { dinner.allows(plan) })
        and (dinner.lay(kept.plan) succeeds) {
          kept
        } else {
          History(dinners.opening(dinner))
        }

  if saved is some(kept)
      and kept.holds_only(plan => dinner.allows(plan))
      and can_lay(dinner, kept.plan) {
    return kept
  }

  History(dinners.opening(dinner))
}

// Building a thousand tables would be too slow, so each is only tried when a step leads to it. If
// it can't be laid, that one alone gives way, and the steps on both sides of it are kept.
pub fn after_step(dinner: Dinner, saved: History?, step: Step) -> History {
  var latest = history_of(dinner, saved)
  latest.go(step)
  if not can_lay(dinner, latest.plan) { latest.overwrite(dinners.opening(dinner)) }
  latest
}

fn can_lay(dinner: Dinner, plan: Plan) -> Bool {
  _ = dinner.lay(plan) catch _ { return false }
  true
}
