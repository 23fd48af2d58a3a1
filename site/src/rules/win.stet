// The proof that a dinner has been made fair. Nothing is marked as won without one.
import ./dinners { Dinner }
import ./setting { Setting }

pub type Win { pub readonly dinner: Dinner, laid: Setting }
  claim @dinner.allows(@laid.plan)
  claim @laid.pass_salt(@laid.plan.aim).verdict is :fair
  // If the salt may not be moved, the winning shot began at its opening spot.
  claim @dinner.may_move_salt
    or identical(@laid.pass_salt(@laid.plan.aim).shot.start, dinners.opening(@dinner).salt.vector())

pub fn Win.of(dinner: Dinner, laid: Setting) -> Win? {
  claim (result is not none)
    == (dinner.allows(laid.plan)
      and not dinner.is_unglued(laid)
      and laid.pass_salt(laid.plan.aim).verdict is :fair)
  claim if result is some(win) { win.dinner == dinner and identical(win.laid, laid) }

  if not dinner.allows(laid.plan) or dinner.is_unglued(laid) { return none }
  if laid.pass_salt(laid.plan.aim).verdict is not :fair { return none }
  Win { dinner, laid }
}

// The list of dinners that have been won, after one more win.
pub fn Win.add_to(self, edit won: List<Dinner>) {
  claim won == if (old won).has(@dinner) { old won } else { old won + [@dinner] }

  if not won.has(@dinner) { won.push(@dinner) }
}
