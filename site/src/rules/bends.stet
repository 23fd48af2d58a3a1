// The bends that the carpenter tries, and the pegs that mark the fair ones.
import ./dinners { Dinner }
import ./grip
import ./plan { Plan, Spot }
import ./setting { Setting }
import ./shape { Handle }
import ./vector { Vector }
import ./win { Win }

const spacing = 10
const farthest = 100
const snap_distance = 12

// Where a handle is moved to, from where it stands.
pub const offsets = all_offsets()

fn all_offsets() -> List<Spot> {
  var all = List<Spot>()
  for y in -farthest..=farthest by spacing {
    for x in -farthest..=farthest by spacing {
      if 0 < x * x + y * y <= farthest * farthest { all.push(Spot { x, y }) }
    }
  }

  all
}

// All that his answer depends on. The dinner is none at the open table.
pub data Question { dinner: Dinner?, plan: Plan, is_mirrored: Bool }

// A fair bend. `plan` is the table after it, and `at` is where the handle lands.
pub type Peg {
  pub readonly question: Question,
  pub readonly handle: Handle,
  pub readonly by: Spot,
  pub readonly plan: Plan,
  pub readonly at: Vector,
}
  claim @plan == @question.bent(@handle, @by)
  claim is_accepted_and_fair(@question.dinner, @plan)
  claim identical(@at, @plan.knots()[@handle].at)

spec fn is_accepted_and_fair(dinner: Dinner?, plan: Plan) -> Bool {
  laid = Setting.of(plan) catch _ { return false }
  laid.pass_salt(plan.aim).verdict is :fair
    and if dinner is some(rules) { rules.allows(plan) and not rules.is_unglued(laid) }
}

fn Peg.of(question: Question, handle: Handle, by: Spot) -> Peg? {
  claim (result is not none) == is_accepted_and_fair(question.dinner, question.bent(handle, by))
  claim if result is some(peg) {
    peg.question == question and peg.handle == handle and peg.by == by
  }

  plan = question.plan.pulled(handle, by.vector(), question.is_mirrored)
  laid = Setting.of(plan) catch _ { return none }
  if question.dinner is some(dinner) and (not dinner.allows(plan) or dinner.is_unglued(laid)) {
    return none
  }

  if laid.pass_salt(plan.aim).verdict is not :fair { return none }
  Peg { question, handle, by, plan, at: laid.knots[handle].at }
}

spec fn Question.bent(self, handle: Handle, by: Spot) -> Plan {
  @plan.pulled(handle, by.vector(), @is_mirrored)
}

pub fn Question.is_fair_unbent(self) -> Bool { Peg.of(self, 0, Spot {}) is not none }

// The fair ones among these bends of one handle.
pub fn Question.pegs_of(self, handle: Handle, tried: [Spot]) -> List<Peg> {
  claim every peg in result {
    peg.question == self and peg.handle == handle and tried.has(peg.by)
  }

  claim every by in tried {
    if is_accepted_and_fair(@dinner, @bent(handle, by)) {
      any peg in result { peg.by == by }
    }
  }

  tried.filter_map(by => Peg.of(self, handle, by))
}

// Nobody follows a peg only to be refused, or to miss the win.
pub proof fn a_peg_wins(peg: Peg, dinner: Dinner, laid: Setting) {
  require peg.question.dinner == dinner, Setting.of(peg.plan) succeeds
  require identical(laid, Setting.of(peg.plan))
  claim (dinner.lay(peg.plan) succeeds) and Win.of(dinner, laid) is not none
}

// The peg of the shortest bend.
pub fn smallest(pegs: [Peg]) -> Peg? {
  claim (result is none) == pegs.is_empty()
  claim if result is some(chosen) {
    (any peg in pegs { identical(peg, chosen) })
      and every peg in pegs { chosen.rank_from(Spot {}) <= peg.rank_from(Spot {}) }
  }

  pegs.min_by(peg => peg.rank_from(Spot {}))
}

// The peg that a handle snaps onto, when it's dragged from `start` toward `wanted`. A handle stops
// short of the wall, so it may be near a peg when the pointer isn't, or the other way round.
pub fn snap(pegs: [Peg], handle: Handle, start: Vector, wanted: Vector) -> Peg? {
  claim if result is some(chosen) {
    chosen.handle == handle and any peg in pegs { identical(peg, chosen) }
  }

  by = Spot.near(wanted - start)
  if by == Spot {} { return none }
  if nearest(pegs, handle, by) is some(peg) { return peg }
  nearest(pegs, handle, Spot.near(grip.within_room(wanted) - start))
}

fn nearest(pegs: [Peg], handle: Handle, by: Spot) -> Peg? {
  pegs
    .filter(peg => peg.handle == handle and peg.rank_from(by).0 <= snap_distance * snap_distance)
    .min_by(peg => peg.rank_from(by))
}

// The nearest peg comes first. Ties go to the first handle, then the higher peg, then the left one.
fn Peg.rank_from(self, by: Spot) -> (Int, Int, Int, Int) {
  (across, down) = (@by.x - by.x, @by.y - by.y)
  (across * across + down * down, @handle, @by.y, @by.x)
}
