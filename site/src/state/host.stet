// The table as the host has it now. A change is first tried, as often as a drag likes, and then
// kept.
import extra/undo
import ../rules/curve { Curve }
import ../rules/plan { Plan, Spot }
import ../rules/rim { Refusal }
import ../rules/setting { Setting }
import ../rules/shape
import ./playback

const first_plan = Plan {
  shape: :ellipse,
  salt: Spot { x: -40, y: 150 },
  aim: 820,
  guests: 6,
  reach: 90,
  bounces: 48,
}

// A rim that was asked for and couldn't be built.
pub data Refused { curves: List<Curve>, why: Refusal }

pub var laid = Setting.of(first_plan) catch _ { panic("the first table is refused") }
pub var kept = first_plan
pub var refused: Refused? = none
pub var history = undo.History<Plan>.new()

pub live plan = @laid.plan
pub live outcome = @laid.pass_salt(@plan.aim)

// If the plan is refused, the table stays as it was.
pub fn try_out(wanted: Plan) {
  forget_refusal()
  if wanted == @plan { return }

  @laid = Setting.of(wanted) catch why {
    @refused = Refused { curves: shape.curves_through(wanted.knots()), why }
    return
  }

  playback.clear()
}

pub fn keep() {
  if @refused is not none { forget_refusal_soon() }
  if @plan == @kept { return }

  @history.record(@kept)
  @kept = @plan
}

pub fn change(wanted: Plan) {
  try_out(wanted)
  keep()
}

pub fn turn(tenths: Int) { change(@plan.turned(tenths)) }

pub fn undo_change() {
  if @history.undo(edit @kept) { try_out(@kept) }
}

pub fn redo_change() {
  if @history.redo(edit @kept) { try_out(@kept) }
}

pub fn forget_refusal() {
  forget_refusal_soon.stop()
  @refused = none
}

action forget_refusal_soon() {
  restart if running

  await sleep(2500ms)
  @refused = none
}
