// The table as the host has it now. A change is first tried, as often as a drag likes, and then
// kept.
import extra/undo
import ../rules/curve { Curve }
import ../rules/dinners { Dinner }
import ../rules/plan { Plan, Spot }
import ../rules/rim { Refusal }
import ../rules/setting { Setting }
import ../rules/shape
import ./playback
import ./progress

const first_plan = Plan {
  shape: :ellipse,
  salt: Spot { x: -40, y: 150 },
  aim: 820,
  guests: 6,
  reach: 90,
  bounces: 48,
}

// A rim that was asked for and couldn't be built.
pub data Refused { curves: List<Curve>, why: Refusal }

// This is none at the open table, where anything may be changed.
pub var dinner: Dinner? = none

pub var laid = lay(progress.open_table else first_plan)
pub var kept = @laid.plan
pub var refused: Refused? = none
pub var history = undo.History<Plan>.new()

pub live plan = @laid.plan
pub live outcome = @laid.pass_salt(@plan.aim)

pub live may_bend = @dinner?.may_bend else true
pub live may_move_salt = @dinner?.may_move_salt else true
pub live may_aim = @dinner?.may_aim else true

tested claim if @dinner is some(dinner) { dinner.allows(@plan) and dinner.allows(@kept) }

// A saved plan could have been edited by hand into one that's refused.
fn lay(wanted: Plan) -> Setting {
  Setting.of(wanted) catch _ {
    Setting.of(first_plan) catch _ { panic("the first table is refused") }
  }
}

pub fn open_table() { begin(none, progress.open_table else first_plan) }

// There's one open table. A tab that kept an older one would save that over it at its next change.
pub fn follow_other_tab() {
  if @dinner is none { open_table() }
}

// Choosing the current dinner starts it over, which can be undone.
pub fn open_dinner(chosen: Dinner) {
  if @dinner == chosen {
    change(dinners.opening(chosen))
  } else {
    begin(chosen, dinners.opening(chosen))
  }
}

fn begin(chosen: Dinner?, start: Plan) {
  @dinner = chosen
  @laid = lay(start)
  @kept = @plan
  @history.clear()
  forget_refusal()
  playback.clear()
}

// If the plan is refused, the table stays as it was.
pub fn try_out(wanted: Plan) {
  forget_refusal()
  if wanted == @plan or @dinner?.allows(wanted) == false { return }

  @laid = Setting.of(wanted) catch why {
    @refused = Refused { curves: shape.curves_through(wanted.knots()), why }
    return
  }

  playback.clear()
}

pub fn keep() {
  if @refused is not none { forget_refusal_soon() }
  if @plan == @kept { return }

  @history.record(@kept)
  @kept = @plan
  save()
}

fn save() {
  if @dinner is none { progress.save_open_table(@kept) }
}

pub fn change(wanted: Plan) {
  try_out(wanted)
  keep()
}

pub fn turn(tenths: Int) { change(@plan.turned(tenths)) }

pub fn undo_change() {
  if @history.undo(edit @kept) { return_to_kept() }
}

pub fn redo_change() {
  if @history.redo(edit @kept) { return_to_kept() }
}

fn return_to_kept() {
  try_out(@kept)
  save()
}

pub fn forget_refusal() {
  forget_refusal_soon.stop()
  @refused = none
}

action forget_refusal_soon() {
  restart if running

  await sleep(2500ms)
  @refused = none
}
