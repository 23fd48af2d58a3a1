// The table as the host has it now. A change is first tried, as often as a drag likes, and then
// kept. hand.stet decides when, so the rest of the page changes the table through that.
import ../rules/curve { Curve }
import ../rules/dinners { Dinner }
import ../rules/history { Step }
import ../rules/plan { Plan }
import ../rules/rim { Refusal }
import ../rules/setting { Setting }
import ../rules/shape
import ./butler
import ./carpenter
import ./hand
import ./playback
import ./progress { first_plan }

// A rim that was asked for and couldn't be built.
pub data Refused { curves: List<Curve>, why: Refusal }

// This is none at the open table, where anything may be changed.
pub var dinner: Dinner? = none

pub var laid = lay_or_use_first_table(progress.open_table_history.plan)
pub var refused: Refused? = none

pub live history = if @dinner is some(dinner) {
  progress.history_of(dinner)
} else {
  progress.open_table_history
}

pub live kept = @history.plan
pub live plan = @laid.plan

// The table's own shot, which is never rolled on.
pub live own_outcome = @laid.pass_salt(@plan.aim)

pub live may_bend = @dinner?.may_bend else true
pub live may_move_salt = @dinner?.may_move_salt else true
pub live may_aim = @dinner?.may_aim else true

tested claim if @dinner is some(dinner) { dinner.allows(@plan) and dinner.allows(@kept) }
tested claim @may_move_salt or @laid.salt == @plan.salt.vector()

// Once nothing has hold of the table, it's the one that a reload would lay.
tested claim hand.is_busy or @plan == @kept or @plan == lay_or_use_first_table(@kept).plan

tested claim if @dinner is some(dinner) and (butler.is_asked or carpenter.is_asked) {
  progress.standing_of(dinner) != :unhelped
}

fn lay_or_refuse(wanted: Plan) -> Setting {
  if @dinner is some(dinner) { dinner.lay(wanted) } else { Setting.of(wanted) }
}

// A saved plan could have been edited by hand into one that's refused.
fn lay_or_use_first_table(wanted: Plan) -> Setting {
  Setting.of(wanted) catch _ {
    Setting.of(first_plan) catch _ { panic("the first table is refused") }
  }
}

// There's one of each table, so every tab that's at it shows the same one.
pub fn follow_other_tab(changed: Dinner?) {
  if @dinner == changed { go_to(changed) }
}

pub fn go_to(chosen: Dinner?) {
  // Help that came along from another table would cost this one its star.
  if chosen != @dinner {
    butler.set_asked(false)
    carpenter.set_asked(false)
  }

  @dinner = chosen
  @laid = lay_or_use_first_table(@kept)
  forget_refusal()
  playback.clear()
}

// If the plan is refused, the table stays as it was.
pub fn try_out(wanted: Plan) {
  forget_refusal()
  if wanted == @plan or @dinner?.allows(wanted) == false { return }

  @laid = lay_or_refuse(wanted) catch why {
    @refused = Refused { curves: shape.curves_through(wanted.knots()), why }
    return
  }

  playback.clear()
}

pub fn keep() {
  if @refused is not none { forget_refusal_soon() }
  if @plan != @kept { take_step(:keep(@plan)) }
}

pub fn retrace(step: Step) {
  forget_refusal()
  take_step(step)
}

// Saving may first find a step of another tab's and lay that, so even a new table is laid afresh.
fn take_step(step: Step) {
  progress.save_step(@dinner, step)
  if @plan != @kept { try_out(@kept) }
}

pub fn forget_refusal() {
  forget_refusal_soon.stop()
  @refused = none
}

action forget_refusal_soon() {
  restart if running

  await sleep(2500ms)
  @refused = none
}
