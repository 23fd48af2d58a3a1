// The host's hand on the table: a drag, a slide or a held key. Each tries tables for as long as it
// lasts, and the last of them is kept as one step.
import ../rules/bends
import ../rules/grip { Grip }
import ../rules/plan { Plan }
import ../rules/setting { Setting }
import ../rules/vector { Vector }
import ./carpenter
import ./host

data Drag { grip: Grip, from: Vector, before: Setting }

// A pointer that has hold of the table. It has no drag if it's on a slider.
data Grasp { pointer: Int, drag: Drag? = none }

var grasp: Grasp? = none

// The keys that are down and may be changing the table, by their places on the keyboard.
var keys = Set<Text>()

pub var is_mirrored = false

pub live held = @grasp?.drag?.grip
pub live is_key_down = not @keys.is_empty()
pub live is_busy = @grasp is not none or @is_key_down

pub fn set_mirrored(is_on: Bool) { @is_mirrored = is_on }

fn is_loose(grip: Grip) -> Bool {
  match grip {
    :handle(_) => host.may_bend
    :salt => host.may_move_salt
    :aim => host.may_aim
  }
}

pub fn is_held_by(pointer: Int) -> Bool { @grasp?.pointer == pointer }

pub fn press(pointer: Int, point: Vector, slack: F64) {
  grip = Grip.at(host.laid, point, slack, each => is_loose(each)) else return
  take_hold(Grasp { pointer, drag: Drag { grip, from: point, before: host.laid } })
  move(pointer, point)
}

pub fn press_slider(pointer: Int) { take_hold(Grasp { pointer }) }

fn take_hold(wanted: Grasp) {
  // A second finger doesn't take over from the first.
  if @grasp is not none and not is_held_by(wanted.pointer) { return }

  host.keep()
  @grasp = wanted
}

pub fn move(pointer: Int, point: Vector) {
  if not is_held_by(pointer) { return }
  current = @grasp?.drag else return

  // If another tab has changed the table meanwhile, going on with the drag would undo that.
  if current.before.plan != host.kept {
    @grasp = none
    return
  }

  start = current.grip.position(current.before)
  if current.grip is :handle(handle)
      and bends.snap(carpenter.pegs, handle, start, start + point - current.from) is some(peg) {
    host.try_out(peg.plan)
  } else {
    host.try_out(current.grip.dragged(current.before, current.from, point, @is_mirrored))
  }
}

pub fn release(pointer: Int) {
  if not is_held_by(pointer) { return }
  @grasp = none
  settle()
}

pub fn hold_key(event: KeyEvent) {
  if event.repeat { @grasp = none } else { make_way() }
  _ = @keys.add(event.code)
}

pub fn release_key(event: KeyEvent) {
  if not @is_key_down { return }

  // A Mac doesn't report a key that's let go while Command is down.
  if event.key == "Meta" { @keys.clear() } else { _ = @keys.swap_remove(event.code) }
  settle()
}

// Something else is about to change the table. That ends a drag or a slide, and what a held key has
// done so far is a step of its own.
pub fn make_way() {
  @grasp = none
  if @is_key_down { host.keep() }
}

pub fn settle() {
  if not @is_busy { host.keep() }
}

// A screen reader can move a slider with nothing held, and that's a step at once.
pub fn steer(wanted: Plan) {
  if @is_busy { host.try_out(wanted) } else { host.change(wanted) }
}

// An interrupted drag or slide puts everything back.
pub fn cancel() {
  if @grasp is none { return }
  @grasp = none
  host.try_out(host.kept)
}

pub fn interrupt(pointer: Int) {
  if is_held_by(pointer) { cancel() }
}

pub fn nudge(grip: Grip, by: Vector) { steer(grip.moved(host.laid, Vector {}, by, @is_mirrored)) }
pub fn turn(tenths: Int) { steer(host.plan.turned(tenths)) }

// A button or a key that's let go in another window may never be reported.
task let_go_on_leaving {
  loop {
    await Window.wait_for(["blur", "pagehide"])
    cancel()
    if @is_key_down {
      @keys.clear()
      host.keep()
    }
  }
}
