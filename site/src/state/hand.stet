// The host's hand on the table: a drag in progress, or a nudge from the keyboard.
import ../rules/bends
import ../rules/grip { Grip }
import ../rules/setting { Setting }
import ../rules/vector { Vector }
import ./carpenter
import ./host

data Drag { grip: Grip, pointer: Int, from: Vector, before: Setting }

var drag: Drag? = none
pub var is_mirrored = false

pub live held = @drag?.grip

pub fn set_mirrored(is_on: Bool) { @is_mirrored = is_on }

fn is_loose(grip: Grip) -> Bool {
  match grip {
    :handle(_) => host.may_bend
    :salt => host.may_move_salt
    :aim => host.may_aim
  }
}

pub fn press(pointer: Int, point: Vector, slack: F64) {
  // A second finger doesn't take over from the first.
  if @drag is some(drag) and drag.pointer != pointer { return }

  host.keep()
  grip = Grip.at(host.laid, point, slack, each => is_loose(each)) else return
  @drag = Drag { grip, pointer, from: point, before: host.laid }
  move(pointer, point)
}

pub fn move(pointer: Int, point: Vector) {
  current = @drag else return
  if current.pointer != pointer { return }

  // If something else has changed the table meanwhile, going on with the drag would undo that.
  if current.before.plan != host.kept {
    @drag = none
    return
  }

  start = current.grip.position(current.before)
  if current.grip is :handle(handle)
      and bends.snap(carpenter.pegs, handle, start, start + point - current.from) is some(peg) {
    host.try_out(peg.plan)
  } else {
    host.try_out(current.grip.dragged(current.before, current.from, point, @is_mirrored))
  }
}

pub fn release(pointer: Int) {
  if @drag?.pointer != pointer { return }
  @drag = none
  host.keep()
}

// An interrupted drag puts everything back.
pub fn cancel() {
  if @drag is none { return }
  @drag = none
  host.try_out(host.kept)
}

pub fn interrupt(pointer: Int) {
  if @drag?.pointer == pointer { cancel() }
}

pub fn nudge(grip: Grip, by: Vector) {
  host.change(grip.moved(host.laid, Vector {}, by, @is_mirrored))
}

// A button that's let go in another window may never be reported.
task cancel_on_blur {
  loop {
    await Window.wait_for(["blur"])
    cancel()
  }
}
