// The host's hand. Every change that's made in this tab comes through here, and this file alone
// decides when it becomes a step of Undo.
//
// A gesture tries tables for as long as it lasts. The last of them is kept as one step, once no
// pointer has hold of the table and no key is down.
//
//   Gesture      Begins in     Is kept by             Is put back by
//   a drag       begin_drag    release                interrupt, leaving or Escape
//   a slide      begin_slide   release                interrupt or leaving
//   a held key   hold_key      release_key, leaving   nothing, though Undo takes it back
//
// Leaving is when the window loses the focus or the page goes. Anything else that changes the
// table, such as a click, Undo or a link, first calls cut_in.
import ../rules/bends
import ../rules/dinners { Dinner }
import ../rules/grip { Grip }
import ../rules/history { Step }
import ../rules/plan { Plan }
import ../rules/setting { Setting }
import ../rules/vector { Vector }
import ./carpenter
import ./host

data Drag { grip: Grip, from: Vector, before: Setting }
type Gesture = drag(Drag) | slide

// The one pointer that has hold of the table.
data Grasp { pointer: Int, gesture: Gesture }

var grasp: Grasp? = none

// The keys that are down and may be changing the table, by their places on the keyboard.
var keys = Set<Text>()

pub var is_mirrored = false

pub live dragged: Grip? = if @grasp?.gesture is some(:drag(drag)) { drag.grip } else { none }
live is_key_down = not @keys.is_empty()
pub live is_busy = @grasp is not none or @is_key_down

// What a held key has done isn't a step yet, but Undo would cut in and make it one.
pub live can_undo = host.history.can_undo() or (@is_key_down and host.plan != host.kept)

pub fn set_mirrored(is_on: Bool) { @is_mirrored = is_on }

// A pointer, in a drag or a slide

fn take_hold(pointer: Int, gesture: Gesture) {
  // A second finger doesn't take over from the first.
  if @grasp is not none and not is_held_by(pointer) { return }

  // This is the table that the gesture can be put back to.
  host.keep()
  @grasp = Grasp { pointer, gesture }
}

fn is_held_by(pointer: Int) -> Bool { @grasp?.pointer == pointer }

pub fn release(pointer: Int) {
  if not is_held_by(pointer) { return }
  @grasp = none
  keep_unless_busy()
}

pub fn interrupt(pointer: Int) {
  if is_held_by(pointer) { put_back() }
}

pub fn put_back() {
  if @grasp is none { return }
  @grasp = none
  host.try_out(host.kept)
}

// Drags

pub fn begin_drag(pointer: Int, point: Vector, slack: F64) {
  grip = Grip.at(host.laid, point, slack, each => is_loose(each)) else return
  take_hold(pointer, :drag(Drag { grip, from: point, before: host.laid }))
  drag_to(pointer, point)
}

fn is_loose(grip: Grip) -> Bool {
  match grip {
    :handle(_) => host.may_bend
    :salt => host.may_move_salt
    :aim => host.may_aim
  }
}

pub fn drag_to(pointer: Int, point: Vector) {
  if not is_held_by(pointer) { return }
  some(:drag(current)) = @grasp?.gesture else return

  // If another tab has changed the table meanwhile, going on with the drag would undo that.
  if current.before.plan != host.kept {
    @grasp = none
    return
  }

  start = current.grip.position(current.before)
  if current.grip is :handle(handle)
      and bends.snap(carpenter.pegs, handle, start, start + point - current.from) is some(peg) {
    host.try_out(peg.plan)
  } else {
    host.try_out(current.grip.dragged(current.before, current.from, point, @is_mirrored))
  }
}

// Slides

// In pixels. A browser has chosen whether to scroll by the time that a finger has gone this far.
const least_slide = 16.0

// A finger on a slider that may yet turn out to be scrolling, and the amount that it's on.
data Landing { pointer: Int, x: F64, y: F64, amount: Int? = none }

// What's on a slider. The browser moves a slider for any pointer, and doesn't say for which. Once
// it's decided whether a pointer is sliding, only the grasp says whether it has hold of the table.
type Contact = nothing | undecided(Landing) | decided(pointer: Int)

// Stands between one slider and the table. The browser moves a slider as soon as it's touched. That
// only reaches the table once the finger has slid along the track or been lifted, so a swipe that
// scrolls changes nothing.
pub helper slider(on.slide: Int) {
  var contact = Contact.nothing

  pub fn press(event: PointerEvent) {
    if event.button != 0 { return }
    @contact = :undecided(Landing { pointer: event.id, x: event.client_x, y: event.client_y })
    if not event.touch and not event.pen { begin_slide(event.id) }
  }

  pub fn move(event: PointerEvent) {
    :undecided(from) = @contact else return
    (across, down) = ((event.client_x - from.x).abs(), (event.client_y - from.y).abs())
    if across >= least_slide and across > down { begin_slide(event.id) }
  }

  // A tap is a whole slide, which `release` hears of next, and keeps.
  pub fn lift(pointer: Int) {
    begin_slide(pointer)
    forget_pointer()
  }

  fn begin_slide(pointer: Int) {
    :undecided(landing) = @contact else return
    if landing.pointer != pointer { return }
    @contact = :decided(pointer)
    take_hold(pointer, :slide)
    if landing.amount is some(wanted) { ask_for(wanted) }
  }

  pub fn ask_for(wanted: Int) {
    match @contact {
      :undecided(landing) => @contact = :undecided(Landing { ..landing, amount: wanted })
      :decided(pointer) => if is_held_by(pointer) or @is_key_down { on.slide(wanted) }
      :nothing => on.slide(wanted)
    }
  }

  // The browser has taken the pointer, as it does to scroll. It can go on moving the slider until
  // the touch ends, so the pointer isn't forgotten yet.
  pub fn lose_to_browser() {
    if @contact is :undecided(landing) { @contact = :decided(landing.pointer) }
  }

  pub fn forget_pointer() { @contact = :nothing }
}

// Held keys

// A repeat ends a drag or a slide, as a first press does, but doesn't begin another step.
pub fn hold_key(event: KeyEvent) {
  if event.repeat { @grasp = none } else { cut_in() }
  _ = @keys.add(event.code)
}

const slider_keys: List<Text> = [
  "ArrowLeft", "ArrowRight", "ArrowUp", "ArrowDown", "PageUp", "PageDown", "Home", "End",
]

pub fn hold_slider_key(event: KeyEvent) {
  if slider_keys.has(event.key) { hold_key(event) }
}

pub fn release_key(event: KeyEvent) {
  if not @is_key_down { return }

  // A Mac doesn't report a key that's let go while Command is down.
  if event.key == "Meta" { @keys.clear() } else { _ = @keys.swap_remove(event.code) }
  keep_unless_busy()
}

pub fn nudge(grip: Grip, by: Vector) { steer(grip.moved(host.laid, Vector {}, by, @is_mirrored)) }
pub fn turn(tenths: Int) { steer(host.plan.turned(tenths)) }

// Any gesture

// This is how a slide or a key tries a table. A screen reader can move a slider with nothing held,
// and that's a step at once.
pub fn steer(wanted: Plan) {
  host.try_out(wanted)
  keep_unless_busy()
}

fn keep_unless_busy() {
  if not @is_busy { host.keep() }
}

// A button or a key that's let go in another window may never be reported.
task let_go_on_leaving {
  loop {
    await Window.wait_for(["blur", "pagehide"])
    put_back()
    if @is_key_down {
      @keys.clear()
      host.keep()
    }
  }
}

// Everything else

// What a held key has done so far is a step of its own. A drag or a slide ends with no step, so
// what it has tried is built on or replaced by whatever comes next.
fn cut_in() {
  @grasp = none
  if @is_key_down { host.keep() }
}

// If a key is being held, the rest of that hold joins this step, so that it doesn't make two.
pub fn change(wanted: Plan) {
  cut_in()
  host.try_out(wanted)
  keep_unless_busy()
}

// This doesn't wait for a held key, so its caller can look for the step at once.
pub fn change_and_keep(wanted: Plan) {
  cut_in()
  host.try_out(wanted)
  host.keep()
}

pub fn undo() { retrace(:undo) }
pub fn redo() { retrace(:redo) }

fn retrace(step: Step) {
  cut_in()
  host.retrace(step)
}

pub fn go_to_open_table() { go_to(none) }

// Choosing the current dinner starts it over, which can be undone.
pub fn choose_dinner(chosen: Dinner) {
  if host.dinner == chosen { change(dinners.opening(chosen)) } else { go_to(chosen) }
}

fn go_to(chosen: Dinner?) {
  cut_in()
  host.go_to(chosen)
}
