// Whatever a gesture takes hold of and however it ends, the table that it leaves is the one that's
// kept, and it's one step at most. A gesture that scrolls changes nothing.
import random { Rng }
import test_tabs { BrowserTab, css, open_tab }
import ./helpers {
  hold_key, leave_window, open_phone, pass_and_skip, piece, position, roll_and_skip, table_shown,
  track_point,
}

with test_tabs

const sliders: List<Text> = ["Guests", "Reach", "Bounces"]
const pieces: List<Text> = ["Top handle", "Right handle", "Lower left handle", "Saltcellar"]

type Part = slider | piece | cloth
type Ending = finger_lifts | touch_is_cancelled | button_is_let_go | window_is_left

// An element, a point of it to take hold of, and three more to go on to.
fn draw_route(tab: BrowserTab, part: Part, edit rng: Rng) -> (Text, List<(F64, F64)>) {
  if part == :slider {
    label = sliders[rng.below(sliders.size)]
    shares = [0.1 + 0.3 * rng.float(), 0.6 + 0.3 * rng.float(), rng.float(), rng.float()]
    return (label, shares.map(share => track_point(tab, label, share)))
  }

  at = position(tab, piece(pieces[rng.below(pieces.size)]))
  (x, y) = if part == :piece { (at.x, at.y) } else { (40.0, -60.0) }
  var route: List<(F64, F64)> = [(x, y)]
  for _ in 0..3 {
    route.push((x + 60.0 * rng.float() - 30.0, y + 60.0 * rng.float() - 30.0))
  }

  (css(".room"), route)
}

fn make_gesture(tab: BrowserTab, target: Str, route: [(F64, F64)], ending: Ending) {
  if ending is :finger_lifts | :touch_is_cancelled {
    tab.finger_down(target, route[0].0, route[0].1)
    for (x, y) in route[1..] { tab.finger_move(target, x, y) }
    if ending == :finger_lifts { tab.finger_up() } else { tab.cancel_touch() }
    return
  }

  tab.point_at(target, route[0].0, route[0].1)
  tab.pointer_down()
  for i, (x, y) in route[1..] {
    if i == 1 and ending == :window_is_left { leave_window(tab) }
    tab.point_at(target, x, y)
  }

  tab.pointer_up()
}

// The other tab only ever sees what's kept.
fn expect_one_step_at_most(tab: BrowserTab, other: BrowserTab, gesture: fn()) {
  (before, saved) = (table_shown(tab), tab.stored(:local, "open-table"))
  gesture()
  after = table_shown(tab)
  expect table_shown(other) == after
  if after == before {
    expect tab.stored(:local, "open-table") == saved
    return
  }

  tab.click("Undo")
  expect table_shown(tab) == before
  tab.click("Redo")
  expect table_shown(tab) == after
}

test "a drag or a slide that's finished is one step, and one that's interrupted changes nothing" {
  set_time_limit(3m)
  var rng = random.new(each(0..2))
  (tab, other) = (open_phone(390, 844), open_tab("/"))
  for part in Part.all {
    for ending in Ending.all {
      (target, route) = draw_route(tab, part, edit rng)
      before = table_shown(tab)
      expect_one_step_at_most(tab, other, () => make_gesture(tab, target, route, ending))
      is_interrupted = ending is :touch_is_cancelled | :window_is_left
      expect (table_shown(tab) == before) == is_interrupted
    }
  }
}

const other_controls: List<Text> = [
  "Egg", "Six dinners", "Turn right 1°", "Mirror my pulls", "Ask the butler",
]

// The finger may wobble before it sets off, and may go as far across as up.
test "a swipe that scrolls changes nothing, wherever it begins and however crooked it is" {
  set_time_limit(3m)
  (width, height, seed) = each((390, 844, 1), (844, 390, 2))
  var rng = random.new(seed)
  tab = open_phone(width, height)
  tab.click("Round")
  tab.click("Undo")
  pass_and_skip(tab)
  roll_and_skip(tab)
  before = (table_shown(tab), tab.screen(), tab.stored(:local, "open-table"))
  for label in sliders + sliders + sliders + other_controls {
    // This brings it into view, and leaves some of the page to scroll to.
    tab.hover(label)
    tab.scroll_by(label, 0.0, -10.0)
    box = tab.bounding_box(label)
    (x, y) = (box.width * (0.2 + 0.6 * rng.float()), box.height * (0.2 + 0.6 * rng.float()))
    (wobble, slant) = [(0.0, 1.0), (0.0, 0.6), (8.0, 0.0), (-5.0, 0.3)][rng.below(4)]
    inward = if box.x + x < F64(width) - 150.0 { 1.0 } else { -1.0 }
    tab.finger_down(label, x, y)
    tab.finger_move(label, x + wobble, y)
    tab.finger_move(label, x + wobble + 64.0 * slant * inward, y - 64.0)
    tab.finger_up()
    expect tab.bounding_box(label).y < box.y
    expect (table_shown(tab), tab.screen(), tab.stored(:local, "open-table")) == before
  }
}

const held_keys: List<Text> = ["left", "right", "up", "down", "pageup", "pagedown", "enter"]

type Meanwhile = nothing | shift_is_held | focus_moves | help_opens | window_is_left

fn make_hold(tab: BrowserTab, key: Str, meanwhile: Meanwhile) {
  hold_key(tab, key, 3)
  match meanwhile {
    :nothing => {}
    :shift_is_held => {
      hold_key(tab, "shift", 1)
      tab.key_repeat(key)
      tab.key_up("shift")
      tab.key_repeat(key)
    }
    :focus_moves => {
      tab.focus("Reach")
      tab.key_repeat(key)
    }
    :help_opens => tab.press("?")
    :window_is_left => leave_window(tab)
  }

  tab.key_up(key)
  if meanwhile == :help_opens { tab.press("escape") }
}

test "one hold of a key is one step at most, wherever the focus is and whatever happens meanwhile" {
  set_time_limit(5m)
  var rng = random.new(each(0..2))
  (tab, other) = (open_tab("/"), open_tab("/"))
  targets = sliders + pieces.map(label => piece(label)) + ["Egg", "Turn right 1°"]
  for target in targets {
    for key in held_keys {
      meanwhile = Meanwhile.all[rng.below(Meanwhile.all.size)]
      tab.focus(target)
      expect_one_step_at_most(tab, other, () => make_hold(tab, key, meanwhile))
    }
  }
}
