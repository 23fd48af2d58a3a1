// What a drag does to the table, and then how it's kept, put back and undone.
import random { Rng }
import test_tabs { BrowserTab, css, open_tab, wait }
import ./helpers {
  aim, counts, drag, expect_one_step_at_most, hold, is_at, leave_window, link_to, news, open_phone,
  pass_and_skip, piece, point, position, rim_path, sliders, some_pieces, table_shown, track_point,
}

with test_tabs

test "a handle follows the pointer, and stops when it's let go" {
  tab = open_tab("/")
  drag(tab, (405.0, 0.0), (305.0, 40.0))
  point(tab, 100.0, 100.0)
  expect is_at(tab, "Right handle", 300.0, 40.0) and is_at(tab, "Left handle", -400.0, 0.0)
  expect aim(tab) == 82.0
}

test "a handle stops at the wall" {
  tab = open_tab("/")
  drag(tab, (400.0, 0.0), (570.0, 0.0))
  expect is_at(tab, "Right handle", 435.0, 0.0)
}

test "mirrored pulls stretch the round table into an ellipse" {
  tab = open_tab("/")
  tab.click("Round")
  tab.click("Mirror my pulls")
  drag(tab, (290.0, 0.0), (400.0, 0.0))
  expect is_at(tab, "Left handle", -400.0, 0.0) and is_at(tab, "Upper left handle", -282.8, -205.1)
}

test "a press on the cloth aims at that point, and one on the floor does nothing" {
  tab = open_tab("/")
  drag(tab, (0.0, 0.0), (-190.0, 0.0))
  expect aim(tab).is_near(315.0, 0.3)
  drag(tab, (-500.0, -380.0), (0.0, 0.0))
  expect aim(tab).is_near(315.0, 0.3)
}

test "the salt can be moved, but not off the table" {
  tab = open_tab("/")
  drag(tab, (-40.0, 150.0), (100.0, -50.0))
  expect is_at(tab, "Saltcellar", 100.0, -50.0)
  drag(tab, (100.0, -50.0), (550.0, 0.0))
  expect is_at(tab, "Saltcellar", 383.0, 0.0)
}

test "a rim that's pulled past the salt pushes it along" {
  tab = open_tab("/")
  drag(tab, (-40.0, 150.0), (0.0, 200.0))
  drag(tab, (0.0, 260.0), (0.0, 100.0))
  expect is_at(tab, "Saltcellar", 0.0, 83.0)
}

test "a rim that crosses itself is refused, and the table keeps its last good shape" {
  tab = open_tab("/")
  hold(tab, 283.0, -184.0)
  point(tab, 250.0, -140.0)
  good = rim_path(tab)
  point(tab, 250.0, 310.0)
  expect news(tab) == ["The carpenter refuses", "The rim would cross itself."]
  wait(5s)
  expect rim_path(tab) == good and tab.count(css(".refused")) == 1

  tab.pointer_up()
  wait(3s)
  expect rim_path(tab) == good and tab.count(css(".refused")) == 0
  expect is_at(tab, "Upper right handle", 250.0, -140.0) and news(tab)[0] == "Take aim"
}

test "touching a handle leaves the string, and moving it clears the string and the counts" {
  tab = open_tab("/")
  pass_and_skip(tab)
  hold(tab, 400.0, 0.0)
  expect tab.count(css(".string line")) == 48
  point(tab, 380.0, 0.0)
  expect tab.count(css(".string line")) == 0 and counts(tab).sum() == 0
}

test "a change while the salt is rolling stops it" {
  tab = open_tab("/")
  tab.click("Pass the salt")
  wait(1s)
  drag(tab, (0.0, 0.0), (0.0, 0.0))
  wait(12s)
  expect news(tab)[0] == "Take aim" and counts(tab).sum() == 0
}

test "the arrow keys move whichever piece has the focus" {
  tab = open_tab("/")
  tab.press_in(piece("Top handle"), "down")
  tab.press_in(piece("Saltcellar"), "left")
  expect is_at(tab, "Top handle", 0.0, -250.0) and is_at(tab, "Saltcellar", -50.0, 150.0)
  expect aim(tab) == 82.0
}

test "the stadium can be made shorter by its end" {
  tab = open_tab("/")
  tab.click("Stadium")
  drag(tab, (400.0, 0.0), (230.0, 0.0))
  expect news(tab)[0] == "Take aim" and is_at(tab, "Right handle", 230.0, 0.0)
}

const crooked_drags: List<(Text, Bool, List<(F64, F64)>)> = [
  ("Right handle", false, [(400.0, 0.0), (190.0, 3.0)]),
  ("Right handle", false, [(400.0, 0.0), (300.0, 8.0), (190.0, 8.0)]),
  ("Right handle", true, [(400.0, 0.0), (270.0, 3.0)]),
  ("Upper right handle", false, [(170.0, -230.0), (60.0, -227.0)]),
]

test "the stadium can be made shorter by a hand that isn't quite level" {
  (label, is_mirrored, stops) = crooked_drags[each(0..4)]
  tab = open_tab("/")
  tab.click("Stadium")
  if is_mirrored { tab.click("Mirror my pulls") }
  for i in 1..stops.size {
    drag(tab, stops[i - 1], stops[i])
    handle = position(tab, piece(label))
    expect news(tab)[0] == "Take aim" and tab.count(css(".refused")) == 0
    expect (handle.x - stops[i].0).hypot(handle.y - stops[i].1) <= 10.0
  }
}

test "an arrow key is followed exactly, so it's told when a short stadium can't take a step" {
  tab = open_tab(link_to("stadium_0_3_60_12_0_0_0_0_0_0_-210"))
  tab.press_in(piece("Right handle"), "down")
  expect news(tab) == ["The carpenter refuses", "The rim can't bend that sharply."]
  expect is_at(tab, "Right handle", 190.0, 0.0)
}

test "a whole drag is one step to undo and redo" {
  tab = open_tab("/")
  before = rim_path(tab)
  expect tab.is_disabled("Undo") and tab.is_disabled("Redo")
  hold(tab, 400.0, 0.0)
  point(tab, 350.0, 0.0)
  point(tab, 300.0, 0.0)
  tab.pointer_up()
  tab.click("Undo")
  expect rim_path(tab) == before and tab.is_disabled("Undo")
  tab.press("ctrl+shift+z")
  expect is_at(tab, "Right handle", 300.0, 0.0)
}

test "undoing in the middle of a drag ends the drag" {
  tab = open_tab("/")
  tab.click("Round")
  hold(tab, 290.0, 0.0)
  point(tab, 350.0, 0.0)
  tab.press("ctrl+z")
  point(tab, 250.0, 0.0)
  tab.pointer_up()
  expect is_at(tab, "Right handle", 400.0, 0.0) and not tab.is_disabled("Redo")
}

test "Escape puts a drag back" {
  tab = open_tab("/")
  before = rim_path(tab)
  hold(tab, 400.0, 0.0)
  point(tab, 300.0, 0.0)
  expect rim_path(tab) != before
  tab.press("escape")
  point(tab, 250.0, 0.0)
  tab.pointer_up()
  expect rim_path(tab) == before
}

test "a second finger is ignored, and an interrupted touch puts the rim back" {
  tab = open_tab("/")
  before = rim_path(tab)
  tab.finger_down(css(".room"), 400.0, 0.0)
  tab.finger_down(css(".room"), 0.0, 0.0, finger: 2)
  tab.finger_move(css(".room"), -100.0, 0.0, finger: 2)
  tab.finger_up(finger: 2)
  tab.finger_move(css(".room"), 300.0, 0.0)
  expect is_at(tab, "Right handle", 300.0, 0.0) and aim(tab) == 82.0
  tab.cancel_touch()
  expect rim_path(tab) == before
}

type Part = slider | piece | cloth
type Ending = finger_lifts | touch_is_cancelled | button_is_let_go | window_is_left

// An element, a point of it to take hold of, and three more to go on to.
fn draw_route(tab: BrowserTab, part: Part, edit rng: Rng) -> (Text, List<(F64, F64)>) {
  if part == :slider {
    label = sliders[rng.below(sliders.size)]
    shares = [0.1 + 0.3 * rng.float(), 0.6 + 0.3 * rng.float(), rng.float(), rng.float()]
    return (label, shares.map(share => track_point(tab, label, share)))
  }

  at = position(tab, piece(some_pieces[rng.below(some_pieces.size)]))
  (x, y) = if part == :piece { (at.x, at.y) } else { (40.0, -60.0) }
  var route: List<(F64, F64)> = [(x, y)]
  for _ in 0..3 {
    route.push((x + 60.0 * rng.float() - 30.0, y + 60.0 * rng.float() - 30.0))
  }

  (css(".room"), route)
}

fn make_gesture(tab: BrowserTab, target: Str, route: [(F64, F64)], ending: Ending) {
  if ending is :finger_lifts | :touch_is_cancelled {
    tab.finger_down(target, route[0].0, route[0].1)
    for (x, y) in route[1..] { tab.finger_move(target, x, y) }
    if ending == :finger_lifts { tab.finger_up() } else { tab.cancel_touch() }
    return
  }

  tab.point_at(target, route[0].0, route[0].1)
  tab.pointer_down()
  for i, (x, y) in route[1..] {
    if i == 1 and ending == :window_is_left { leave_window(tab) }
    tab.point_at(target, x, y)
  }

  tab.pointer_up()
}

test "a drag or a slide that's finished is one step, and one that's interrupted changes nothing" {
  set_time_limit(3m)
  var rng = random.new(each(0..2))
  (tab, other) = (open_phone(390, 844), open_tab("/"))
  for part in Part.all {
    for ending in Ending.all {
      (target, route) = draw_route(tab, part, edit rng)
      before = table_shown(tab)
      expect_one_step_at_most(tab, other, () => make_gesture(tab, target, route, ending))
      is_interrupted = ending is :touch_is_cancelled | :window_is_left
      expect (table_shown(tab) == before) == is_interrupted
    }
  }
}
