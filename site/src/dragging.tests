import test_tabs { css, open_tab, wait }
import ./helpers {
  aim, counts, drag, hold, is_at, link_to, news, pass_and_skip, piece, point, position, rim_path,
}

with test_tabs

test "a handle follows the pointer, and stops when it's let go" {
  tab = open_tab("/")
  drag(tab, (405.0, 0.0), (305.0, 40.0))
  point(tab, 100.0, 100.0)
  expect is_at(tab, "Right handle", 300.0, 40.0) and is_at(tab, "Left handle", -400.0, 0.0)
  expect aim(tab) == 82.0
}

test "a handle stops at the wall" {
  tab = open_tab("/")
  drag(tab, (400.0, 0.0), (570.0, 0.0))
  expect is_at(tab, "Right handle", 435.0, 0.0)
}

test "a press on the cloth aims at that point, and one on the floor does nothing" {
  tab = open_tab("/")
  drag(tab, (0.0, 0.0), (-190.0, 0.0))
  expect aim(tab).is_near(315.0, 0.3)
  drag(tab, (-500.0, -380.0), (0.0, 0.0))
  expect aim(tab).is_near(315.0, 0.3)
}

test "the salt can be moved, but not off the table" {
  tab = open_tab("/")
  drag(tab, (-40.0, 150.0), (100.0, -50.0))
  expect is_at(tab, "Saltcellar", 100.0, -50.0)
  drag(tab, (100.0, -50.0), (550.0, 0.0))
  expect is_at(tab, "Saltcellar", 383.0, 0.0)
}

test "a rim that's pulled past the salt pushes it along" {
  tab = open_tab("/")
  drag(tab, (-40.0, 150.0), (0.0, 200.0))
  drag(tab, (0.0, 260.0), (0.0, 100.0))
  expect is_at(tab, "Saltcellar", 0.0, 83.0)
}

test "a rim that crosses itself is refused, and the table keeps its last good shape" {
  tab = open_tab("/")
  hold(tab, 283.0, -184.0)
  point(tab, 250.0, -140.0)
  good = rim_path(tab)
  point(tab, 250.0, 310.0)
  expect news(tab) == ["The carpenter refuses", "The rim would cross itself."]
  wait(5s)
  expect rim_path(tab) == good and tab.count(css(".refused")) == 1

  tab.pointer_up()
  wait(3s)
  expect rim_path(tab) == good and tab.count(css(".refused")) == 0
  expect is_at(tab, "Upper right handle", 250.0, -140.0) and news(tab)[0] == "Take aim"
}

test "Escape puts a drag back" {
  tab = open_tab("/")
  before = rim_path(tab)
  hold(tab, 400.0, 0.0)
  point(tab, 300.0, 0.0)
  expect rim_path(tab) != before
  tab.press("escape")
  point(tab, 250.0, 0.0)
  tab.pointer_up()
  expect rim_path(tab) == before
}

test "a second finger is ignored, and an interrupted touch puts the rim back" {
  tab = open_tab("/")
  before = rim_path(tab)
  tab.finger_down(css(".room"), 400.0, 0.0)
  tab.finger_down(css(".room"), 0.0, 0.0, finger: 2)
  tab.finger_move(css(".room"), -100.0, 0.0, finger: 2)
  tab.finger_up(finger: 2)
  tab.finger_move(css(".room"), 300.0, 0.0)
  expect is_at(tab, "Right handle", 300.0, 0.0) and aim(tab) == 82.0
  tab.cancel_touch()
  expect rim_path(tab) == before
}

test "touching a handle leaves the string, and moving it clears the string and the counts" {
  tab = open_tab("/")
  pass_and_skip(tab)
  hold(tab, 400.0, 0.0)
  expect tab.count(css(".string line")) == 48
  point(tab, 380.0, 0.0)
  expect tab.count(css(".string line")) == 0 and counts(tab).sum() == 0
}

test "a change while the salt is rolling stops it" {
  tab = open_tab("/")
  tab.click("Pass the salt")
  wait(1s)
  drag(tab, (0.0, 0.0), (0.0, 0.0))
  wait(12s)
  expect news(tab)[0] == "Take aim" and counts(tab).sum() == 0
}

test "the arrow keys move whichever piece has the focus" {
  tab = open_tab("/")
  tab.press_in(piece("Top handle"), "down")
  tab.press_in(piece("Saltcellar"), "left")
  expect is_at(tab, "Top handle", 0.0, -250.0) and is_at(tab, "Saltcellar", -50.0, 150.0)
  expect aim(tab) == 82.0
}

test "the stadium can be made shorter by its end" {
  tab = open_tab("/")
  tab.click("Stadium")
  drag(tab, (400.0, 0.0), (230.0, 0.0))
  expect news(tab)[0] == "Take aim" and is_at(tab, "Right handle", 230.0, 0.0)
}

const crooked_drags: List<(Text, Bool, List<(F64, F64)>)> = [
  ("Right handle", false, [(400.0, 0.0), (190.0, 3.0)]),
  ("Right handle", false, [(400.0, 0.0), (300.0, 8.0), (190.0, 8.0)]),
  ("Right handle", true, [(400.0, 0.0), (270.0, 3.0)]),
  ("Upper right handle", false, [(170.0, -230.0), (60.0, -227.0)]),
]

test "the stadium can be made shorter by a hand that isn't quite level" {
  (label, is_mirrored, stops) = crooked_drags[each(0..4)]
  tab = open_tab("/")
  tab.click("Stadium")
  if is_mirrored { tab.click("Mirror my pulls") }
  for i in 1..stops.size {
    drag(tab, stops[i - 1], stops[i])
    handle = position(tab, piece(label))
    expect news(tab)[0] == "Take aim" and tab.count(css(".refused")) == 0
    expect (handle.x - stops[i].0).hypot(handle.y - stops[i].1) <= 10.0
  }
}

test "an arrow key is followed exactly, so it's told when a short stadium can't take a step" {
  tab = open_tab(link_to("stadium_0_3_60_12_0_0_0_0_0_0_-210"))
  tab.press_in(piece("Right handle"), "down")
  expect news(tab) == ["The carpenter refuses", "The rim can't bend that sharply."]
  expect is_at(tab, "Right handle", 190.0, 0.0)
}
