// The sliders under a finger. The random drags in dragging.tests take hold of them too.
import random
import test_tabs { BrowserTab, css }
import ./helpers {
  counts, lit_shape, open_phone, pass_and_skip, roll_and_skip, sliders, string, table_shown,
  track_point,
}

with test_tabs

fn slide_guests_to_ten(tab: BrowserTab) {
  (from, y) = track_point(tab, "Guests", 0.4)
  tab.finger_down("Guests", from, y)
  tab.finger_move("Guests", track_point(tab, "Guests", 0.8).0, y)
  expect tab.value("Guests") == "10" and counts(tab).size == 10
}

test "a whole slide is kept, as one step" {
  tab = open_phone(390, 844)
  slide_guests_to_ten(tab)
  tab.finger_up()
  tab.reload()
  expect tab.value("Guests") == "10"
  tab.click("Undo")
  expect tab.value("Guests") == "6" and tab.is_disabled("Undo")
}

test "an interrupted slide goes back to where it began, and adds no step" {
  tab = open_phone(390, 844)
  tab.click("Round")
  slide_guests_to_ten(tab)
  tab.cancel_touch()
  expect tab.value("Guests") == "6" and counts(tab).size == 6
  tab.click("Undo")
  expect lit_shape(tab) == ["Ellipse"] and tab.is_disabled("Undo")
  tab.click("Redo")
  expect lit_shape(tab) == ["Round"] and counts(tab).size == 6 and tab.is_disabled("Redo")
}

test "a tap on a track sets the slider, as one step" {
  tab = open_phone(390, 844)
  (x, y) = track_point(tab, "Guests", 0.8)
  tab.finger_down("Guests", x, y)
  tab.finger_up()
  expect tab.value("Guests") == "10" and counts(tab).size == 10
  tab.click("Undo")
  expect tab.value("Guests") == "6" and tab.is_disabled("Undo")
}

test "a swipe that scrolls from a slider leaves the table, its string, Undo and Redo alone" {
  set_time_limit(3m)
  (width, height) = each((390, 844), (844, 390))
  tab = open_phone(width, height)
  tab.click("Round")
  tab.click("Undo")
  pass_and_skip(tab)
  roll_and_skip(tab)
  drawn = string(tab)
  for (label, amount) in [("Guests", "6"), ("Reach", "90"), ("Bounces", "48")] {
    tab.hover("Open table")
    tab.hover(label)
    top = tab.bounding_box(label).y
    (x, y) = track_point(tab, label, 0.8)
    tab.finger_down(label, x, y)
    tab.finger_move(label, x, y - 100.0)
    tab.finger_up()
    expect tab.bounding_box(label).y < top - 50.0
    expect tab.value(label) == amount and counts(tab) == [10, 16, 7, 9, 15, 6]
    expect tab.is_visible("60 of 60 bounces") and tab.is_disabled("Undo")
  }

  expect string(tab) == drawn
  tab.click("Redo")
  expect lit_shape(tab) == ["Round"]
}

test "a second finger, on the cloth or on another slider, doesn't take over from a slide" {
  tab = open_phone(390, 844)
  before = table_shown(tab)
  slide_guests_to_ten(tab)
  (target, (x, y)) = each((css(".room"), (0.0, 0.0)), ("Reach", track_point(tab, "Reach", 0.2)))
  tab.finger_down(target, x, y, finger: 2)
  tab.finger_move(target, x + 40.0, y, finger: 2)
  tab.finger_up(finger: 2)
  expect tab.value("Guests") == "10" and table_shown(tab)[1..] == before[1..]
  tab.cancel_touch()
  expect table_shown(tab) == before and tab.is_disabled("Undo")
}

const other_controls: List<Text> = [
  "Egg", "Six dinners", "Turn right 1°", "Mirror my pulls", "Ask the butler",
]

// The finger may wobble before it sets off, and may go as far across as up.
test "a swipe that scrolls changes nothing, wherever it begins and however crooked it is" {
  set_time_limit(3m)
  (width, height, seed) = each((390, 844, 1), (844, 390, 2))
  var rng = random.new(seed)
  tab = open_phone(width, height)
  tab.click("Round")
  tab.click("Undo")
  pass_and_skip(tab)
  roll_and_skip(tab)
  before = (table_shown(tab), tab.screen(), tab.stored(:local, "open-table"))
  for label in sliders + sliders + sliders + other_controls {
    // This brings it into view, and leaves some of the page to scroll to.
    tab.hover(label)
    tab.scroll_by(label, 0.0, -10.0)
    box = tab.bounding_box(label)
    (x, y) = (box.width * (0.2 + 0.6 * rng.float()), box.height * (0.2 + 0.6 * rng.float()))
    (wobble, slant) = [(0.0, 1.0), (0.0, 0.6), (8.0, 0.0), (-5.0, 0.3)][rng.below(4)]
    inward = if box.x + x < F64(width) - 150.0 { 1.0 } else { -1.0 }
    tab.finger_down(label, x, y)
    tab.finger_move(label, x + wobble, y)
    tab.finger_move(label, x + wobble + 64.0 * slant * inward, y - 64.0)
    tab.finger_up()
    expect tab.bounding_box(label).y < box.y
    expect (table_shown(tab), tab.screen(), tab.stored(:local, "open-table")) == before
  }
}
