// Keys that are held down.
import random
import test_tabs { BrowserTab, open_tab }
import ./helpers {
  aim, expect_one_step_at_most, hold, hold_key, is_at, leave_window, lit_shape, piece, point,
  sliders, some_pieces, table_shown,
}

with test_tabs

fn open_peanut() -> BrowserTab {
  tab = open_tab("/")
  tab.click("Peanut")
  tab
}

fn sweep(tab: BrowserTab, key: Str, repeats: Int) {
  hold_key(tab, key, repeats)
  tab.key_up(key)
}

test "one hold of an arrow key is one step, and separate presses are separate steps" {
  tab = open_peanut()
  sweep(tab, "right", 29)
  expect aim(tab) == 112.0
  tab.click("Undo")
  expect aim(tab) == 82.0 and lit_shape(tab) == ["Peanut"]
  tab.click("Redo")
  expect aim(tab) == 112.0
  for _ in 0..3 { tab.press("right") }
  expect aim(tab) == 115.0
  tab.click("Undo")
  expect aim(tab) == 114.0
}

test "a hold of a thousand repeats leaves the earlier tables in Undo" {
  set_time_limit(5m)
  tab = open_peanut()
  sweep(tab, "right", 1000)
  tab.reload()
  expect aim(tab) == 3.0
  tab.click("Undo")
  expect aim(tab) == 82.0 and lit_shape(tab) == ["Peanut"]
  tab.click("Undo")
  expect lit_shape(tab) == ["Ellipse"]
}

test "a hold on a handle or a slider is one step" {
  tab = open_tab("/")
  tab.focus(piece("Right handle"))
  sweep(tab, "left", 9)
  expect is_at(tab, "Right handle", 300.0, 0.0)
  tab.click("Undo")
  expect is_at(tab, "Right handle", 400.0, 0.0)
  tab.focus("Bounces")
  sweep(tab, "right", 9)
  expect tab.value("Bounces") == "58"
  tab.click("Undo")
  expect tab.value("Bounces") == "48" and tab.is_disabled("Undo")
}

test "a hold on the saltcellar is one step, and leaves the aim alone" {
  tab = open_tab("/")
  tab.focus(piece("Saltcellar"))
  sweep(tab, "left", 9)
  expect is_at(tab, "Saltcellar", -140.0, 150.0) and aim(tab) == 82.0
  tab.click("Undo")
  expect is_at(tab, "Saltcellar", -40.0, 150.0) and tab.is_disabled("Undo")
}

test "a hold is kept, as one step, if the window loses the focus or the page is reloaded" {
  tab = open_tab("/")
  hold_key(tab, "right", 9)
  if each(true, false) { leave_window(tab) } else { tab.reload() }
  other = open_tab("/")
  expect aim(tab) == 92.0 and aim(other) == 92.0
  other.click("Undo")
  expect aim(tab) == 82.0 and tab.is_disabled("Undo")
}

test "a hold at a dinner is one step of that dinner, even if it's left with the key down" {
  tab = open_tab("/")
  tab.click("Six dinners")
  tab.focus("Pass the salt")
  hold_key(tab, "right", 9)
  if each(true, false) { tab.key_up("right") }
  tab.click("Open table")
  expect aim(tab) == 82.0 and tab.is_disabled("Undo")
  tab.click("Six dinners")
  expect aim(tab) == 14.0
  tab.click("Undo")
  expect aim(tab) == 4.0 and tab.is_disabled("Undo")
}

fn expect_undo_to_give(tab: BrowserTab, aims: [F64]) {
  for earlier in aims {
    tab.click("Undo")
    expect aim(tab) == earlier
  }

  expect tab.is_disabled("Undo")
}

test "two holds that overlap are two steps, whichever key is let go first" {
  (first, second) = each(("right", "left"), ("left", "right"))
  tab = open_tab("/")
  hold_key(tab, "right", 9)
  hold_key(tab, "left", 2)
  tab.key_up(first)
  tab.key_repeat(second)
  tab.key_up(second)
  expect_undo_to_give(tab, [92.0, 82.0])
}

test "a hold and a click in the middle of it are two steps" {
  tab = open_tab("/")
  hold_key(tab, "right", 9)
  tab.click("Turn left 0.1°")
  tab.key_repeat("right")
  tab.key_up("right")
  expect aim(tab) == 92.9
  expect_undo_to_give(tab, [92.0, 82.0])
}

test "Undo in the middle of a hold takes back just that hold, and Redo brings it back" {
  tab = open_tab("/")
  hold_key(tab, "right", 9)
  tab.press("ctrl+z")
  tab.key_up("right")
  expect aim(tab) == 82.0 and tab.is_disabled("Undo")
  tab.click("Redo")
  expect aim(tab) == 92.0
}

test "a hold is kept when Command is let go, since a Mac may never report its own key" {
  (tab, other) = (open_tab("/"), open_tab("/"))
  hold_key(tab, "right", 9)
  tab.key_down("meta")
  tab.key_up("meta")
  expect aim(other) == 92.0
}

test "a key that's pressed in the middle of a drag ends the drag, and the table is kept" {
  (tab, other) = (open_tab("/"), open_tab("/"))
  hold(tab, 0.0, -260.0)
  point(tab, 0.0, -200.0)
  tab.press("shift+right")
  shown = table_shown(tab)
  point(tab, 0.0, -150.0)
  tab.pointer_up()
  expect table_shown(tab) == shown and table_shown(other) == shown
  expect_undo_to_give(tab, [82.0])
}

const held_keys: List<Text> = ["left", "right", "up", "down", "pageup", "pagedown", "enter"]

type Meanwhile = nothing | shift_is_held | focus_moves | help_opens | window_is_left

fn make_hold(tab: BrowserTab, key: Str, meanwhile: Meanwhile) {
  hold_key(tab, key, 3)
  match meanwhile {
    :nothing => {}
    :shift_is_held => {
      hold_key(tab, "shift", 1)
      tab.key_repeat(key)
      tab.key_up("shift")
      tab.key_repeat(key)
    }
    :focus_moves => {
      tab.focus("Reach")
      tab.key_repeat(key)
    }
    :help_opens => tab.press("?")
    :window_is_left => leave_window(tab)
  }

  tab.key_up(key)
  if meanwhile == :help_opens { tab.press("escape") }
}

test "one hold of a key is one step at most, wherever the focus is and whatever happens meanwhile" {
  set_time_limit(5m)
  var rng = random.new(each(0..2))
  (tab, other) = (open_tab("/"), open_tab("/"))
  targets = sliders + some_pieces.map(label => piece(label)) + ["Egg", "Turn right 1°"]
  for target in targets {
    for key in held_keys {
      meanwhile = Meanwhile.all[rng.below(Meanwhile.all.size)]
      tab.focus(target)
      expect_one_step_at_most(tab, other, () => make_hold(tab, key, meanwhile))
    }
  }
}
