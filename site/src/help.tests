import random
import test_tabs { BrowserTab, becomes_true, css, open_tab, role, wait }
import ./helpers { open_phone }

with test_tabs

test "the help opens and closes" {
  tab = open_tab("/")
  tab.press("?")
  expect tab.is_visible(role(:dialog, "How to play"))
  tab.click("Back to the table")
  expect tab.count(css("dialog")) == 0
}

test "the help explains the carpenter" {
  tab = open_tab("/")
  tab.click("How to play")
  expect tab.has_text(css(".help"), "Ask the carpenter")
}

test "the help explains rolling on, and lists its key" {
  tab = open_tab("/")
  tab.press("?")
  expect tab.has_text(css(".help ul"), "or press R, and the salt makes 12 more bounces")
  tab.click(css("summary"))
  expect tab.has_text(css(".help dl"), "Roll on")
}

// The title and the first line of the first rule are inside both the dialog and the window.
fn expect_help_at_its_title(tab: BrowserTab, height: Int) {
  wait(1s)
  dialog = tab.bounding_box(role(:dialog))
  for target in [role(:heading, "How to play"), css("dialog b", text: "Bend the table")] {
    box = tab.bounding_box(target)
    expect box.y >= max(dialog.y, 0.0)
    expect box.y + box.height <= min(dialog.y + dialog.height, F64(height))
  }
}

test "the help opens at its title, even after it has been read to its end" {
  set_time_limit(3m)
  (width, height) = each((390, 844), (844, 390), (375, 667), (320, 568), (1366, 650))
  tab = if width < 1000 { open_phone(width, height) } else { open_tab("/") }
  tab.resize(width, height)
  tab.click("How to play")
  expect_help_at_its_title(tab, height)
  tab.scroll_by(role(:dialog), 0.0, 2000.0)
  tab.click("Back to the table")
  tab.press("?")
  expect_help_at_its_title(tab, height)
  tab.press("escape")
  expect tab.count(css("dialog")) == 0
}

test "in any window, the help opens at its title, and the keyboard can reach its end and close it" {
  set_time_limit(3m)
  var rng = random.new(1)
  tab = open_tab("/")
  for _ in 0..8 {
    (width, height) = (320 + rng.below(1200), 270 + rng.below(700))
    tab.resize(width, height)
    if rng.below(2) == 0 { tab.click("How to play") } else { tab.press("?") }
    expect_help_at_its_title(tab, height)

    tab.press("end")
    expect becomes_true(5s, () => {
      button = tab.bounding_box("Back to the table")
      button.y + button.height <= F64(height)
    })

    tab.press("tab")
    tab.press("tab")
    tab.press("enter")
    expect tab.count(css("dialog")) == 0
  }
}
