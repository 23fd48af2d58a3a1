// Each dinner is kept in the browser, apart from the others and from the open table.
import test_tabs { BrowserTab, css, open_tab, wait }
import ./helpers { aim, counts, drag, is_at, pass_and_skip, rim_path }

with test_tabs

test "a dinner's bends and its Undo are still there after other tables and a reload" {
  tab = open_tab("/")
  open_rim = rim_path(tab)
  tab.click("Six dinners")
  tab.click("The banquet")
  drag(tab, (0.0, -150.0), (0.0, -200.0))
  pass_and_skip(tab)
  tab.click("Match night")
  match_rim = rim_path(tab)
  tab.click("Open table")
  tab.reload()
  tab.click("Six dinners")
  tab.click("The banquet")
  expect is_at(tab, "Top handle", 0.0, -200.0) and counts(tab) == List.filled(12, 0)

  tab.click("Undo")
  expect is_at(tab, "Top handle", 0.0, -150.0) and tab.is_disabled("Undo")
  tab.click("Match night")
  expect rim_path(tab) == match_rim and aim(tab) == 60.0 and tab.is_disabled("Redo")
  tab.click("Open table")
  expect rim_path(tab) == open_rim and aim(tab) == 82.0 and tab.is_disabled("Redo")
}

test "two tabs share a dinner, and a fair table wins nothing until the salt is passed" {
  (first, second) = (open_tab("/"), open_tab("/"))
  first.click("Six dinners")
  second.click("Six dinners")
  for _ in 0..4 { first.click("Turn right 1°") }
  expect aim(second) == 8.0
  expect first.is_visible("0 of 6 made fair") and second.is_visible("0 of 6 made fair")

  second.click("Supper for five")
  expect aim(first) == 4.0 and aim(second) == 4.0
  first.click("Undo")
  expect aim(first) == 8.0 and aim(second) == 8.0

  first.reload()
  first.click("Six dinners")
  wait(12s)
  expect aim(first) == 8.0 and first.is_visible("0 of 6 made fair")
  pass_and_skip(first)
  expect counts(first) == [2, 2, 1, 2, 2] and second.is_visible("Supper for five, made fair")
}
