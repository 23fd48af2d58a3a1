import test_tabs { BrowserTab, css, open_tab, wait }
import ./helpers {
  aim, counts, drag, is_at, news, pass_and_skip, piece, position, rim_path, solve_supper,
}
import ./rules/vector { Vector }

with test_tabs

fn story_title(tab: BrowserTab) -> List<Text> { tab.texts(css(".story h2")) }

test "a dinner is won by a fair shot that reaches its end, and is remembered" {
  tab = open_tab("/")
  tab.click("Six dinners")
  pass_and_skip(tab)
  expect counts(tab) == [4, 0, 1, 4, 0] and not tab.is_visible("Next dinner")

  solve_supper(tab)
  tab.click("Pass the salt")
  wait(1s)
  expect tab.is_visible("0 of 6 made fair")
  wait(10s)
  expect news(tab)[0] == "Dinner is fair!" and tab.is_visible("Supper for five, made fair")

  tab.click("Pass it again")
  tab.click("Skip to the end")
  expect tab.is_visible("1 of 6 made fair")
  tab.click("Next dinner")
  expect story_title(tab) == ["The far corners"] and counts(tab) == [0, 0, 0, 0]
  expect tab.is_disabled("Undo")

  tab.reload()
  tab.click("Six dinners")
  expect story_title(tab) == ["The far corners"] and tab.is_visible("1 of 6 made fair")
}

test "leaving while a fair shot rolls wins nothing" {
  tab = open_tab("/")
  tab.click("Six dinners")
  solve_supper(tab)
  tab.click("Pass the salt")
  wait(1s)
  tab.click("Match night")
  wait(12s)
  expect tab.is_visible("0 of 6 made fair") and counts(tab) == List.filled(7, 0)
}

test "a dinner that's only about aiming has no handles, and its salt stays put" {
  tab = open_tab("/")
  tab.click("Six dinners")
  before = rim_path(tab)
  expect tab.count(css(".piece")) == 0
  drag(tab, (0.0, 140.0), (100.0, 130.0))
  drag(tab, (-295.0, 0.0), (-100.0, 0.0))
  expect rim_path(tab) == before and position(tab, css(".salt")).y == 130.0 and aim(tab) == 90.0
}

test "a glued cellar can't be turned in any way, and the dinner is won by bending" {
  tab = open_tab("/")
  tab.click("Six dinners")
  tab.click("A glued cellar")
  tab.press("right")
  drag(tab, (0.0, 0.0), (50.0, 0.0))
  expect aim(tab) == 80.0 and tab.is_disabled("Turn left 1°") and tab.is_disabled("Undo")

  for _ in 0..8 { tab.press_in(piece("Bottom handle"), "up") }
  pass_and_skip(tab)
  expect tab.is_visible("A glued cellar, made fair")
}

test "a bend that would push the glued saltcellar is refused, and the one before it wins" {
  tab = open_tab("/")
  tab.click("Six dinners")
  tab.click("A glued cellar")
  for _ in 0..10 { tab.press_in(piece("Bottom handle"), "up") }
  expect news(tab) == ["The carpenter refuses", "The rim would push the glued saltcellar."]
  expect is_at(tab, "Bottom handle", -65.0, 175.0) and tab.count(css(".refused")) == 1
  expect position(tab, css(".salt")) == Vector { x: -20.0, y: 150.0 }

  pass_and_skip(tab)
  expect counts(tab) == [6, 6, 6, 5, 6] and tab.is_visible("A glued cellar, made fair")
  for _ in 0..9 { tab.click("Undo") }
  expect is_at(tab, "Bottom handle", -65.0, 265.0) and tab.is_disabled("Undo")
}

test "choosing the current dinner starts it over" {
  tab = open_tab("/")
  tab.click("Six dinners")
  solve_supper(tab)
  tab.click("Six dinners")
  expect aim(tab) == 8.0
  tab.click("Supper for five")
  expect aim(tab) == 4.0
}

test "the open table is still there after a dinner, and after a reload" {
  tab = open_tab("/")
  tab.click("Round")
  tab.click("Stadium")
  tab.click("Undo")
  tab.click("Six dinners")
  solve_supper(tab)
  tab.press_in("Six dinners", "left")
  expect is_at(tab, "Right handle", 290.0, 0.0) and aim(tab) == 82.0
  tab.reload()
  expect is_at(tab, "Right handle", 290.0, 0.0) and aim(tab) == 82.0
}

test "a saved table that's damaged, or can't be built, gives way to the first one" {
  tab = open_tab("/")
  squashed = `{"shape":"round","pulls":[{},{},{"x":-580},{},{},{},{},{}],"salt":{},"aim":0,"guests":3,"reach":50,"bounces":12}`
  tab.store(:local, "open-table", each("nonsense", squashed))
  tab.reload()
  expect is_at(tab, "Right handle", 400.0, 0.0) and counts(tab).size == 6
}
