import test_tabs { BrowserTab, css, open_tab, wait }
import ./helpers {
  aim, counts, is_at, open_supper, pass_and_skip, piece, position, score, solve_supper,
}
import ./rules/dinners { Dinner }
import ./rules/vector { Vector }

with test_tabs

const warning = "Asking for help would forfeit this dinner's star."

// The places in the menu of the dinners that have a star, counting from 0.
fn stars(tab: BrowserTab) -> List<Int> {
  List
    .filled_by(6, i => Int(i))
    .filter(i => tab.count(css(".dinners > :nth-child({i + 1}) .star")) == 1)
}

fn ask_and_stop(tab: BrowserTab, helper: Str) {
  for _ in 0..2 { tab.click("Ask the {helper}") }
}

test "a win without help earns a star, and help in a tab that has closed still forfeits one" {
  tab = open_tab("/")
  tab.click("Ask the butler")
  expect not tab.is_visible(warning)
  tab.click("Six dinners")
  expect not tab.is_checked("Ask the butler") and tab.is_visible(warning)
  solve_supper(tab)
  expect stars(tab) == []
  pass_and_skip(tab)
  expect stars(tab) == [0] and not tab.is_visible(warning)
  tab.click("Ask the butler")
  expect stars(tab) == [0]

  second = open_tab("/")
  second.click("Six dinners")
  second.click("A glued cellar")
  ask_and_stop(second, "carpenter")
  second.close()

  tab.reload()
  tab.click("Six dinners")
  for _ in 0..2 { tab.click("A glued cellar") }
  expect not tab.is_visible(warning)
  for _ in 0..4 { tab.press_in(piece("Bottom handle"), "up") }
  pass_and_skip(tab)
  expect counts(tab) == [7, 8, 8, 7, 7]
  expect score(tab) == ["2 of 6 made fair", "1 of 6 unaided"] and stars(tab) == [0]
}

test "a dinner that was won before there were stars has none, and earns it by a second win" {
  tab = open_tab("/")
  tab.store(:local, "fair-dinners", `["supper"]`)
  tab.reload()
  tab.click("Six dinners")
  tab.click("Supper for five, made fair")
  expect score(tab) == ["1 of 6 made fair", "0 of 6 unaided"] and tab.is_visible(warning)
  solve_supper(tab)
  pass_and_skip(tab)
  expect score(tab) == ["1 of 6 made fair", "1 of 6 unaided"]
}

test "help is for good, whatever is undone, started over or reloaded" {
  tab = open_supper()
  tab.click("Turn right 1°")
  ask_and_stop(tab, "butler")
  tab.click(each("Undo", "Supper for five"))
  tab.reload()
  tab.click("Six dinners")
  solve_supper(tab)
  pass_and_skip(tab)
  expect score(tab) == ["1 of 6 made fair", "0 of 6 unaided"]
}

test "help while the salt is rolling forfeits the star, in this tab or another" {
  (tab, other) = (open_supper(), open_supper())
  solve_supper(tab)
  tab.click("Pass the salt")
  wait(1s)
  ask_and_stop(each(tab, other), "butler")
  tab.click("Skip to the end")
  for either in [tab, other] {
    expect score(either) == ["1 of 6 made fair", "0 of 6 unaided"]
  }
}

test "another tab's help or star counts even before this one has heard of it" {
  tab = open_supper()
  solve_supper(tab)
  saved = each(`"helped"`, `"starred"`)
  tab.store(:local, "star-supper", saved, is_heard: false)
  if saved == `"helped"` { pass_and_skip(tab) } else { tab.click("Ask the butler") }
  expect tab.stored(:local, "star-supper") == saved
}

test "help at one dinner, or damage to its record, costs only that dinner's star" {
  set_time_limit(2m)
  (dinner, is_damaged) = (each(Dinner.all), each(false, true))
  tab = open_supper()
  tab.click(dinner.title)
  if is_damaged {
    tab.store(:local, "star-{dinner.name}", "nonsense")
  } else {
    ask_and_stop(tab, "butler")
  }

  for other in Dinner.all {
    tab.click(other.title)
    expect tab.is_visible(warning) == (other != dinner)
  }
}

test "when storage is full, help still forfeits the star in that tab" {
  tab = open_supper()
  solve_supper(tab)
  tab.set_storage_full(true)
  ask_and_stop(tab, "butler")
  tab.set_storage_full(each(true, false))
  pass_and_skip(tab)
  expect score(tab) == ["1 of 6 made fair", "0 of 6 unaided"]
}

test "both switches turn off at another table, but not at a fresh start or another tab's change" {
  set_time_limit(3m)
  (tab, other) = (open_supper(), open_supper())
  for either in [tab, other] { either.click("The banquet") }
  for helper in ["butler", "carpenter"] { tab.click("Ask the {helper}") }
  other.click("Turn right 1°")
  tab.click("The banquet")
  expect tab.is_checked("Ask the butler") and tab.is_checked("Ask the carpenter")
  expect not other.is_checked("Ask the butler") and not other.is_visible(warning)

  next = each("A glued cellar", "Open table")
  tab.click(next)
  expect not tab.is_checked("Ask the butler") and not tab.is_checked("Ask the carpenter")
  expect tab.is_visible(warning) == (next != "Open table")
}

test "going on to the next dinner with the butler asked doesn't cost its star" {
  tab = open_supper()
  tab.click("Ask the butler")
  solve_supper(tab)
  pass_and_skip(tab)
  tab.click("Next dinner")
  expect not tab.is_checked("Ask the butler") and tab.is_visible(warning)
}

fn expect_to_win(tab: BrowserTab, title: Str, visits: [Int]) {
  pass_and_skip(tab)
  expect counts(tab) == visits and tab.is_visible("{title}, made fair")
}

fn win_all_six() -> BrowserTab {
  tab = open_supper()
  solve_supper(tab)
  expect_to_win(tab, "Supper for five", [2, 2, 1, 2, 2])

  tab.click("Next dinner")
  turn_to(tab, 20)
  expect_to_win(tab, "The far corners", [3, 3, 3, 2])

  tab.click("Next dinner")
  for _ in 0..22 { tab.press_in(piece("Saltcellar"), "down") }
  expect position(tab, piece("Saltcellar")) == Vector { y: 220.0 }
  turn_to(tab, 90)
  expect_to_win(tab, "The long table", [5, 5, 6, 5, 5, 5])

  tab.click("Next dinner")
  for _ in 0..4 { tab.press_in(piece("Bottom handle"), "up") }
  expect_to_win(tab, "A glued cellar", [7, 8, 8, 7, 7])

  tab.click("Next dinner")
  turn_to(tab, 103)
  expect_to_win(tab, "Match night", [4, 5, 5, 4, 5, 5, 4])

  tab.click("Next dinner")
  for _ in 0..2 { tab.press_in(piece("Upper right handle"), "down") }
  expect_to_win(tab, "The banquet", [5, 4, 5, 5, 5, 5, 5, 5, 4, 4, 4, 4])
  tab
}

fn turn_to(tab: BrowserTab, degrees: Int) {
  while aim(tab) < F64(degrees) { tab.click("Turn right 1°") }
  while aim(tab) > F64(degrees) { tab.click("Turn left 1°") }
}

const perfect_score: List<Text> = ["All six made fair. You're a perfect host.", "6 of 6 unaided"]

test "all six dinners can be won unaided, one after another" {
  set_time_limit(3m)
  tab = win_all_six()
  expect score(tab) == perfect_score and not tab.is_visible("Next dinner")
}

test "six wins are kept under thirteen keys, and are all there after a reload" {
  set_time_limit(3m)
  tab = win_all_six()
  names = ["supper", "corners", "long", "egg", "stadium", "banquet"]
  keys = ["fair-dinners"] + names.map(name => "dinner-{name}") + names.map(name => "star-{name}")
  expect tab.stored_keys(:local).sorted() == keys.sorted()
  for name in names { expect tab.stored(:local, "star-{name}") == `"starred"` }

  tab.reload()
  tab.click("Six dinners")
  expect tab.texts(css(".story h2")) == ["Supper for five"] and aim(tab) == 8.0
  expect score(tab) == perfect_score

  tab.click("The banquet, made fair")
  expect is_at(tab, "Upper right handle", 215.0, -205.0)
  for y in [-215.0, -225.0] {
    tab.click("Undo")
    expect is_at(tab, "Upper right handle", 215.0, y)
  }

  expect tab.is_disabled("Undo")
}
