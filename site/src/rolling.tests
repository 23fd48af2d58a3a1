import test_tabs { BrowserTab, css, open_tab, wait }
import ./helpers {
  aim_at_supper, ask_carpenter, carpenter_says, counts, news, open_supper, pass_and_skip, piece,
  position, roll_and_skip, score, string,
}
import ./rules/link
import ./rules/plan { Spot }

with test_tabs

fn tally(tab: BrowserTab) -> Text { tab.texts(css(".bounces")).join("") }

// The saltcellar's own position is already rounded to a tenth, so this rounds the string's end.
fn salt(tab: BrowserTab) -> Spot {
  end = string(tab).last() else panic("there's no string")
  expect position(tab, css(".salt")).distance_to(end) < 0.1
  Spot.near(end)
}

fn saved_drawing(tab: BrowserTab) -> Text {
  tab.click("Save the string drawing")
  tab.downloads().last()?.text() else panic("nothing was saved")
}

fn colors(tab: BrowserTab) -> List<Text?> {
  List.filled_by(
    tab.count(css(".string line")),
    i => tab.attribute(css(".string line:nth-of-type({i + 1})"), "stroke"),
  )
}

test "a shot that has ended can be rolled on by the button or by R, and the table stays as it was" {
  tab = open_tab("/")
  tab.press("r")
  expect not tab.is_visible("Roll on") and news(tab)[0] == "Take aim"
  pass_and_skip(tab)
  expect counts(tab) == [7, 13, 6, 6, 12, 6] and salt(tab) == Spot { x: 380, y: 81 }

  tab.click("Roll on")
  wait(3s)
  expect counts(tab) == [10, 16, 7, 9, 15, 6] and salt(tab) == Spot { x: 400, y: 10 }
  expect tally(tab) == "60 of 60 bounces"
  expect news(tab) == ["Dinner isn't fair", "Bo had 16 visits, and Finn only 6."]

  tab.press("r")
  wait(3s)
  expect counts(tab) == [11, 19, 10, 10, 18, 9]
  expect saved_drawing(tab).lines().count(line => line.starts_with("<polyline")) == 72
  expect tab.value("Bounces") == "48" and tab.is_disabled("Undo")
  expect tab.stored(:local, "open-table") is none
}

test "the salt leaves from where it stopped, and the string and the counts carry on" {
  tab = open_tab("/")
  pass_and_skip(tab)
  (first_string, first_counts, stopped_at) = (string(tab), counts(tab), salt(tab))
  tab.click("Roll on")
  expect counts(tab) == first_counts and salt(tab) == stopped_at
  expect tally(tab) == "48 of 60 bounces" and news(tab)[0] == "There it goes…"

  wait(700ms)
  so_far = string(tab)
  expect 50 < so_far.size < 61 and so_far[..49] == first_string
  expect tally(tab) == "{so_far.size - 2} of 60 bounces" and counts(tab).sum() > first_counts.sum()
  expect not tab.is_visible("Roll on") and tab.is_disabled("Save the string drawing")
}

test "each roll gets a verdict of its own, and passing it again starts from the beginning" {
  tab = open_tab("/")
  tab.click("Round")
  for _ in 0..7 { tab.click("Turn right 1°") }
  pass_and_skip(tab)
  expect counts(tab) == [8, 5, 9, 4, 8, 5] and news(tab)[0] == "Dinner isn't fair"

  roll_and_skip(tab)
  expect counts(tab) == [8, 9, 9, 8, 8, 8] and tab.count(css(".guest.delighted")) == 6
  expect news(tab) == ["Dinner is fair!", "Every guest had 8 or 9 visits."]

  roll_and_skip(tab)
  expect counts(tab) == [11, 9, 12, 8, 10, 8]
  expect news(tab) == ["Dinner isn't fair", "Cleo had 12 visits, and Dev only 8."]
  expect tab.texts(css(".guest.pleased .name")) == ["Ada", "Cleo"]

  tab.click("Pass it again")
  expect tally(tab) == "0 of 48 bounces"
  tab.click("Skip to the end")
  expect counts(tab) == [8, 5, 9, 4, 8, 5] and tally(tab) == "48 of 48 bounces"
}

test "the last roll stops at 180 bounces, and there are no more" {
  tab = open_tab("/")
  tab.type("Bounces", "95")
  pass_and_skip(tab)
  expect counts(tab) == [13, 25, 13, 12, 24, 12]
  for _ in 0..7 { roll_and_skip(tab) }
  expect counts(tab) == [24, 46, 25, 22, 45, 24] and tally(tab) == "179 of 179 bounces"

  roll_and_skip(tab)
  expect counts(tab) == [24, 46, 25, 22, 46, 24] and tally(tab) == "180 of 180 bounces"
  expect tab.is_disabled("Roll on")
  tab.press("r")
  expect tab.is_visible("Pass it again") and tally(tab) == "180 of 180 bounces"
}

test "even a scatter that's rolled on is exactly one longer shot, and R waits for the salt to stop" {
  tab = open_tab("/")
  tab.click("Stadium")
  tab.click("Pass the salt")
  tab.press("r")
  tab.click("Skip to the end")
  expect counts(tab) == [8, 7, 5, 6, 6, 4]

  tab.click("Roll on")
  wait(300ms)
  tab.press("r")
  tab.click("Skip to the end")
  expect counts(tab) == [9, 10, 5, 8, 7, 5] and tally(tab) == "60 of 60 bounces"

  for _ in 0..3 { roll_and_skip(tab) }
  expect counts(tab) == [14, 11, 11, 12, 7, 10] and salt(tab) == Spot { x: 193, y: 229 }
  rolled = (string(tab), colors(tab), counts(tab), news(tab), saved_drawing(tab))

  tab.type("Bounces", "96")
  expect tally(tab) == "0 of 96 bounces"
  pass_and_skip(tab)
  expect (string(tab), colors(tab), counts(tab), news(tab), saved_drawing(tab)) == rolled
}

test "helpers, links and other tabs don't hear of a roll, and a change in another tab forgets it" {
  (first, second) = (open_tab("/"), open_tab("/"))
  expect ask_carpenter(first) == "105 bends are fair from here."
  first.click("Ask the butler")
  wait(2s)
  advice = first.texts(css(".advice p"))
  pass_and_skip(first)
  roll_and_skip(first)
  expect carpenter_says(first) == "105 bends are fair from here."
  wait(2s)
  expect first.texts(css(".advice p")) == advice

  first.click("Copy a link to this table")
  expect link.read((first.copied() else "").cut('=').1 else "")?.bounces == 48
  expect first.count(css(".string line")) == 60 and second.count(css(".string line")) == 0

  second.click("Turn right 1°")
  expect first.count(css(".string line")) == 0 and not first.is_visible("Roll on")
  expect tally(first) == "0 of 48 bounces"
}

test "Undo and Redo outlast a roll, and using one forgets it, even as the salt rolls" {
  tab = open_tab("/")
  tab.click("Round")
  tab.click("Stadium")
  tab.click("Undo")
  saved = tab.stored(:local, "open-table")
  pass_and_skip(tab)
  roll_and_skip(tab)
  expect saved is not none and tab.stored(:local, "open-table") == saved

  tab.click("Roll on")
  wait(300ms)
  tab.click(each("Undo", "Redo"))
  wait(3s)
  expect tally(tab) == "0 of 48 bounces" and news(tab)[0] == "Take aim"
}

fn pass_at_supper(degrees: Int) -> BrowserTab {
  tab = open_supper()
  aim_at_supper(tab, degrees)
  pass_and_skip(tab)
  tab
}

test "a dinner's shot can be rolled on, and leaving the dinner forgets that" {
  tab = pass_at_supper(4)
  expect counts(tab) == [4, 0, 1, 4, 0] and news(tab)[1] == "The salt never reached Bo or Edie."
  roll_and_skip(tab)
  expect counts(tab) == [4, 4, 1, 4, 1] and tally(tab) == "36 of 36 bounces"
  expect news(tab) == ["Dinner isn't fair", "Ada had 4 visits, and Cleo only 1."]

  tab.click("The far corners")
  tab.click("Supper for five")
  expect tally(tab) == "0 of 24 bounces"
}

test "a dinner that's only fair once it's rolled on isn't won, and can still earn its star" {
  tab = pass_at_supper(11)
  expect counts(tab) == [3, 2, 2, 2, 1]
  roll_and_skip(tab)
  expect news(tab) == [
    "Dinner is fair!",
    "Every guest had 3 or 4 visits.",
    "But a win has to be fair at 24 bounces.",
  ]
  expect score(tab) == ["0 of 6 made fair", "0 of 6 unaided"] and not tab.is_visible("Next dinner")

  for _ in 0..3 { tab.click("Turn left 1°") }
  pass_and_skip(tab)
  expect score(tab) == ["1 of 6 made fair", "1 of 6 unaided"]
}

test "a dinner that's won stays won, however its roll turns out" {
  tab = pass_at_supper(8)
  roll_and_skip(tab)
  expect news(tab) == ["Dinner isn't fair", "Ada had 4 visits, and Bo only 2."]
  expect score(tab) == ["1 of 6 made fair", "1 of 6 unaided"] and tab.is_visible("Next dinner")

  roll_and_skip(tab)
  expect news(tab) == ["Dinner is fair!", "Every guest had 3 or 4 visits."]
  tab.click("Next dinner")
  expect tally(tab) == "0 of 40 bounces"
}

test "rolling on takes a refusal off the screen" {
  tab = open_tab("/")
  tab.click("Six dinners")
  tab.click("A glued cellar")
  for _ in 0..9 { tab.press_in(piece("Bottom handle"), "up") }
  pass_and_skip(tab)
  tab.press_in(piece("Bottom handle"), "up")
  expect news(tab)[0] == "The carpenter refuses"
  tab.press("r")
  expect news(tab)[0] == "There it goes…" and tally(tab) == "36 of 48 bounces"
}

test "with reduced motion, a roll appears at once" {
  tab = open_tab("/")
  tab.set_reduced_motion(true)
  tab.click("Pass the salt")
  tab.click("Roll on")
  tab.press("r")
  expect tally(tab) == "72 of 72 bounces" and counts(tab) == [11, 19, 10, 10, 18, 9]
}
