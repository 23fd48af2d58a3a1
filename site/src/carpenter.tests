import test_tabs { BrowserTab, css, open_tab, wait }
import ./helpers {
  aim, answer, ask_carpenter, carpenter_says, counts, drag, has_peg, is_at, pass_and_skip,
  peg_counts,
}

with test_tabs

const button = "Make the smallest fair bend"

fn expect_to_be_searching(tab: BrowserTab) {
  expect carpenter_says(tab) == "He's trying every bend…" and tab.is_disabled(button)
  expect tab.count(css(".peg")) == 0
}

test "his button makes the smallest fair bend, as one step of Undo" {
  set_time_limit(3m)
  tab = open_tab("/")
  tab.click("Ask the carpenter")
  expect_to_be_searching(tab)
  expect answer(tab) == "105 bends are fair from here."
  expect peg_counts(tab) == [1, 6, 3, 9, 70, 3, 3, 10]
  expect tab.is_disabled("Undo") and tab.stored_keys(:local).is_empty()

  tab.click(button)
  expect is_at(tab, "Upper left handle", -273.0, -174.0) and counts(tab) == List.filled(6, 0)
  expect answer(tab) == "This table is fair as it is." and tab.is_disabled(button)
  expect tab.count(css(".peg")) == 0
  pass_and_skip(tab)
  expect counts(tab) == [9, 9, 9, 9, 9, 8]

  tab.click("Undo")
  expect is_at(tab, "Upper left handle", -283.0, -184.0) and tab.is_disabled("Undo")
  expect_to_be_searching(tab)
  expect answer(tab) == "105 bends are fair from here." and not tab.is_disabled("Redo")
  expect tab.count(css(".peg")) == 105
}

test "a change in another tab takes his answer away at once, and his bend shows in both" {
  set_time_limit(3m)
  (first, second) = (open_tab("/"), open_tab("/"))
  expect ask_carpenter(first) == "105 bends are fair from here."
  second.click("Turn right 1°")
  expect_to_be_searching(first)
  expect answer(first) == "112 bends are fair from here." and first.count(css(".peg")) == 112

  first.click(button)
  for tab in [first, second] { expect is_at(tab, "Lower right handle", 273.0, 174.0) }
  pass_and_skip(first)
  expect counts(first) == [8, 9, 8, 8, 8, 8]
}

test "a change in the middle of his search gets a whole answer, even if it's undone at once" {
  set_time_limit(3m)
  tab = open_tab("/")
  tab.click("Ask the carpenter")
  wait(125ms)
  expect_to_be_searching(tab)
  tab.click("Turn right 1°")
  is_undone = each(false, true)
  if is_undone {
    wait(15ms)
    tab.click("Undo")
  }

  expect answer(tab) == "{if is_undone { 105 } else { 112 }} bends are fair from here."
}

test "with mirrored pulls, his bend is mirrored too" {
  set_time_limit(3m)
  tab = open_tab("/")
  tab.click("Mirror my pulls")
  expect ask_carpenter(tab) == "214 bends are fair from here."
  tab.click(button)
  expect is_at(tab, "Top handle", 0.0, -230.0) and is_at(tab, "Bottom handle", 0.0, 230.0)
  pass_and_skip(tab)
  expect counts(tab) == [11, 11, 11, 10, 11, 11]
}

test "at the glued cellar, his bend wins nothing until the salt is passed" {
  set_time_limit(3m)
  tab = open_tab("/")
  tab.click("Six dinners")
  tab.click("A glued cellar")
  expect ask_carpenter(tab) == "201 bends are fair from here."
  expect has_peg(tab, 0, -75, -275) and not has_peg(tab, 4, -65, 165)
  tab.click(button)
  expect is_at(tab, "Top handle", -75.0, -275.0) and tab.is_visible("0 of 6 made fair")
  pass_and_skip(tab)
  expect counts(tab) == [5, 5, 4, 4, 5] and tab.is_visible("1 of 6 made fair")
  expect tab.is_visible("0 of 6 unaided")
}

test "at the banquet he finds three bends and no mirrored one, and can't be asked at Match night" {
  set_time_limit(3m)
  tab = open_tab("/")
  tab.click("Six dinners")
  tab.click("The banquet")
  expect ask_carpenter(tab) == "3 bends are fair from here." and peg_counts(tab).sum() == 3
  expect has_peg(tab, 1, 215, -205) and has_peg(tab, 5, -185, 285) and has_peg(tab, 6, -340, 20)
  tab.click("Mirror my pulls")
  expect_to_be_searching(tab)
  expect answer(tab) == "No single bend is fair from here." and tab.is_disabled(button)
  tab.click("Mirror my pulls")
  expect answer(tab) == "3 bends are fair from here."
  tab.click("Match night")
  expect tab.is_disabled("Ask the carpenter") and not tab.is_checked("Ask the carpenter")
  expect tab.count(css(".carpenter, .peg")) == 0
}

test "he and the butler can be asked together, and each goes by himself" {
  set_time_limit(3m)
  tab = open_tab("/")
  tab.click("Ask the butler")
  expect ask_carpenter(tab) == "105 bends are fair from here."
  wait(1s)
  expect tab.is_visible("No whole degree is fair from here.")
  tab.click("Ask the carpenter")
  expect tab.count(css(".carpenter, .peg")) == 0
    and tab.is_visible("No whole degree is fair from here.")
}

test "pegs match their handles, lie under the line, take no presses and aren't saved" {
  set_time_limit(3m)
  (tab, plain) = (open_tab("/"), open_tab("/", browser: "plain"))
  _ = ask_carpenter(tab)
  colors = List.filled_by(8, i => style(tab, ".pegs > :nth-child({i + 1})"))
  expect Set.of(colors).size == 8 and tab.count(css(".pegs ~ .chalk")) == 1
  for i, color in colors {
    expect style(tab, ".piece:nth-child({i + 1} of .piece) .pegged") == color
  }

  for each in [tab, plain] {
    pass_and_skip(each)
    each.click("Save the string drawing")
  }

  expect tab.count(css(".peg")) == 105 and tab.count(css(".pegs ~ .string")) == 1
  expect tab.downloads()[0].text() == plain.downloads()[0].text()

  // A press on a peg goes through to the cloth, and aims.
  expect has_peg(tab, 6, -310, 0)
  drag(tab, (-310.0, 0.0), (-310.0, 0.0))
  expect aim(tab).is_near(299.1, 0.3) and is_at(tab, "Left handle", -400.0, 0.0)
}

fn style(tab: BrowserTab, selector: Str) -> Text? { tab.attribute(css(selector), "style") }
