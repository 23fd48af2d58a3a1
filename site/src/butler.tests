import test_tabs { BrowserTab, css, open_tab, wait }
import ./helpers { aim, counts, drag, news, open_supper, pass_and_skip }

with test_tabs

fn ticks(tab: BrowserTab) -> Int {
  (tab.attribute(css(".dial path"), "d") else "").bytes.count(byte => byte == 'M')
}

fn ask(tab: BrowserTab) {
  tab.click("Ask the butler")
  wait(1s)
}

// From the middle of a circle the salt goes back and forth. It passes within 90 of a guest on a rim
// of radius 290 if it's aimed within 18.08° of them, or of the guest opposite.
test "for two guests at a round table, the fair aims are those near either of them" {
  tab = open_tab("/")
  tab.click("Round")
  tab.type("Guests", "2")
  drag(tab, (-40.0, 150.0), (0.0, 0.0))
  ask(tab)
  expect tab.is_visible("74 of 360 whole degrees are fair.") and ticks(tab) == 74
  expect (tab.attribute(css(".dial path"), "d") else "").contains("M 50.0,0.0 68.0,0.0")

  drag(tab, (0.0, 150.0), (0.0, 150.0))
  tab.click("Next fair aim")
  expect aim(tab) == 252.0
  drag(tab, (-50.0, -150.0), (-50.0, -150.0))
  tab.click("Next fair aim")
  expect aim(tab) == 72.0

  // At this aim the salt slips through each circle, bounces just outside it, and so enters it
  // again.
  pass_and_skip(tab)
  expect counts(tab) == [48, 47]
  expect news(tab) == ["Dinner is fair!", "Every guest had 47 or 48 visits."]
  expect tab.count(css(".guest.delighted")) == 2
}

test "advice about an earlier table is never shown" {
  tab = open_tab("/")
  tab.click("Round")
  ask(tab)
  expect ticks(tab) > 0 and not tab.is_disabled("Next fair aim")
  tab.click("Stadium")
  expect tab.is_visible("He's trying every whole degree…")
  expect tab.count(css(".dial")) == 0 and tab.is_disabled("Next fair aim")
  wait(1s)
  expect tab.count(css(".dial")) == 1
  tab.click("Ask the butler")
  expect tab.count(css(".dial")) == 0
}

test "the butler says so when no aim is fair" {
  tab = open_tab("/")
  tab.click("Round")
  drag(tab, (-40.0, 150.0), (0.0, 0.0))
  ask(tab)
  expect tab.is_visible("No whole degree is fair from here.") and tab.is_disabled("Next fair aim")
}

test "at Match night, his next fair aim is one step of Undo" {
  tab = open_supper()
  tab.click("Match night")
  ask(tab)
  expect tab.is_visible("12 of 360 whole degrees are fair.") and aim(tab) == 60.0
  tab.click("Next fair aim")
  expect aim(tab) == 103.0 and news(tab)[1] == "The butler nods. This line is fair."
  tab.click("Undo")
  expect aim(tab) == 60.0 and tab.is_disabled("Undo")
}
