import test_tabs { css, open_tab, wait }
import ./helpers {
  aim, counts, drag, is_at, lit_shape, news, opening_link, pass_and_skip, piece, string,
}

with test_tabs

test "a shape's button is lit until its rim is bent, and pressing it again unbends it" {
  tab = open_tab("/")
  tab.click("Round")
  expect is_at(tab, "Right handle", 290.0, 0.0)
  expect lit_shape(tab) == ["Round"]
  tab.press_in(piece("Right handle"), "right")
  expect lit_shape(tab).is_empty()
  tab.click("Round")
  expect is_at(tab, "Right handle", 290.0, 0.0)
}

test "the sliders set the guests, their reach and the bounces" {
  tab = open_tab("/")
  pass_and_skip(tab)
  tab.type("Guests", "12")
  expect counts(tab) == List.filled(12, 0)
  tab.type("Guests", "2")
  tab.type("Reach", "55")
  tab.type("Bounces", "20")
  expect tab.texts(css(".amount")) == ["2", "55", "20"]
  expect tab.texts(css(".who")) == ["Ada", "Bo"] and tab.count(css(".reach[r='55']")) == 2
  pass_and_skip(tab)
  expect string(tab).size == 21 and tab.is_visible("20 of 20 bounces")
}

test "the buttons and the keys turn the aim" {
  tab = open_tab("/")
  tab.click("Turn right 1°")
  tab.click("Turn left 0.1°")
  expect aim(tab) == 82.9 and tab.is_visible("82.9°")
  tab.press("left")
  tab.press("left")
  tab.press("shift+right")
  expect aim(tab) == 81.0
}

test "the arrow keys on a slider move the slider, and not the aim" {
  tab = open_tab("/")
  tab.press_in("Guests", "right")
  expect counts(tab).size == 7 and aim(tab) == 82.0
}

test "the forecast names the guests whom a shot will miss, and they're put out when it does" {
  tab = open_tab("/")
  drag(tab, (-40.0, 150.0), (0.0, 0.0))
  drag(tab, (0.0, -150.0), (0.0, -150.0))
  expect news(tab) == ["Take aim", "This line won't reach anyone."]
  drag(tab, (150.0, 0.0), (150.0, 0.0))
  expect news(tab) == ["Take aim", "This line won't reach Ada, Cleo, Dev or Finn."]
  pass_and_skip(tab)
  expect counts(tab) == [0, 24, 0, 0, 24, 0]
  expect news(tab) == ["Dinner isn't fair", "The salt never reached Ada, Cleo, Dev or Finn."]
  expect tab.texts(css(".guest.pleased .name")) == ["Bo", "Edie"]
}

test "sound starts off, and a shot plays to its end with it on" {
  set_time_limit(120s)
  tab = open_tab("/")
  expect tab.attribute("Sound", "aria-pressed") == "false"
  tab.click("Sound")
  expect tab.attribute("Sound", "aria-pressed") == "true"
  tab.click("Round")
  tab.type("Guests", "12")
  tab.type("Bounces", "12")
  tab.click("Pass the salt")
  wait(8s)
  expect tab.is_visible("12 of 12 bounces")
}

test "P passes the salt and skips, L copies a link and M turns on sound, and none is a step" {
  tab = open_tab("/")
  tab.press("p")
  expect news(tab)[0] == "There it goes…"
  tab.press("p")
  expect counts(tab) == [7, 13, 6, 6, 12, 6]
  tab.press("l")
  expect tab.is_visible("A link to this table is on your clipboard.")
  expect (tab.copied() else "").ends_with(opening_link)
  tab.press("m")
  expect tab.attribute("Sound", "aria-pressed") == "true" and tab.is_disabled("Undo")
}

test "End and Home take a slider to its ends, as a step each" {
  tab = open_tab("/")
  tab.focus("Guests")
  for (key, guests) in [("end", 12), ("home", 2)] {
    tab.press(key)
    expect tab.value("Guests") == "{guests}" and counts(tab).size == guests
  }

  for guests in [12, 6] {
    tab.click("Undo")
    expect tab.value("Guests") == "{guests}" and counts(tab).size == guests
  }

  expect tab.is_disabled("Undo") and tab.is_visible("82.0°")
}
