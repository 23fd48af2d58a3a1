import test_tabs { css, open_tab }

with test_tabs

test "the page opens on an ellipse that's laid for six" {
  tab = open_tab("/")
  expect tab.texts(css(".guest .name")) == ["Ada", "Bo", "Cleo", "Dev", "Edie", "Finn"]
  edge = tab.attribute(css(".cloth"), "d") else ""
  expect edge.starts_with("M 0.0,-260.0 C") and edge.contains(" 400.0,0.0 C")
}

test "the instructions name only what can be done" {
  tab = open_tab("/")
  expect tab.is_visible(
    "Pull the brass handles. Drag the salt. Press the cloth to aim. Favor nobody."
  )
  tab.click("Six dinners")
  expect tab.is_visible("Press the cloth to aim. Favor nobody.")
}

test "the page fits a phone" {
  tab = open_tab("/")
  tab.resize(each(320, 390), 800)
  tab.type("Guests", "12")
  expect not tab.overflows_horizontally(css("html"))
}

test "with reduced motion, the whole string appears at once" {
  tab = open_tab("/")
  tab.set_reduced_motion(true)
  tab.click("Pass the salt")
  expect tab.is_visible("48 of 48 bounces")
}

test "random use doesn't break the page" {
  set_time_limit(120s)
  open_tab("/").run_random_steps(60)
}
