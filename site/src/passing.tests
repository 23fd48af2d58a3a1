import test_tabs { css, open_tab, wait }
import ./helpers { counts, news, pass_and_skip, position, reach_center, reach_radius, string }
import ./rules/vector { Vector }

with test_tabs

test "nothing is counted until the salt is passed, and the counts grow as it goes" {
  tab = open_tab("/")
  wait(1s)
  expect counts(tab) == [0, 0, 0, 0, 0, 0] and tab.is_visible("0 of 48 bounces")

  tab.click("Pass the salt")
  wait(2s)
  early = counts(tab).sum()
  expect early > 0 and news(tab)[0] == "There it goes…"
  expect tab.is_visible("{string(tab).size - 2} of 48 bounces")
  expect position(tab, css(".salt")).distance_to(string(tab).last() else Vector {}) < 0.1

  wait(10s)
  expect counts(tab).sum() > early and tab.is_visible("48 of 48 bounces")
  expect tab.is_visible("Pass it again")
}

test "skipping ends the same way as watching, and so does passing it again" {
  tab = open_tab("/")
  pass_and_skip(tab)
  skipped = (counts(tab), news(tab), string(tab))
  tab.click("Pass it again")
  expect counts(tab).sum() == 0
  wait(12s)
  expect (counts(tab), news(tab), string(tab)) == skipped
}

test "the string that's drawn on the ellipse keeps the law of reflection" {
  tab = open_tab("/")
  pass_and_skip(tab)
  points = string(tab)
  expect points.size == 49
  for i in 1..48 {
    at = points[i]
    expect (at.x / 400.0).hypot(at.y / 260.0).is_near(1.0, 1e-9)
    normal = Vector { x: at.x / (400.0 * 400.0), y: at.y / (260.0 * 260.0) }.with_length(1.0)
    (back, onward) = ((points[i - 1] - at).with_length(1.0), (points[i + 1] - at).with_length(1.0))
    expect back.cross(normal).is_near(normal.cross(onward), 1e-6)
  }
}

test "each count is how often the drawn string enters that guest's drawn circle" {
  tab = open_tab("/")
  pass_and_skip(tab)
  points = string(tab)
  for seat, count in counts(tab) {
    expect count == entries(points, reach_center(tab, seat), reach_radius(tab, seat))
  }
}

test "as the salt rolls, each count keeps up with the string so far, and never falls" {
  tab = open_tab("/")
  tab.type("Bounces", "12")
  tab.click("Pass the salt")
  var before = counts(tab)
  for _ in 0..20 {
    wait(300ms)
    points = string(tab)
    for seat, count in counts(tab) {
      expect count == entries(points, reach_center(tab, seat), 90.0) and count >= before[seat]
    }

    before = counts(tab)
  }

  expect tab.is_visible("Pass it again")
}

fn entries(points: [Vector], center: Vector, radius: F64) -> Int {
  var total = 0, was_within = false
  for i in 1..points.size {
    for step in 0..=500 {
      is_within = points[i - 1].toward(points[i], F64(step) / 500.0).distance_to(center) <= radius
      if is_within and not was_within { total += 1 }
      was_within = is_within
    }
  }

  total
}

test "a finished shot is called steady on the ellipse, and a scatter on the stadium" {
  tab = open_tab("/")
  pass_and_skip(tab)
  expect tab.has_text(css(".tally small"), "A steady pattern.")
  tab.click("Stadium")
  pass_and_skip(tab)
  expect tab.has_text(css(".tally small"), "A scatter.")
}
