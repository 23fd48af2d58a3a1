// Reads the drawing back, and compares it with geometry that's worked out here.
import test_tabs { css, open_tab, wait }
import ./helpers { counts, pass_and_skip, position, reach_center, rim_path, string }
import ./rules/vector { Vector }

with test_tabs

// The pairs in a path or a list of points.
fn points_in(text: Str) -> List<Vector> {
  text.split(' ').list().filter_map(word => {
    (x, y) = word.cut(',')
    Vector { x: try x.to_float(), y: try y?.to_float() }
  })
}

test "the rim that's drawn for the stadium is a stadium, between its joints too" {
  tab = open_tab("/")
  tab.click("Stadium")
  points = points_in(rim_path(tab))
  expect points.size == 1 + 3 * 24
  for i in 0..points.size - 1 by 3 {
    halfway = (points[i] + (points[i + 1] + points[i + 2]) * 3.0 + points[i + 3]) / 8.0
    spine = halfway.nearest_between(Vector { x: -170.0 }, Vector { x: 170.0 })
    expect halfway.distance_to(spine).is_near(230.0, 0.2)
  }
}

test "the salt sets off along the arrow to a tenth of a degree, and follows the chalk line" {
  tab = open_tab("/")
  tab.click("Turn right 0.1°")
  chalk = points_in(tab.attribute(css(".chalk"), "points") else "")
  pass_and_skip(tab)
  points = string(tab)
  first_leg = points[1] - points[0]
  expect points[0] == Vector { x: -40.0, y: 150.0 }
  expect first_leg.x.atan2(-first_leg.y).to_degrees().is_near(82.1, 1e-6)
  expect chalk.size == points.size
  for i, point in points { expect point.distance_to(chalk[i]) < 0.1 }
}

test "each guest sits just outside their own circle" {
  tab = open_tab("/")
  tab.click("Round")
  tab.type("Guests", "4")
  for seat, side in [(1.0, -1.0), (1.0, 1.0), (-1.0, 1.0), (-1.0, -1.0)] {
    outward = Vector { x: side.0, y: side.1 }.with_length(1.0)
    head = position(tab, css(".guest:nth-child({seat + 1} of .guest)"))
    expect reach_center(tab, seat).distance_to(outward * 290.0) < 0.1
    expect head.distance_to(outward * 348.0) < 0.2
  }
}

test "a guest's circle is lit while the salt is in it" {
  tab = open_tab("/")
  tab.click("Pass the salt")
  var times_lit = 0
  for _ in 0..25 {
    wait(100ms)
    salt = position(tab, css(".salt"))
    for seat in 0..6 {
      is_lit = tab.count(css(".reaches > .lit:nth-child({seat + 1})")) == 1
      expect is_lit == (salt.distance_to(reach_center(tab, seat)) <= 90.0)
      if is_lit { times_lit += 1 }
    }
  }

  expect times_lit > 0
}

test "the bars are in proportion to the counts" {
  tab = open_tab("/")
  pass_and_skip(tab)

  // These counts were worked out separately, from the ellipse's own equation.
  expect counts(tab) == [7, 13, 6, 6, 12, 6]
  for seat, percent in [53, 100, 46, 46, 92, 46] {
    style = tab.attribute(css(".tally li:nth-child({seat + 1}) .bar"), "style") else ""
    expect style.contains("width: {percent}%")
  }
}
