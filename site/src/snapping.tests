import test_tabs { BrowserTab, css, open_tab, wait }
import ./helpers {
  answer, ask_carpenter, carpenter_says, counts, drag, has_peg, hold, is_at, link_to, pass_and_skip,
  peg_counts, piece, point, position,
}
import ./rules/vector { Vector }

with test_tabs

const searching = "He's trying every bend…"

fn upper_right(tab: BrowserTab) -> Vector { position(tab, piece("Upper right handle")) }

test "a held handle shows only its own pegs, which stay put, and snaps onto one that's near" {
  set_time_limit(3m)
  tab = open_tab("/")
  _ = ask_carpenter(tab)
  hold(tab, 283.0, -184.0)
  expect peg_counts(tab) == [0, 6, 0, 0, 0, 0, 0, 0]
  point(tab, 266.0, -181.0)
  wait(1s)
  expect peg_counts(tab) == [0, 6, 0, 0, 0, 0, 0, 0] and has_peg(tab, 1, 263, -184)
  tab.pointer_up()
  expect upper_right(tab) == Vector { x: 262.8, y: -183.8 }
  expect answer(tab) == "This table is fair as it is."
  pass_and_skip(tab)
  expect counts(tab) == [9, 9, 9, 8, 9, 9]

  tab.click("Undo")
  expect answer(tab) == "105 bends are fair from here." and tab.is_disabled("Undo")
  drag(tab, (283.0, -184.0), (283.0, -150.0))
  expect is_at(tab, "Upper right handle", 283.0, -150.0) and carpenter_says(tab) == searching

  tab.click("Ask the carpenter")
  tab.click("Undo")
  drag(tab, (283.0, -184.0), (266.0, -181.0))
  expect is_at(tab, "Upper right handle", 266.0, -181.0)
}

test "a mirrored peg that pushes the salt is fair from where it's pushed to" {
  set_time_limit(3m)
  tab = open_tab("/")
  tab.click("Mirror my pulls")
  _ = ask_carpenter(tab)
  expect has_peg(tab, 0, 0, -160)
  drag(tab, (0.0, -260.0), (1.0, -162.0))
  expect is_at(tab, "Bottom handle", 0.0, 160.0) and position(tab, css(".salt")).y < 150.0
  pass_and_skip(tab)
  expect counts(tab) == [7, 7, 7, 6, 7, 7]
}

test "a still press or a drag that's put back keeps his answer, and arrow keys never snap" {
  set_time_limit(3m)
  tab = open_tab("/")
  tab.press_in(piece("Upper right handle"), "left")
  _ = ask_carpenter(tab)
  (pegs, start) = (peg_counts(tab), upper_right(tab))
  expect has_peg(tab, 1, 263, -184)

  drag(tab, (273.0, -184.0), (273.0, -184.0))
  expect upper_right(tab) == start and peg_counts(tab) == pegs
  hold(tab, 273.0, -184.0)
  point(tab, 200.0, -150.0)
  tab.press("escape")
  tab.pointer_up()
  expect upper_right(tab) == start and peg_counts(tab) == pegs

  tab.press_in(piece("Upper right handle"), "shift+left")
  expect upper_right(tab).x.is_near(start.x - 1.0, 0.01) and carpenter_says(tab) == searching
}

test "an answer that comes during a drag is about the table before it, until another tab's change" {
  set_time_limit(3m)
  (tab, other) = (open_tab("/"), open_tab("/"))
  tab.click("Ask the carpenter")
  hold(tab, 283.0, -184.0)
  point(tab, 283.0, -150.0)
  expect answer(tab) == "105 bends are fair from here." and has_peg(tab, 1, 263, -184)

  other.click("Turn right 1°")
  expect carpenter_says(tab) == searching and tab.count(css(".peg")) == 0
  point(tab, 266.0, -181.0)
  tab.pointer_up()
  expect is_at(tab, "Upper right handle", 283.0, -184.0)
}

test "dragging the salt, the aim or a slider takes his answer away before it's let go" {
  set_time_limit(3m)
  tab = open_tab("/")
  _ = ask_carpenter(tab)
  match each(0..3) {
    0 => {
      hold(tab, -40.0, 150.0)
      point(tab, 0.0, 100.0)
    }
    1 => hold(tab, 0.0, 0.0)
    else => tab.type("Reach", "91")
  }

  expect carpenter_says(tab) == searching and tab.count(css(".peg")) == 0
}

test "on a short stadium, snapping comes before leveling" {
  set_time_limit(3m)
  tab = open_tab(link_to("stadium_20_3_100_12_0_0_0_0_0_0_-200"))
  drag(tab, (200.0, 0.0), (187.0, 3.0))
  expect is_at(tab, "Right handle", 187.0, 0.0)
  tab.click("Undo")
  _ = ask_carpenter(tab)
  drag(tab, (200.0, 0.0), (187.0, 3.0))
  expect is_at(tab, "Right handle", 190.0, 0.0)
}
