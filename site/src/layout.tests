// Measures the page in Chromium, for things that cover each other or are off the screen.
import test_tabs { BoundingBox, BrowserTab, css, open_tab, wait }
import ./helpers { drag, link_to, open_phone, pass_and_skip, roll_and_skip, solve_supper }
import ./rules/link
import ./rules/plan { Plan }
import ./rules/samples
import ./rules/shape { Shape }
import ./rules/vector { Vector }

with test_tabs

fn middle(box: BoundingBox) -> Vector {
  Vector { x: box.x + box.width / 2.0, y: box.y + box.height / 2.0 }
}

fn expect_names_to_cover_nothing(tab: BrowserTab) {
  // The counts pop as they appear.
  wait(1s)
  (names, counts) =
    (tab.bounding_boxes(css(".guest .name")), tab.bounding_boxes(css(".guest .count")))
  expect names.size == 12 and counts.size == 12
  for seat, name in names {
    expect not (names[..seat] + counts).any(other => name.overlaps(other))
  }
}

fn open_narrow_waist() -> BrowserTab {
  tab = open_tab("/")
  tab.click("Six dinners")
  tab.click("The banquet")
  tab.click("Mirror my pulls")
  drag(tab, (0.0, -150.0), (0.0, -40.0))
  tab
}

test "at a narrow waist, each name can be read beside its own guest" {
  tab = open_narrow_waist()

  // A phone's names are a third larger than its other parts, so their middles are farther out.
  (width, farthest) = each((1280, 1.6), (390, 2.0))
  tab.resize(width, 800)
  expect_names_to_cover_nothing(tab)

  faces = tab.bounding_boxes(css(".guest .face > circle"))
  for seat, name in tab.bounding_boxes(css(".guest .name")) {
    distance = middle(name).distance_to(middle(faces[seat]))
    expect distance < farthest * faces[seat].width
    for other, face in faces {
      if other != seat {
        expect not name.overlaps(face) and middle(name).distance_to(middle(face)) > distance
      }
    }
  }
}

const tiny_table = "/?table=round_900_12_100_36_0_0_0_220_0_0_-220_0_0_0_0_-220_0_0_220_0_0_0"

fn open_crowded(is_tiny: Bool) -> BrowserTab {
  if is_tiny { open_tab(tiny_table) } else { open_narrow_waist() }
}

// These are all round, so their boxes may overlap at the corners.
fn are_apart(one: BoundingBox, other: BoundingBox) -> Bool {
  middle(one).distance_to(middle(other)) >= (one.width + other.width) / 2.0
}

test "on a tiny table and at a narrow waist, each count can be read beside its own guest" {
  set_time_limit(3m)
  is_tiny = each(true, false)
  (width, height) = each((1366, 768), (390, 844))
  tab = open_crowded(is_tiny)
  tab.resize(width, height)
  pass_and_skip(tab)
  expect tab.is_visible("Dinner is fair!") == is_tiny

  // Delighted guests bob for a while.
  wait(2s)
  expect_names_to_cover_nothing(tab)
  faces = tab.bounding_boxes(css(".guest .face > circle"))
  counts = tab.bounding_boxes(css(".guest .count circle"))
  pieces = tab.bounding_boxes(css(".brass, .glass"))
  expect faces.size == 12 and counts.size == 12 and pieces.size == 9
  for seat, count in counts {
    expect (faces + pieces + counts[..seat]).all(other => are_apart(count, other))
    distance = middle(count).distance_to(middle(faces[seat]))
    expect distance < 1.6 * faces[seat].width
    expect faces.count(face => middle(count).distance_to(middle(face)) <= distance) == 1
  }
}

// Each name is compared with itself in a wide window, where its size is known to be 21 units.
test "on an upright phone, every name is at least 11 pixels in size, and none is cut off" {
  set_time_limit(3m)
  tab = open_crowded(each(true, false))
  tab.resize(1366, 768)
  pixels = 21.0 * tab.bounding_box(css(".room")).width / 1160.0
  known = tab.bounding_boxes(css(".guest .name"))
  for width in [430, 390, 320] {
    tab.resize(width, 844)
    expect_names_to_cover_nothing(tab)
    room = tab.bounding_box(css(".room"))
    for seat, name in tab.bounding_boxes(css(".guest .name")) {
      expect pixels * name.width / known[seat].width >= 11.0
      expect name.x >= 0.0 and name.x + name.width <= F64(width)
      expect name.y >= room.y and name.y + name.height <= room.y + room.height
    }
  }
}

test "however the table is bent, no name covers a name or a count" {
  set_time_limit(3m)
  tab = open_tab("/")
  tab.resize(each(1280, 390), 800)
  waists = [60.0, 90.0, 130.0].map(y => samples.unbent(:peanut).pulled(0, Vector { y }, true))
  for plan in waists + Shape.all.map(start => samples.bent(start, 1)) {
    tab.visit("/?table={link.write(Plan { ..plan, guests: 12 })}")
    expect_names_to_cover_nothing(tab)
  }
}

fn expect_to_be_in_view(tab: BrowserTab, width: Int, height: Int) {
  wait(1s)
  boxes =
    tab.bounding_boxes(css(".cloth, .guest, .guest .name, .count, .news > *, .announcer button"))
  expect boxes.size >= 4 + 3 * tab.count(css(".guest"))
  for box in boxes {
    expect box.width > 0.0 and box.x >= 0.0 and box.x + box.width <= F64(width)
    expect box.y >= 0.0 and box.y + box.height <= F64(height)
  }

  expect not tab.bounding_box(css(".room")).overlaps(tab.bounding_box(css(".announcer")))
  expect not tab.overflows_horizontally(css("html"))
}

test "on a phone held sideways, the guests, the verdict and the main button are in view together" {
  tab = open_tab("/")
  tab.resize(844, 390)
  if each(false, true) {
    tab.click("Six dinners")
    tab.click("The banquet")
  }

  expect_to_be_in_view(tab, 844, 390)
  pass_and_skip(tab)
  expect_to_be_in_view(tab, 844, 390)
}

test "so they are in any wide window, with the tallest table, the longest verdict or both buttons" {
  set_time_limit(3m)
  (width, height) =
    each((568, 320), (667, 375), (844, 330), (932, 430), (1024, 500), (1024, 600), (1280, 800))
  tab = open_tab(link_to("round_150_12_40_12"))
  tab.resize(width, height)
  pass_and_skip(tab)
  expect tab.has_text(css(".news"), "The salt never reached Bo, Cleo, Dev, Edie, Finn, Hana")
  expect_to_be_in_view(tab, width, height)

  tab.click("Six dinners")
  solve_supper(tab)
  pass_and_skip(tab)
  expect tab.is_visible("Next dinner")
  expect_to_be_in_view(tab, width, height)
}

fn expect_buttons_to_fit(tab: BrowserTab, width: Int, height: Int, labels: [Text]) {
  expect tab.texts(css(".announcer button")) == labels
  expect_to_be_in_view(tab, width, height)
  boxes = tab.bounding_boxes(css(".news > *, .announcer button"))
  for i, box in boxes { expect not boxes[..i].any(other => box.overlaps(other)) }
  for label in labels { expect not tab.overflows_horizontally(label) }
}

test "the verdict and every button are whole and apart, before and after a roll" {
  set_time_limit(3m)
  (width, height) =
    each((1366, 768), (390, 844), (844, 390), (320, 568), (568, 320), (600, 900), (1024, 600))
  tab = open_tab("/")
  tab.click("Six dinners")
  solve_supper(tab)
  tab.resize(width, height)
  pass_and_skip(tab)
  expect_buttons_to_fit(tab, width, height, ["Next dinner", "Roll on", "Pass it again"])
  roll_and_skip(tab)
  expect_buttons_to_fit(tab, width, height, ["Next dinner", "Roll on", "Pass it again"])

  for _ in 0..3 { tab.press("right") }
  pass_and_skip(tab)
  roll_and_skip(tab)
  expect tab.is_visible("But a win has to be fair at 24 bounces.")
  expect_buttons_to_fit(tab, width, height, ["Roll on", "Pass it again"])
}

// The salt runs to and fro through a narrow waist, and passes the guests there on every leg.
test "a count of three digits fits its badge and the tally" {
  set_time_limit(3m)
  waisted = samples.unbent(:peanut).pulled(0, Vector { y: 90.0 }, true)
  tab = open_tab("/?table={link.write(Plan { ..waisted, aim: 900, guests: 12, reach: 140 })}")
  pass_and_skip(tab)
  for _ in 0..7 { roll_and_skip(tab) }
  expect tab.texts(css(".tally .visits"))[0] == "180"
  for width in [1366, 320] {
    tab.resize(width, 768)
    wait(1s)
    badges = tab.bounding_boxes(css(".count circle"))
    for seat, digits in tab.bounding_boxes(css(".count text")) {
      expect digits.width < 0.85 * badges[seat].width
    }

    expect not tab.overflows_horizontally(css(".tally li:first-child .visits"))
  }
}

test "when storage is full, the page's notice doesn't cover what's said of a link" {
  set_time_limit(3m)
  (width, height) = each((390, 844), (320, 568), (844, 390), (700, 900), (1366, 768))
  tab = open_phone(width, height)
  tab.set_storage_full(true)
  tab.visit(tiny_table)
  wait(1s)
  expect tab.has_text(css(".toast"), "couldn't be kept")
  expect not tab.bounding_box(css(".toast")).overlaps(tab.bounding_box(css("#notices p")))
}
