// Ways to work the page and read it back, which the page tests share.
import test_tabs { BrowserTab, becomes_true, css, open_blank_tab, open_tab }
import ./rules/vector { Vector }

pub const sliders: List<Text> = ["Guests", "Reach", "Bounces"]

pub const some_pieces: List<Text> = [
  "Top handle", "Right handle", "Lower left handle", "Saltcellar",
]

// The table that the page opens with.
pub const opening_link = "?table=v2_ellipse_820_6_90_48_-40_150_0_0_0_0_0_0_0_0_0_0_0_0_0_0_0_0_end"

pub fn news(tab: BrowserTab) -> List<Text> { tab.texts(css(".news > *")) }

// What each toast says, without the button that closes it.
pub fn toasts(tab: BrowserTab) -> List<Text> {
  tab.texts(css(".toast")).map(text => text.replace(" ×", ""))
}

// Each guest's count, which has to be the same in the list and beside the guest.
pub fn counts(tab: BrowserTab) -> List<Int> {
  listed = tab.texts(css(".tally .visits"))
  expect tab.texts(css(".guest .count")) == listed
  listed.map(text => text.to_int() else panic("a count isn't a number"))
}

pub fn pass_and_skip(tab: BrowserTab) {
  tab.click("Pass the salt")
  tab.click("Skip to the end")
}

pub fn roll_and_skip(tab: BrowserTab) {
  tab.click("Roll on")
  tab.click("Skip to the end")
}

fn number(tab: BrowserTab, selector: Str, attribute: Str) -> F64 {
  tab.attribute(css(selector), attribute)?.to_float() else panic("{selector} has no {attribute}")
}

// The ends of the string's lines, in order.
pub fn string(tab: BrowserTab) -> List<Vector> {
  var points: List<Vector> = [line_end(tab, 1, 1)]
  for line in 1..=tab.count(css(".string line")) {
    expect line_end(tab, line, 1) == points[line - 1]
    points.push(line_end(tab, line, 2))
  }

  points
}

fn line_end(tab: BrowserTab, line: Int, end: Int) -> Vector {
  selector = ".string line:nth-of-type({line})"
  Vector { x: number(tab, selector, "x{end}"), y: number(tab, selector, "y{end}") }
}

// Where something is that has the transform "translate(X,Y)".
pub fn position(tab: BrowserTab, target: Str) -> Vector {
  transform = tab.attribute(target, "transform") else ""
  (x, y) = transform.replace("translate(", "").replace(")", "").cut(',')
  Vector { x: x.to_float() else panic("no x"), y: y?.to_float() else panic("no y") }
}

// A handle or the saltcellar, as a target.
pub fn piece(label: Str) -> Text { css("[aria-label='{label}']") }

pub fn is_at(tab: BrowserTab, label: Str, x: F64, y: F64) -> Bool {
  position(tab, piece(label)).distance_to(Vector { x, y }) < 1.5
}

fn reach_circle(seat: Int) -> Text { ".reaches > :nth-child({seat + 1}) .reach" }

pub fn reach_center(tab: BrowserTab, seat: Int) -> Vector {
  Vector { x: number(tab, reach_circle(seat), "cx"), y: number(tab, reach_circle(seat), "cy") }
}

pub fn reach_radius(tab: BrowserTab, seat: Int) -> F64 { number(tab, reach_circle(seat), "r") }

pub fn rim_path(tab: BrowserTab) -> Text { tab.attribute(css(".cloth"), "d") else "" }

pub fn aim(tab: BrowserTab) -> F64 {
  transform = tab.attribute(css(".arrow"), "transform") else ""
  transform.replace("rotate(", "").replace(")", "").to_float() else panic("no arrow is drawn")
}

pub fn point(tab: BrowserTab, x: F64, y: F64) { tab.point_at(css(".room"), x, y) }

pub fn hold(tab: BrowserTab, x: F64, y: F64) {
  point(tab, x, y)
  tab.pointer_down()
}

pub fn drag(tab: BrowserTab, from: (F64, F64), to: (F64, F64)) {
  hold(tab, from.0, from.1)
  point(tab, to.0, to.1)
  tab.pointer_up()
}

pub fn carpenter_says(tab: BrowserTab) -> Text { tab.texts(css(".carpenter p")).join("") }

// What the carpenter says once he has finished.
pub fn answer(tab: BrowserTab) -> Text {
  expect becomes_true(5s, () => carpenter_says(tab) != "He's trying every bend…")
  carpenter_says(tab)
}

// How many pegs each handle has, clockwise from the top.
pub fn peg_counts(tab: BrowserTab) -> List<Int> {
  List.filled_by(8, handle => Int(tab.count(css(".pegs > :nth-child({handle + 1}) .peg"))))
}

pub fn has_peg(tab: BrowserTab, handle: Int, x: Int, y: Int) -> Bool {
  own = ".pegs > :nth-child({handle + 1}) .peg"
  List
    .filled_by(tab.count(css(own)), i => position(tab, css("{own}:nth-child({i + 1})")))
    .any(at => at.x.round() == F64(x) and at.y.round() == F64(y))
}

pub fn ask_carpenter(tab: BrowserTab) -> Text {
  tab.click("Ask the carpenter")
  answer(tab)
}

// The address of a link in the older form, which has no `v2_` or `_end`. Its fields are the shape,
// the aim, the guests, the reach and the bounces, and then an x and a y for the salt and for each
// of the eight pulls. Those that are left off are 0.
pub fn link_to(fields: Str) -> Text {
  "/?table={fields}" + "_0".repeat(23 - fields.split('_').list().size)
}

// In a browser that has won no dinner, "Six dinners" begins at Supper for five.
pub fn open_supper() -> BrowserTab {
  tab = open_tab("/")
  tab.click("Six dinners")
  tab
}

// This turns from 4°, which is where Supper for five opens.
pub fn aim_at_supper(tab: BrowserTab, degrees: Int) {
  for _ in 4..degrees { tab.click("Turn right 1°") }
}

// Supper for five is fair at 8°. The salt still has to be passed.
pub fn solve_supper(tab: BrowserTab) { aim_at_supper(tab, 8) }

pub fn score(tab: BrowserTab) -> List<Text> { tab.texts(css(".score, .unaided")) }

pub fn open_phone(width: Int, height: Int) -> BrowserTab {
  tab = open_blank_tab()
  tab.add_touch_screen()
  tab.resize(width, height)
  tab.visit("/")
  tab
}

// The point that's this share of the way along a slider.
pub fn track_point(tab: BrowserTab, label: Str, share: F64) -> (F64, F64) {
  box = tab.bounding_box(label)
  (box.width * share, box.height / 2.0)
}

// All that the page shows of the open table's plan. Each slider has to agree with its number.
pub fn table_shown(tab: BrowserTab) -> List<Text> {
  amounts = tab.texts(css(".amount"))
  expect sliders.map(label => tab.value(label)) == amounts
  salt = tab.attribute(piece("Saltcellar"), "transform") else ""
  amounts + tab.texts(css(".bearing")) + [salt, rim_path(tab)]
}

// The window loses the focus, and gets it back.
pub fn leave_window(tab: BrowserTab) {
  tab.hide()
  tab.show()
}

pub fn lit_shape(tab: BrowserTab) -> List<Text> { tab.texts(css(".shapes [aria-pressed=true]")) }

// The key is left down.
pub fn hold_key(tab: BrowserTab, key: Str, repeats: Int) {
  tab.key_down(key)
  for _ in 0..repeats { tab.key_repeat(key) }
}

// However a gesture ends, the table that it leaves is the one that's kept, and it's one step at
// most. The other tab only ever sees what's kept.
pub fn expect_one_step_at_most(tab: BrowserTab, other: BrowserTab, gesture: fn()) {
  (before, saved) = (table_shown(tab), tab.stored(:local, "open-table"))
  gesture()
  after = table_shown(tab)
  expect table_shown(other) == after
  if after == before {
    expect tab.stored(:local, "open-table") == saved
    return
  }

  tab.click("Undo")
  expect table_shown(tab) == before
  tab.click("Redo")
  expect table_shown(tab) == after
}
