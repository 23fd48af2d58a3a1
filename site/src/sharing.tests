import random
import test_tabs { BrowserTab, TabStorageArea, css, open_blank_tab, open_tab, wait }
import ./helpers {
  aim, counts, hold_key, is_at, link_to, lit_shape, news, open_supper, opening_link, pass_and_skip,
  piece, rim_path, solve_supper, string, toasts,
}

with test_tabs

const round_for_three = link_to("round_900_3_60_12_0_-145")

test "a friend who follows a link gets the same table and the same shot" {
  tab = open_tab("/")
  tab.click("Stadium")
  tab.press_in(piece("Lower left handle"), "up")
  tab.type("Guests", "9")
  tab.click("Copy a link to this table")
  (_, query) = (tab.copied() else "").cut('?')
  pass_and_skip(tab)

  friend = open_tab("/?{query else ""}", browser: "phone")
  pass_and_skip(friend)
  expect rim_path(friend) == rim_path(tab) and string(friend) == string(tab)
  expect counts(friend) == counts(tab) and counts(friend).size == 9
}

test "a link can be undone, and doesn't come back at a reload" {
  tab = open_tab("/")
  tab.click("Peanut")
  tab.visit(round_for_three)
  wait(1s)
  expect is_at(tab, "Right handle", 290.0, 0.0) and aim(tab) == 90.0
  expect tab.is_visible("This is the table from your link. Undo brings back your own.")
  tab.click("Undo")
  tab.reload()
  expect is_at(tab, "Right handle", 410.0, 0.0) and counts(tab).size == 6
}

test "a damaged link is explained" {
  tab = open_tab("/?table=round_900")
  expect tab.is_visible("That link is damaged, so here's your own table.") and counts(tab).size == 6
}

test "a link can't bring in a rim that crosses itself" {
  tab = open_tab(link_to("stadium_0_3_60_12_0_0_0_520"))
  expect news(tab) == ["The carpenter refuses", "The rim would cross itself."]
  expect is_at(tab, "Top handle", 0.0, -260.0) and counts(tab).size == 6
  expect tab.is_disabled("Undo") and not tab.has_text(css("body"), "the table from your link")
}

test "the saved drawing has the rim and every leg of the string" {
  tab = open_tab(round_for_three)
  expect tab.is_disabled("Save the string drawing")
  tab.press("s")
  expect tab.downloads().is_empty()

  pass_and_skip(tab)
  tab.click("Save the string drawing")
  [file] = tab.downloads() else panic("there should be one file")
  picture = file.text()
  expect file.name == "pass-the-salt.svg" and picture.contains(rim_path(tab))
  expect picture.lines().count(line => line.starts_with("<polyline")) == 12
  expect picture.contains(`points="0.0,-145.0 251.1,-145.0"`)
  expect picture.contains(`points="251.1,-145.0 0.0,290.0"`)
}

test "the table that a link replaced can still be had after the tab is closed" {
  tab = open_tab("/")
  tab.click("Peanut")
  tab.visit(round_for_three)
  tab.close()

  next_day = open_tab("/")
  next_day.click("Undo")
  expect is_at(next_day, "Right handle", 410.0, 0.0) and counts(next_day).size == 6
}

// The address that's copied for the round table, with its upper left handle pulled 40 down.
fn copied_address() -> Text {
  tab = open_tab("/", browser: "sender")
  tab.click("Round")
  for _ in 0..4 { tab.press_in(piece("Upper left handle"), "down") }

  tab.click("Copy a link to this table")
  "/?{(tab.copied() else "").cut('?').1 else ""}"
}

test "a link that has lost its last character, or all of its table, is damaged and changes nothing" {
  address = copied_address()
  tab = open_tab(each(address.first_bytes(address.size - 1), "/?table="))
  expect tab.is_visible("That link is damaged, so here's your own table.")
  expect is_at(tab, "Right handle", 400.0, 0.0) and tab.is_disabled("Undo")
}

test "the whole link opens, and so does one that was copied before links had an ending" {
  older = "/?table=round_820_6_90_48_-40_150_0_0_0_0_0_0_0_0_0_0_0_0_0_0_0_40"
  tab = open_tab(each(copied_address(), older))
  expect is_at(tab, "Upper left handle", -205.0, -165.0)
}

const opened = "This is the table from your link. Undo brings back your own."
const not_kept = "The table from your link couldn't be kept. Reload to open it again."

type Mishap = nothing | saved_over_once | saved_over_always | storage_is_full

// The aim of each table that's kept, oldest first.
fn kept_aims() -> List<F64> {
  tab = open_tab("/")
  var aims: List<F64> = [aim(tab)]
  while not tab.is_disabled("Undo") {
    tab.click("Undo")
    aims.push(aim(tab))
  }

  for _ in 1..aims.size { tab.click("Redo") }
  tab.close()
  aims.reversed()
}

// A tab that hasn't heard of a link's step yet saves the history as it was without it.
test "a link says that it has opened only if it's a step, and otherwise stays in the address" {
  set_time_limit(3m)
  var rng = random.new(each(0..3))
  open_tab("/").click("Turn right 1°")
  var aims: List<F64> = [82.0, 83.0]
  for degrees in 100..108 {
    mishap = Mishap.all[rng.below(Mishap.all.size)]
    address = link_to("egg_{degrees * 10}_3_60_12")
    tab = open_blank_tab()
    older = tab.stored(:local, "open-table")
    tab.set_storage_full(mishap == :storage_is_full)
    tab.visit(address)
    if mishap == :saved_over_once { tab.store(:local, "open-table", older) }
    for _ in 0..30 {
      if mishap == :saved_over_always { tab.store(:local, "open-table", older) }
      wait(100ms)
    }

    is_kept = mishap is :nothing | :saved_over_once
    expect tab.is_visible(opened) == is_kept and tab.is_visible(not_kept) != is_kept
    expect tab.address() == if is_kept { "/" } else { address }
    if not is_kept {
      tab.set_storage_full(false)
      tab.reload()
      wait(1s)
      expect tab.is_visible(opened)
    }

    tab.close()
    aims.push(F64(degrees))
    expect kept_aims() == aims
  }
}

test "a link that's waiting its turn stays in the address, and goes to the open table" {
  first = open_tab(round_for_three)
  address = link_to("egg_1000_3_60_12")
  second = open_tab(address)
  expect second.address() == address and not second.is_visible(opened)
  second.click("Six dinners")
  wait(1s)
  expect first.is_visible(opened) and second.is_visible(opened) and second.address() == "/"
  expect aim(second) == 100.0 and kept_aims() == [82.0, 90.0, 100.0]
}

test "a link that's undone and replaced at once doesn't come back" {
  tab = open_tab(round_for_three)
  tab.click("Undo")
  tab.click("Turn right 1°")
  wait(3s)
  expect kept_aims() == [82.0, 83.0] and tab.address() == "/"
}

test "a link to the table that's already there says nothing and stores nothing" {
  tab = open_tab("/{opening_link}")
  wait(1s)
  expect tab.address() == "/" and toasts(tab).is_empty()
  expect tab.is_disabled("Undo") and tab.stored_keys(:local).is_empty()

  tab.visit("/{opening_link.replace("ellipse", "egg")}")
  wait(1s)
  expect toasts(tab) == [opened] and tab.stored_keys(:local) == ["open-table"]
}

test "a link that's refused gives its reason and no other message, and changes nothing" {
  (link, reason) = each(
    (
      "v2_round_820_6_90_48_-40_150_0_0_0_0_151_0_0_0_0_0_0_0_0_0_0_0_end",
      "That would leave no room for the chairs.",
    ),
    (
      "v2_peanut_820_6_90_48_-40_150_0_280_0_0_0_0_0_0_0_0_0_0_0_0_0_0_end",
      "The rim would run into itself.",
    ),
    (
      "v2_round_820_6_90_48_-40_150_0_0_0_0_-580_0_0_0_0_0_0_0_580_0_0_0_end",
      "That would turn the table inside out.",
    ),
  )
  tab = open_tab("/?table={link}")
  wait(1s)
  expect news(tab) == ["The carpenter refuses", reason] and toasts(tab).is_empty()
  expect tab.address() == "/" and lit_shape(tab) == ["Ellipse"] and tab.is_disabled("Undo")
}

// Every key in storage but the open table's, with what it holds. With no accounts, `:device` is
// just another name for `:local`.
fn stored_beside_open_table(tab: BrowserTab) -> List<(TabStorageArea, Text, Text?)> {
  TabStorageArea.all.filter(area => area != :device).flat_map(area => {
    keys = tab.stored_keys(area).filter(key => area != :local or key != "open-table")
    keys.map(key => (area, key, tab.stored(area, key)))
  })
}

// The second link has to wait its turn, and by then its tab is at a dinner that's unhelped.
test "opening a link writes only the open table, even from a dinner or when it's saved again" {
  set_time_limit(2m)
  own = open_supper()
  solve_supper(own)
  pass_and_skip(own)
  own.click("Match night")
  own.click("Ask the butler")
  before = stored_beside_open_table(own)
  expect before.size == 4

  first = open_tab(round_for_three)
  first.store(:local, "open-table", none)
  second = open_tab(link_to("egg_1000_3_60_12"))
  second.click("Six dinners")
  wait(2s)
  expect toasts(first) == [opened] and toasts(second) == [opened]
  expect kept_aims() == [82.0, 90.0, 100.0]
  for tab in [own, first, second] { expect stored_beside_open_table(tab) == before }
}

test "a link whose turn comes while a key is held is kept at once, after the hold so far" {
  _ = open_tab(round_for_three)
  tab = open_tab(link_to("egg_1000_3_60_12"))
  hold_key(tab, "right", 1)
  wait(1s)
  expect toasts(tab) == [opened] and kept_aims() == [82.0, 90.0, 92.0, 100.0]
}
