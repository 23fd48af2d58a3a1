// Each dinner is kept in the browser, apart from the others and from the open table.
import random
import test_tabs { BrowserTab, css, open_tab, wait }
import ./helpers { aim, counts, drag, is_at, pass_and_skip, rim_path }
import ./rules/dinners { Dinner }

with test_tabs

test "a dinner's bends and its Undo are still there after other tables and a reload" {
  tab = open_tab("/")
  open_rim = rim_path(tab)
  tab.click("Six dinners")
  tab.click("The banquet")
  drag(tab, (0.0, -150.0), (0.0, -200.0))
  pass_and_skip(tab)
  tab.click("Match night")
  match_rim = rim_path(tab)
  tab.click("Open table")
  tab.reload()
  tab.click("Six dinners")
  tab.click("The banquet")
  expect is_at(tab, "Top handle", 0.0, -200.0) and counts(tab) == List.filled(12, 0)

  tab.click("Undo")
  expect is_at(tab, "Top handle", 0.0, -150.0) and tab.is_disabled("Undo")
  tab.click("Match night")
  expect rim_path(tab) == match_rim and aim(tab) == 60.0 and tab.is_disabled("Redo")
  tab.click("Open table")
  expect rim_path(tab) == open_rim and aim(tab) == 82.0 and tab.is_disabled("Redo")
}

test "two tabs share a dinner, and a fair table wins nothing until the salt is passed" {
  (first, second) = (open_tab("/"), open_tab("/"))
  first.click("Six dinners")
  second.click("Six dinners")
  for _ in 0..4 { first.click("Turn right 1°") }
  expect aim(second) == 8.0
  expect first.is_visible("0 of 6 made fair") and second.is_visible("0 of 6 made fair")

  second.click("Supper for five")
  expect aim(first) == 4.0 and aim(second) == 4.0
  first.click("Undo")
  expect aim(first) == 8.0 and aim(second) == 8.0

  first.reload()
  first.click("Six dinners")
  wait(12s)
  expect aim(first) == 8.0 and first.is_visible("0 of 6 made fair")
  pass_and_skip(first)
  expect counts(first) == [2, 2, 1, 2, 2] and second.is_visible("Supper for five, made fair")
}

// A table's model is each number of changes that it has stood at, in order, and which is on show.
data Row { changes: List<Int> = [0], at: Int = 0 }

fn Row.lay(edit self, changes: Int) {
  if changes == @changes[@at] { return }
  @at += 1
  @changes.truncate(@at)
  @changes.push(changes)
}

type Step = change | undo | redo | start_over | join_the_other | change_and_leave | reload | reopen

// The six dinners are tables 0 to 5.
const open_table = 6

fn go_to(tab: BrowserTab, wanted: Int) {
  if wanted == open_table {
    tab.click("Open table")
    return
  }

  tab.click("Six dinners")
  title = Dinner.all[wanted].title
  if tab.texts(css(".story h2")) != [title] { tab.click(title) }
}

// The glued cellar's handle is raised by a unit, and any other table's aim is turned by a degree.
fn make_change(tab: BrowserTab, place: Int) {
  if Dinner.all.get(place) == :egg {
    tab.press_in(css("[aria-label='Top handle']"), "shift+up")
  } else {
    tab.click("Turn right 1°")
  }
}

fn expect_to_show(tab: BrowserTab, place: Int, row: Row) {
  changes = F64(row.changes[row.at])
  if Dinner.all.get(place) == :egg {
    expect helpers.position(tab, css("[aria-label='Top handle']")).y == -265.0 - changes
  } else {
    expect aim(tab) == [4.0, 128.0, 35.0, 80.0, 60.0, 20.0, 82.0][place] + changes
  }

  expect tab.is_disabled("Undo") == (row.at == 0)
  expect tab.is_disabled("Redo") == (row.at == row.changes.size - 1)
}

test "every table keeps its own work, whatever is done at any of them in either tab" {
  set_time_limit(3m)
  var rng = random.new(each(0..3))
  var tabs = [open_tab("/"), open_tab("/")], places = [open_table, open_table]
  var rows = List.filled(7, Row {})
  for _ in 0..60 {
    who = rng.below(2)
    (tab, place) = (tabs[who], places[who])
    edit row = rows[place]
    match Step.all[rng.below(Step.all.size)] {
      :change => {
        make_change(tab, place)
        row.lay(row.changes[row.at] + 1)
      }
      :undo => {
        tab.press("ctrl+z")
        row.at = max(row.at - 1, 0)
      }
      :redo => {
        tab.press("ctrl+shift+z")
        row.at = min(row.at + 1, row.changes.size - 1)
      }
      :start_over => if Dinner.all.get(place) is some(dinner) {
        tab.click(dinner.title)
        row.lay(0)
      }
      :join_the_other => places[who] = places[1 - who]
      :change_and_leave => {
        make_change(tab, place)
        row.lay(row.changes[row.at] + 1)
        places[who] = rng.below(7)
      }
      :reload => tab.reload()
      :reopen => {
        tab.close()
        tabs[who] = open_tab("/")
      }
    }

    go_to(tabs[who], places[who])
    for i, either in tabs { expect_to_show(either, places[i], rows[places[i]]) }
  }

  for place, edit row in rows {
    go_to(tabs[0], place)
    expect_to_show(tabs[0], place, row)
    while row.at > 0 {
      tabs[0].click("Undo")
      row.at -= 1
      expect_to_show(tabs[0], place, row)
    }
  }
}
