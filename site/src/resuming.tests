// Each dinner is kept in the browser, apart from the others and from the open table.
import json
import random
import test_tabs { BrowserTab, css, open_tab, wait }
import ./helpers {
  aim, counts, drag, hold, is_at, pass_and_skip, piece, point, position, rim_path, solve_supper,
}
import ./rules/dinners { Dinner }
import ./rules/history { History }
import ./rules/plan { Plan }
import ./rules/vector { Vector }

with test_tabs

test "a dinner's bends and its Undo are still there after other tables and a reload" {
  tab = open_tab("/")
  open_rim = rim_path(tab)
  tab.click("Six dinners")
  tab.click("The banquet")
  drag(tab, (0.0, -150.0), (0.0, -200.0))
  pass_and_skip(tab)
  tab.click("Match night")
  match_rim = rim_path(tab)
  tab.click("Open table")
  tab.reload()
  tab.click("Six dinners")
  tab.click("The banquet")
  expect is_at(tab, "Top handle", 0.0, -200.0) and counts(tab) == List.filled(12, 0)

  tab.click("Undo")
  expect is_at(tab, "Top handle", 0.0, -150.0) and tab.is_disabled("Undo")
  tab.click("Match night")
  expect rim_path(tab) == match_rim and aim(tab) == 60.0 and tab.is_disabled("Redo")
  tab.click("Open table")
  expect rim_path(tab) == open_rim and aim(tab) == 82.0 and tab.is_disabled("Redo")
}

test "two tabs share a dinner, and a fair table wins nothing until the salt is passed" {
  (first, second) = (open_tab("/"), open_tab("/"))
  first.click("Six dinners")
  second.click("Six dinners")
  solve_supper(first)
  expect aim(second) == 8.0
  expect first.is_visible("0 of 6 made fair") and second.is_visible("0 of 6 made fair")

  second.click("Supper for five")
  expect aim(first) == 4.0 and aim(second) == 4.0
  first.click("Undo")
  expect aim(first) == 8.0 and aim(second) == 8.0

  first.reload()
  first.click("Six dinners")
  wait(12s)
  expect aim(first) == 8.0 and first.is_visible("0 of 6 made fair")
  pass_and_skip(first)
  expect counts(first) == [2, 2, 1, 2, 2] and second.is_visible("Supper for five, made fair")
}

test "a shot or a drag at one dinner isn't disturbed by another tab's work at the rest" {
  (dining, busy) = (open_tab("/"), open_tab("/"))
  go_to(dining, 5)
  pass_and_skip(dining)
  hold(dining, 0.0, -150.0)
  for place in [0, open_table] {
    go_to(busy, place)
    make_change(busy, place)
  }

  expect dining.is_visible("36 of 36 bounces")
  point(dining, 0.0, -200.0)
  make_change(busy, open_table)
  dining.pointer_up()
  go_to(busy, 5)
  expect is_at(dining, "Top handle", 0.0, -200.0) and is_at(busy, "Top handle", 0.0, -200.0)
}

test "a dinner that's been won is kept, and Next dinner picks up where that one was left" {
  tab = open_tab("/")
  go_to(tab, 1)
  tab.click("Turn right 1°")
  tab.click("Supper for five")
  solve_supper(tab)
  pass_and_skip(tab)
  tab.click("Next dinner")
  expect aim(tab) == 129.0
  tab.click("Supper for five, made fair")
  expect aim(tab) == 8.0 and counts(tab).sum() == 0 and not tab.is_disabled("Undo")
}

test "a saved dinner that was edited or damaged gives way to its opening, and costs nothing else" {
  tab = open_tab("/")
  tab.click("Peanut")
  tab.click("Six dinners")
  solve_supper(tab)
  pass_and_skip(tab)
  tab.click("The banquet")
  tab.press_in(piece("Top handle"), "up")
  tab.click("Match night")
  tab.click("Turn right 1°")
  saved = tab.stored(:local, "dinner-stadium") else panic("it wasn't saved")
  tab.store(:local, "dinner-stadium", each(saved.replace(`"guests":7`, `"guests":2`), "nonsense"))
  expect counts(tab).size == 7

  tab.reload()
  expect is_at(tab, "Right handle", 410.0, 0.0)
  go_to(tab, 4)
  expect counts(tab).size == 7 and aim(tab) == 60.0 and tab.is_disabled("Undo")
  tab.click("Turn left 1°")
  tab.click("The banquet")
  expect is_at(tab, "Top handle", 0.0, -160.0) and tab.is_visible("1 of 6 made fair")
  tab.click("Match night")
  expect aim(tab) == 59.0
}

// The first crosses itself, and the second pushes the glued salt.
fn unfit_egg(choice: Int) -> Plan {
  dinners.opening(:egg).pulled(4, Vector { y: [-600.0, -100.0][choice] }, false)
}

test "a saved dinner whose table can't be laid gives way to its opening" {
  tab = open_tab("/")
  tab.store(:local, "dinner-egg", json.encode(History(unfit_egg(each(0, 1)))))
  go_to(tab, 3)
  expect is_at(tab, "Bottom handle", -65.0, 265.0) and tab.is_disabled("Undo")
}

test "Undo can't reach a table that can't be laid, and loses no other on the way" {
  var saved = History(dinners.opening(:egg).pulled(4, Vector { y: -10.0 }, false))
  saved.go(:keep(unfit_egg(each(0, 1))))
  saved.go(:keep(dinners.opening(:egg).pulled(4, Vector { y: -30.0 }, false)))
  tab = open_tab("/")
  tab.store(:local, "dinner-egg", json.encode(saved))
  go_to(tab, 3)
  for (button, y) in [("Undo", 265.0), ("Undo", 255.0), ("Redo", 265.0), ("Redo", 235.0)] {
    tab.click(button)
    expect is_at(tab, "Bottom handle", -65.0, y)
  }
}

test "a browser from before dinners were kept has its table, its Undo and its wins" {
  tab = open_tab("/")
  egg = `{"shape":"egg","salt":{},"aim":350,"guests":3,"reach":50,"bounces":12}`
  turned = egg.replace("350", "360")
  tab.store(
    :local,
    "open-table",
    `{"stet_version":2,"earlier":[` + egg + `],"plan":` + turned + `,"later":[]}`,
  )
  tab.store(:local, "fair-dinners", `["banquet"]`)
  tab.reload()
  expect aim(tab) == 36.0
  tab.click("Undo")
  expect aim(tab) == 35.0
  for place in 0..5 {
    go_to(tab, place)
    expect_to_show(tab, place, Row {})
  }

  tab.click("The banquet, made fair")
  expect_to_show(tab, 5, Row {})
  expect tab.is_visible("1 of 6 made fair")
}

// A table's model is each number of changes that it has stood at, in order, and which is on show.
data Row { changes: List<Int> = [0], at: Int = 0 }

fn Row.lay(edit self, changes: Int) {
  if changes == @changes[@at] { return }
  @at += 1
  @changes.truncate(@at)
  @changes.push(changes)
}

type Step = change | undo | redo | start_over | join_the_other | change_and_leave | reload | reopen

// The six dinners are tables 0 to 5.
const open_table = 6

fn go_to(tab: BrowserTab, wanted: Int) {
  if wanted == open_table {
    tab.click("Open table")
    return
  }

  tab.click("Six dinners")
  title = Dinner.all[wanted].title
  if tab.texts(css(".story h2")) != [title] { tab.click(title) }
}

// The glued cellar's handle is raised by a unit, and any other table's aim is turned by a degree.
fn make_change(tab: BrowserTab, place: Int) {
  if Dinner.all.get(place) == :egg {
    tab.press_in(piece("Top handle"), "shift+up")
  } else {
    tab.click("Turn right 1°")
  }
}

fn expect_to_show(tab: BrowserTab, place: Int, row: Row) {
  changes = F64(row.changes[row.at])
  if Dinner.all.get(place) == :egg {
    expect position(tab, piece("Top handle")).y == -265.0 - changes
  } else {
    expect aim(tab) == [4.0, 128.0, 35.0, 80.0, 60.0, 20.0, 82.0][place] + changes
  }

  expect tab.is_disabled("Undo") == (row.at == 0)
  expect tab.is_disabled("Redo") == (row.at == row.changes.size - 1)
}

test "every table keeps its own work, whatever is done at any of them in either tab" {
  set_time_limit(3m)
  var rng = random.new(each(0..3))
  var tabs = [open_tab("/"), open_tab("/")], places = [open_table, open_table]
  var rows = List.filled(7, Row {})
  for _ in 0..60 {
    who = rng.below(2)
    (tab, place) = (tabs[who], places[who])
    edit row = rows[place]
    match Step.all[rng.below(Step.all.size)] {
      :change => {
        make_change(tab, place)
        row.lay(row.changes[row.at] + 1)
      }
      :undo => {
        tab.press("ctrl+z")
        row.at = max(row.at - 1, 0)
      }
      :redo => {
        tab.press("ctrl+shift+z")
        row.at = min(row.at + 1, row.changes.size - 1)
      }
      :start_over => if Dinner.all.get(place) is some(dinner) {
        tab.click(dinner.title)
        row.lay(0)
      }
      :join_the_other => places[who] = places[1 - who]
      :change_and_leave => {
        make_change(tab, place)
        row.lay(row.changes[row.at] + 1)
        places[who] = rng.below(7)
      }
      :reload => tab.reload()
      :reopen => {
        tab.close()
        tabs[who] = open_tab("/")
      }
    }

    go_to(tabs[who], places[who])
    for i, either in tabs { expect_to_show(either, places[i], rows[places[i]]) }
  }

  for place, edit row in rows {
    go_to(tabs[0], place)
    expect_to_show(tabs[0], place, row)
    while row.at > 0 {
      tabs[0].click("Undo")
      row.at -= 1
      expect_to_show(tabs[0], place, row)
    }
  }
}

test "each dinner writes, reads and follows its own two keys, and no others" {
  place = each(0..6)
  name = ["supper", "corners", "long", "egg", "stadium", "banquet"][place]
  tab = open_tab("/")
  go_to(tab, place)
  make_change(tab, place)
  tab.click("Ask the butler")
  expect tab.stored_keys(:local).sorted() == ["dinner-{name}", "star-{name}"]
  expect tab.stored(:local, "star-{name}") == `"helped"`
  expect_to_show(tab, place, Row { changes: [0, 1], at: 1 })

  tab.store(:local, "dinner-{name}", none)
  tab.store(:local, "star-{name}", `"starred"`)
  expect_to_show(tab, place, Row {})
  expect tab.count(css(".star")) == 1 and tab.count(css("[aria-pressed=true] .star")) == 1
}
