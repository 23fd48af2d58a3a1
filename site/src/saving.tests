import random
import test_tabs { BrowserTab, open_tab, wait }
import ./helpers { aim, is_at, link_to, lit_shape }
import ./rules/shape { Shape }

with test_tabs

test "a tab that was left open doesn't save its old table over a newer one" {
  (left_open, busy) = (open_tab("/"), open_tab("/"))
  busy.click("Peanut")
  left_open.click("Turn right 1°")
  busy.reload()
  expect is_at(busy, "Right handle", 410.0, 0.0) and aim(busy) == 83.0
}

// As much of a table as the steps below can change.
data Table { shape: Shape, degrees: Int }

type Step = choose_a_shape | turn | follow_a_link | undo | redo | reload | play_a_dinner

fn shows(tab: BrowserTab, wanted: Table) -> Bool {
  lit_shape(tab) == [wanted.shape.label] and aim(tab) == F64(wanted.degrees)
}

// The model is every table that has been laid, in order, and which of them is on show.
test "there's one open table, and Undo leads back through all that it has been, in either tab" {
  set_time_limit(3m)
  var rng = random.new(each(0..4))
  tabs = [open_tab("/"), open_tab("/")]
  var laid: List<Table> = [Table { shape: :ellipse, degrees: 82 }], at = 0
  for _ in 0..40 {
    tab = tabs[rng.below(2)]
    var changed = laid[at]
    match Step.all[rng.below(Step.all.size)] {
      :choose_a_shape => {
        changed.shape = Shape.all[rng.below(Shape.all.size)]
        tab.click(changed.shape.label)
      }
      :turn => {
        changed.degrees += 1
        tab.click("Turn right 1°")
      }
      :follow_a_link => {
        changed = Table { shape: Shape.all[rng.below(Shape.all.size)], degrees: rng.below(300) }
        tab.visit(link_to("{changed.shape.name}_{changed.degrees * 10}_3_60_12"))
        wait(300ms)
      }
      :undo => {
        tab.press("ctrl+z")
        at = max(at - 1, 0)
        changed = laid[at]
      }
      :redo => {
        tab.press("ctrl+shift+z")
        at = min(at + 1, laid.size - 1)
        changed = laid[at]
      }
      :reload => tab.reload()
      :play_a_dinner => {
        tab.click("Six dinners")
        tab.click("Turn left 1°")
        tab.click("Open table")
      }
    }

    if changed != laid[at] {
      at += 1
      laid.truncate(at)
      laid.push(changed)
    }

    for either in tabs {
      expect shows(either, laid[at])
      expect either.is_disabled("Undo") == (at == 0)
      expect either.is_disabled("Redo") == (at == laid.size - 1)
    }
  }

  for earlier in reverse laid[..at] {
    tabs[0].click("Undo")
    expect shows(tabs[0], earlier)
  }
}

test "a dinner isn't disturbed by another tab, whose table is there afterward" {
  (dining, busy) = (open_tab("/"), open_tab("/"))
  dining.click("Six dinners")
  dining.click("Turn right 1°")
  busy.click("Peanut")
  expect aim(dining) == 5.0 and not dining.is_disabled("Undo")
  dining.click("Open table")
  expect shows(dining, Table { shape: :peanut, degrees: 82 })
}

test "when storage is full, the page says so, Undo still works, and what was saved is safe" {
  tab = open_tab("/")
  tab.click("Peanut")
  tab.set_storage_full(true)
  tab.click("Round")
  tab.click("Egg")
  tab.click("Undo")
  expect shows(tab, Table { shape: :round, degrees: 82 })
  expect tab.is_visible("Your changes couldn't be saved on this device.")
  tab.reload()
  expect shows(tab, Table { shape: :peanut, degrees: 82 })
}

test "a table that was saved without a history is still there, and Undo leads back to it" {
  tab = open_tab("/")
  egg = `{"shape":"egg","salt":{},"aim":350,"guests":3,"reach":50,"bounces":12}`
  tab.store(:local, "open-table", egg)
  tab.reload()
  tab.click("Round")
  tab.reload()
  expect shows(tab, Table { shape: :round, degrees: 35 })
  tab.click("Undo")
  expect shows(tab, Table { shape: :egg, degrees: 35 })
}

test "a change that's made before another tab's is heard of is shown, and comes after it" {
  tab = open_tab("/")
  is_dinner = each(false, true)
  if is_dinner { tab.click("Six dinners") }
  tab.click("Turn right 1°")
  (key, own) = if is_dinner { ("dinner-supper", 50) } else { ("open-table", 830) }
  saved = tab.stored(:local, key) else panic("it wasn't saved")
  tab.store(:local, key, saved.replace("\"aim\":{own}", "\"aim\":2000"), is_heard: false)
  tab.click("Turn right 1°")
  expect aim(tab) == F64(own / 10 + 1)
  tab.click("Undo")
  expect aim(tab) == 200.0
}
