import random
import test_tabs { BrowserTab, css, open_tab }
import ./helpers { aim, is_at }
import ./rules/shape { Shape }

with test_tabs

test "a tab that was left open doesn't save its old table over a newer one" {
  (left_open, busy) = (open_tab("/"), open_tab("/"))
  busy.click("Peanut")
  left_open.click("Turn right 1°")
  busy.reload()
  expect is_at(busy, "Right handle", 410.0, 0.0) and aim(busy) == 83.0
}

// As much of a table as the steps below can change.
data Table { shape: Shape, degrees: Int }

type Step = choose_a_shape | turn | reload | play_a_dinner

fn shows(tab: BrowserTab, wanted: Table) -> Bool {
  tab.texts(css(".shapes [aria-pressed=true]")) == [wanted.shape.label]
    and aim(tab) == F64(wanted.degrees)
}

test "there's one open table, whichever tab changes it" {
  set_time_limit(3m)
  var rng = random.new(each(0..4))
  tabs = [open_tab("/"), open_tab("/")]
  var wanted = Table { shape: :ellipse, degrees: 82 }
  for _ in 0..40 {
    tab = tabs[rng.below(2)]
    match Step.all[rng.below(Step.all.size)] {
      :choose_a_shape => {
        wanted.shape = Shape.all[rng.below(Shape.all.size)]
        tab.click(wanted.shape.label)
      }
      :turn => {
        tab.click("Turn right 1°")
        wanted.degrees += 1
      }
      :reload => tab.reload()
      :play_a_dinner => {
        tab.click("Six dinners")
        tab.click("Turn left 1°")
        tab.click("Open table")
      }
    }

    expect shows(tabs[0], wanted) and shows(tabs[1], wanted)
  }
}

test "a dinner isn't disturbed by another tab, whose table is there afterward" {
  (dining, busy) = (open_tab("/"), open_tab("/"))
  dining.click("Six dinners")
  dining.click("Turn right 1°")
  busy.click("Peanut")
  expect aim(dining) == 5.0 and not dining.is_disabled("Undo")
  dining.click("Open table")
  expect shows(dining, Table { shape: :peanut, degrees: 82 })
}
