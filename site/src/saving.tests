import test_tabs { BrowserTab, css, open_tab }
import ./helpers { aim, is_at }
import ./rules/shape { Shape }

with test_tabs

test "a tab that was left open doesn't save its old table over a newer one" {
  (left_open, busy) = (open_tab("/"), open_tab("/"))
  busy.click("Peanut")
  left_open.click("Turn right 1°")
  busy.reload()
  expect is_at(busy, "Right handle", 410.0, 0.0) and aim(busy) == 83.0
}

// As much of a table as the steps below can change.
data Table { shape: Shape, degrees: Int }

type Step = choose(Shape) | turn | reload | play_a_dinner

fn shows(tab: BrowserTab, wanted: Table) -> Bool {
  tab.texts(css(".shapes [aria-pressed=true]")) == [wanted.shape.label]
    and aim(tab) == F64(wanted.degrees)
}

test "there's one open table, whichever tab changes it" (steps: [(Bool, Step); 10]) {
  set_time_limit(3m)
  tabs = [open_tab("/"), open_tab("/")]
  var wanted = Table { shape: :ellipse, degrees: 82 }
  for (is_first, step) in steps {
    tab = tabs[if is_first { 0 } else { 1 }]
    match step {
      :choose(shape) => {
        tab.click(shape.label)
        wanted.shape = shape
      }
      :turn => {
        tab.click("Turn right 1°")
        wanted.degrees += 1
      }
      :reload => tab.reload()
      :play_a_dinner => {
        tab.click("Six dinners")
        tab.click("Turn left 1°")
        tab.click("Open table")
      }
    }

    expect shows(tabs[0], wanted) and shows(tabs[1], wanted)
  }
}
