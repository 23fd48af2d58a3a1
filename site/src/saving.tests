import test_tabs { open_tab }
import ./helpers { aim, is_at }

with test_tabs

test "a tab that was left open doesn't save its old table over a newer one" {
  (left_open, busy) = (open_tab("/"), open_tab("/"))
  busy.click("Peanut")
  left_open.click("Turn right 1°")
  busy.reload()
  expect is_at(busy, "Right handle", 410.0, 0.0) and aim(busy) == 83.0
}
