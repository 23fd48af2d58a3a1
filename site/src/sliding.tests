// The sliders under a finger.
import test_tabs { BrowserTab, css }
import ./helpers { counts, open_phone, track_point }

with test_tabs

fn slide_guests_to_ten(tab: BrowserTab) {
  (from, y) = track_point(tab, "Guests", 0.4)
  tab.finger_down("Guests", from, y)
  tab.finger_move("Guests", track_point(tab, "Guests", 0.8).0, y)
  expect tab.value("Guests") == "10" and counts(tab).size == 10
}

fn shape(tab: BrowserTab) -> List<Text> { tab.texts(css(".shapes [aria-pressed=true]")) }

test "a whole slide is kept, as one step" {
  tab = open_phone(390, 844)
  slide_guests_to_ten(tab)
  tab.finger_up()
  tab.reload()
  expect tab.value("Guests") == "10"
  tab.click("Undo")
  expect tab.value("Guests") == "6" and tab.is_disabled("Undo")
}

test "an interrupted slide goes back to where it began, and adds no step" {
  tab = open_phone(390, 844)
  tab.click("Round")
  slide_guests_to_ten(tab)
  tab.cancel_touch()
  expect tab.value("Guests") == "6" and counts(tab).size == 6
  tab.click("Undo")
  expect shape(tab) == ["Ellipse"] and tab.is_disabled("Undo")
  tab.click("Redo")
  expect shape(tab) == ["Round"] and counts(tab).size == 6 and tab.is_disabled("Redo")
}
