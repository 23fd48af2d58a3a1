import test_tabs { css, open_tab }

with test_tabs

test "the page opens on an ellipse that's laid for six" {
  tab = open_tab("/")
  expect tab.texts(css(".guest .name")) == ["Ada", "Bo", "Cleo", "Dev", "Edie", "Finn"]
  edge = tab.attribute(css(".cloth"), "d") else ""
  expect edge.starts_with("M 0.0,-260.0 C") and edge.contains(" 400.0,0.0 C")
}
