import test_tabs { css }
import ./scenes { busy_desk, open_desk }

with test_tabs

test "the palette finds a case and opens it" {
  tab = open_desk(busy_desk())
  tab.press("ctrl+k")
  tab.type(css("dialog input"), "pian")
  tab.press("enter")
  expect tab.texts(css("dialog h2")) == ["Piano"]
}

test "keys undo, move between screens and add a dispute, but not from inside a field" {
  tab = open_desk(busy_desk())
  tab.click("Time today: more")
  tab.press("ctrl+z")
  expect tab.texts(css("output")) == ["2 h"]
  for key in ["g", "b"] { tab.press(key) }
  expect tab.address() == "/board"
  tab.press("n")
  expect tab.value("Merchant") == ""
  tab.click("Cancel")
  tab.press_in("Search the board", "n")
  expect tab.count(css("dialog")) == 0
}
