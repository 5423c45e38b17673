import test_tabs { BrowserTab, css, role }
import ./scenes { busy_desk, open_desk }

with test_tabs

fn edit_the_reason() -> BrowserTab {
  tab = open_desk(busy_desk(), address: "/rules")
  tab.click("Edit Not received")
  tab
}

fn add_to_set(tab: BrowserTab, set: Str, kind: Str) {
  tab.type(set, kind)
  tab.click(role(:option, kind))
}

test "new terms show in the table, and move the deadlines, gains and times of open cases" {
  tab = edit_the_reason()
  tab.type("Days to answer", "11")
  tab.type("Days for their review", "8")
  tab.type("Days to reply if escalated", "3")
  tab.type("Fee to answer", "20")
  tab.type("Fee if arbitration is lost", "100")
  tab.type("Minutes to write a response", "10")
  tab.click("Save")
  expect tab.texts(css("#reasons td"))[2..7] == ["11 days", "8 days", "3 days", "$20.00", "$100.00"]
  tab.click("Today")
  expect tab.texts(css("#tasks .deadline"))[..2] == ["Due today", "Due tomorrow"]
  expect tab.texts(css(".worth strong"))[..2] == ["+$460.00", "+$60.00"]
  expect tab.texts(css(".worth .time"))[..2] == ["10 min", "40 min"]
  expect tab.texts(css("#waiting .deadline")) == ["Their time is up"]
}

test "a stricter set holds up a reply, and leaves what was sent as it was" {
  tab = edit_the_reason()
  add_to_set(tab, "Set 2", "Photo")
  tab.click("Remove set 1")
  tab.click("Save")
  expect tab.texts(css(".sets li")) == ["Receipt + Tracking + Photo"]
  tab.click("Today")
  tab.click("Hotel")
  expect tab.is_disabled("Needs evidence")
  expect tab.texts(css(".exhibits li")) == ["Receipt", "Tracking"]
}

test "a reason that's in use can't be deleted, and Cancel drops the edits" {
  tab = edit_the_reason()
  tab.click("Remove set 1")
  tab.click("Delete")
  expect tab.is_visible("A case has this reason, so it can't be removed.")
  tab.click("Cancel")
  expect tab.texts(css(".sets li")) == ["Receipt + Signature", "or Receipt + Tracking"]
}

test "a new reason needs some evidence, and can be deleted while no case has it" {
  tab = open_desk(busy_desk(), address: "/rules")
  tab.click("Add a reason")
  tab.type(role(:field, "Name"), "Damaged")
  tab.click("Save")
  expect tab.is_visible("Each set needs at least one piece of evidence.")
  add_to_set(tab, "Set 1", "Photo")
  tab.click("Save")
  expect tab.texts(css("#reasons td b")) == ["Not received", "Damaged"]
  tab.click("Edit Damaged")
  tab.click("Delete")
  expect tab.texts(css("#reasons td b")) == ["Not received"]
}

test "a reason's codes are listed, added to and removed" {
  tab = edit_the_reason()
  tab.type("Codes", " C08 ,, 4855")
  tab.click("Save")
  tab.reload()
  expect tab.texts(css(".codes")) == ["13.1, C08, 4855"]
  tab.click("Edit Not received")
  for _ in 0..3 {
    tab.click(css("form > fieldset:first-of-type .chip:first-child .chip-remove"))
  }

  tab.click("Save")
  expect tab.count(css(".codes")) == 0
}
