import test_tabs { css, open_tab, role }
import ./scenes { busy_desk, open_desk }

with test_tabs

test "slower evidence sends the plan to the other set" {
  tab = open_desk(busy_desk(), address: "/rules")
  tab.click("Edit Tracking")
  tab.type("Minutes to gather", "46")
  tab.click("Save")
  expect tab.texts(css("#kinds td:nth-child(2)")) == ["10 min", "46 min", "45 min", "5 min"]
  tab.click("Today")
  expect tab.texts(css(".to-do li"))[..2] == ["Receipt", "Signature"]
}

test "a kind can be added, and deleted unless a set has it" {
  tab = open_desk(busy_desk(), address: "/rules")
  tab.click("Add a kind")
  tab.type(role(:field, "Name"), "Chat log")
  tab.click("Save")
  tab.click("Edit Photo")
  tab.click("Delete")
  tab.click("Edit Receipt")
  tab.click("Delete")
  expect tab.has_text(css("form"), "A reason still accepts this evidence")
  tab.click("Cancel")
  expect tab.texts(css("#kinds td:first-child")) == ["Receipt", "Tracking", "Signature", "Chat log"]
}

test "a weekday's usual time sets today's, and no other day's" {
  tab = open_desk(busy_desk(), address: "/rules")
  tab.click("Monday: more")
  expect tab.texts(css("output")) == ["2 h 30 min", "2 h", "2 h", "2 h", "2 h", "0 min", "0 min"]
  tab.click("Today")
  expect tab.is_visible("of 2 h 30 min left today")
}

test "a kind that another tab has deleted isn't brought back by saving its form" {
  tab = open_desk(busy_desk(), address: "/rules")
  tab.click("Edit Photo")
  other = open_tab("/rules")
  other.click("Edit Photo")
  other.click("Delete")
  tab.click("Save")
  expect tab.has_text(css("form"), "has been removed, perhaps in another tab")
  expect other.texts(css("#kinds td:first-child")) == ["Receipt", "Tracking", "Signature"]
}
