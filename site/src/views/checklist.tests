import test_tabs { css, role, wait }
import ../rules/helpers { march }
import ./scenes { add_case, busy_desk, empty_desk, open_desk, tick, time_left, todays_plan }

with test_tabs

test "ticking evidence completes a set, and uses up the day's time" {
  tab = open_desk(busy_desk())
  tab.click("Cafe")
  expect tab.texts(css(".piece label")) == ["Receipt", "Tracking", "Signature"]
  expect tab.texts(css(".set-state")) == ["55 min to go", "Quickest: 30 min to go"]
  tab.click(role(:checkbox, "Receipt"))
  tab.click(role(:checkbox, "Tracking"))
  expect tab.texts(css(".set-state")) == ["45 min to go", "Complete"]
  expect tab.texts(css("dialog [aria-current]")) == ["Gathering evidence"]

  tab.click(role(:checkbox, "Receipt"))
  expect tab.texts(css(".set-state")) == ["55 min to go", "Quickest: 10 min to go"]
  tab.click("Close")
  expect tab.is_visible("of 1 h 40 min left today")
  expect tab.attribute(css(".spent"), "data-tip") == "Done, 20 min"
  expect tab.attribute(css("[data-tip='Hotel, 30 min']"), "style") == "width: 25%;"
  expect tab.texts(css(".worth .time")) == ["40 min", "30 min", "30 min of 1 h"]
}

test "evidence that can't be had moves the plan to another set, and then drops the case" {
  tab = open_desk(busy_desk())
  tab.click("Cafe")
  tab.click("Can't get Tracking")
  expect tab.texts(css(".set-state")) == ["Quickest: 55 min to go", "Ruled out"]
  expect tab.is_visible("It has 1 h 25 min of today's plan.")
  tab.click("Can't get Signature")
  expect tab.has_text(css("#worth"), "No acceptable set of evidence can be completed.")
  tab.click("Can't get Tracking")
  expect tab.is_visible("It has 1 h of today's plan.")
}

test "what's ticked while a case is with the merchant uses none of the day, even once it's back" {
  var desk = empty_desk()
  add_case(edit desk, "Piano", 5_000.00, 90, 10)
  cafe = add_case(edit desk, "Cafe", 100.00, 80, 2)
  desk.change(cafe, :record(:ask_merchant(march(4)), march(1)), march(1))
  tab = open_desk(desk)
  tab.click("Cafe")
  tick(tab, ["Signature", "Tracking"])
  expect tab.texts(css("dialog .turn")) == ["With the merchant"]
  expect time_left(tab) == "2 h" and todays_plan(tab) == ["Piano, 1 h"]

  tab.click(role(:checkbox, "Receipt"))
  expect tab.texts(css("dialog .turn")) == ["Your turn"]
  expect tab.is_visible("From the merchant") and not tab.is_visible("Already had it")
  if each(false, true) { tab.reload() }
  expect time_left(tab) == "2 h" and todays_plan(tab) == ["Piano, 1 h", "Cafe, 30 min"]
}

test "a tick that was already had uses none of the day, and any other stays counted when the case is left" {
  var desk = empty_desk()
  add_case(edit desk, "Rugs", 300.00, 50, 2)
  tab = open_desk(desk)
  tab.click("Rugs")
  tab.click(role(:checkbox, "Receipt"))
  expect time_left(tab) == "1 h 50 min"
  tab.click("Already had it: Receipt")
  expect time_left(tab) == "2 h"
  expect tab.is_checked("Already had it: Receipt")
  tab.click("Already had it: Receipt")
  expect time_left(tab) == "1 h 50 min"

  tab.click("Wait for the merchant")
  tab.type("Chase on", "2027-03-04")
  tab.click("Wait")
  expect tab.texts(css("dialog .turn")) == ["With the merchant"]
  expect time_left(tab) == "1 h 50 min" and tab.is_visible("Already had it")
  wait(16h)
  expect not tab.is_visible("Already had it")
}

test "today's ticks still offer Already had it after the answer" {
  tab = open_desk(busy_desk())
  tab.click("Rugs")
  tick(tab, ["Receipt", "Tracking"])
  expect not tab.is_visible("Ticked today")
  tab.click("Answer")
  tab.click("Mark as answered")
  expect tab.is_visible("Ticked today") and time_left(tab) == "1 h"
  tab.click("Already had it: Tracking")
  tab.reload()
  expect time_left(tab) == "1 h 20 min"
}
