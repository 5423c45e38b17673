import test_tabs { css, role, wait }
import ../rules/desk { Desk }
import ../rules/helpers { days_ago, gather_a_set, signature }
import ./scenes {
  add_case, busy_desk, empty_desk, enter_minutes, open_desk, time_left, todays_plan,
}

with test_tabs

fn desk_with_hotel() -> Desk {
  var desk = empty_desk()
  hotel = add_case(edit desk, "Hotel", 700.00, 70, 4)
  gather_a_set(edit desk, hotel, days_ago(4))
  desk
}

test "minutes on an answer can be corrected, count once, and aren't carried over to its reply" {
  tab = open_desk(desk_with_hotel())
  tab.click("Hotel")
  enter_minutes(tab, "the answer", "20")
  expect time_left(tab) == "1 h 40 min" and todays_plan(tab) == ["Hotel, 10 min"]
  enter_minutes(tab, "the answer", "12")
  expect time_left(tab) == "1 h 48 min" and todays_plan(tab) == ["Hotel, 18 min"]

  wait(16h)
  tab.reload()
  expect time_left(tab) == "2 h"
  for button in ["Hotel", "Answer", "Mark as answered"] { tab.click(button) }
  expect time_left(tab) == "1 h 42 min"
  for button in ["They escalated", "Record the escalation"] { tab.click(button) }
  expect tab.value("Minutes done on the reply") == "0"
  expect time_left(tab) == "1 h 42 min" and todays_plan(tab) == ["Hotel, 30 min"]
}

test "anything but whole minutes below the estimate is refused with a reason" {
  tab = open_desk(desk_with_hotel())
  tab.click("Hotel")
  enter_minutes(tab, "the answer", "12")
  enter_minutes(tab, "the answer", each("30", "-1", "2.5", "", "ten", "99999999999999999999"))
  expect tab.is_visible(
    "Enter whole minutes, from 0 to one less than the estimate. For the answer, that's 0 to 29."
  )
  expect tab.value("Minutes done on the answer") == "12" and time_left(tab) == "1 h 48 min"
}

test "every time that's shown is what's left, which is a minute if the estimate falls too far" {
  var desk = empty_desk()
  lamps = add_case(edit desk, "Lamps", 400.00, 50, 4)
  desk.change(lamps, :enter_gathering_minutes(signature, 40), days_ago(3))
  tab = open_desk(desk)
  expect time_left(tab) == "2 h" and todays_plan(tab) == ["Lamps, 45 min"]
  tab.click("Lamps")
  expect tab.texts(css(".set-state")) == ["Quickest: 15 min to go", "30 min to go"]
  expect tab.texts(css(".time-left")) == ["10 min", "20 min", "5 min left", "30 min"]

  for button in ["Close", "Rules", "Edit Signature"] { tab.click(button) }
  tab.type("Minutes to gather", "30")
  for button in ["Save", "Today", "Lamps"] { tab.click(button) }
  expect tab.texts(css(".set-state")) == ["Quickest: 11 min to go", "30 min to go"]
  expect time_left(tab) == "2 h" and todays_plan(tab) == ["Lamps, 41 min"]
}

test "minutes stay counted while the merchant has the case, and can't be entered then" {
  tab = open_desk(busy_desk())
  tab.click("Rugs")
  expect tab.count(css(".minutes-done")) == 4
  enter_minutes(tab, "Signature", "20")
  for button in ["Wait for the merchant", "Wait"] { tab.click(button) }
  expect tab.count(css(".minutes-done")) == 0 and time_left(tab) == "1 h 40 min"
  tab.click(role(:checkbox, "Signature"))
  expect time_left(tab) == "1 h 40 min"
}

test "an entry is saved by closing its case, as one step for Undo" {
  tab = open_desk(desk_with_hotel())
  tab.click("Hotel")
  enter_minutes(tab, "the answer", "5")
  tab.type("Minutes done on the answer", "20")
  if each(false, true) { tab.press("escape") } else { tab.click("Close") }
  expect time_left(tab) == "1 h 40 min"
  tab.click("Undo the last change")
  expect time_left(tab) == "1 h 55 min"
}
