import test_tabs { css, open_tab, role, wait }
import ../rules/desk { Desk }
import ../rules/helpers { march, small_book, tracking }
import ./scenes {
  add_case, busy_desk, empty_desk, enter_minutes, open_desk, tick, time_left, todays_plan,
}

with test_tabs

test "today's tasks come by deadline, each with its sum and its missing evidence" {
  tab = open_desk(busy_desk())
  expect tab.texts(css("#tasks .case-link")) == ["Cafe", "Hotel", "Bikes"]
  expect tab.texts(css("#tasks .deadline")) == ["Due today", "Due in 2 days", "Due in 5 days"]
  expect tab.texts(css(".deadline.danger")) == ["Due today"]
  expect tab.texts(css(".deadline.warning")) == ["Due in 2 days"]
  expect tab.texts(css(".worth strong")) == ["+$65.00", "+$430.00", "+$465.00"]
  expect tab.texts(css(".worth small"))
    == ["$100.00 × 80% − $15.00", "$700.00 × 70% − $60.00", "$800.00 × 60% − $15.00"]
  expect tab.texts(css(".worth .time")) == ["1 h", "30 min", "30 min of 1 h"]
  expect tab.texts(css(".to-do li"))[..4]
    == ["Receipt", "Tracking", "Write the answer", "Write the reply"]
}

test "the figures count only responses that are finished today, and only open money" {
  tab = open_desk(busy_desk())
  expect tab.texts(css(".figures .big")) == ["2 h", "$495.00", "$1,920.00", "$5,000.00"]
  expect tab.texts(css(".figures .muted"))
    == ["of 2 h left today", "from 2 responses, after fees", "open in 5 cases", "open in 1 case"]
}

test "every other open case is listed once, with the reason that it isn't for today" {
  tab = open_desk(busy_desk())
  expect tab.texts(css("#later small")) == ["+$135.00 for 1 h"]
  expect tab.texts(css("#left-out .case-link")) == ["Gym"]
  expect tab.has_text(css("#left-out"), "$20.00 · The fee would eat")
  expect tab.texts(css("#waiting small")) == ["$5,000.00 · With the shopper's bank"]
  expect tab.texts(css("#waiting .deadline")) == ["Expected by Mar 7"]
}

test "the bars are to scale, and the week counts only our own deadlines" {
  tab = open_desk(busy_desk())
  expect tab.attribute(css("[data-tip='Cafe, 1 h']"), "style") == "width: 50%;"
  expect tab.attribute(css(".unfinished"), "data-tip") == "Bikes, 30 min"
  expect tab.attribute(css(".week [data-tip='Free, 30 min']"), "style") == "width: 25%;"
  expect tab.texts(css(".week .sr-only"))[..2] == ["1 h 30 min planned", "0 min planned"]
  expect tab.texts(css(".week li:has(.figure) > span")) == ["Wed 3", "Sat 6"]
}

test "a page that's left open overnight moves on to the new day" {
  tab = open_desk(busy_desk())
  wait(16h)
  expect tab.is_visible("Tuesday, March 2, 2027")
  expect tab.texts(css("#tasks .case-link")) == ["Hotel", "Bikes", "Rugs"]
  expect tab.texts(css("#left-out .deadline")) == ["1 day late", "Due in 7 days"]
}

test "an empty desk says so" {
  tab = open_desk(Desk(small_book()))
  expect tab.is_visible("There are no disputes yet. Add one when it comes in.")
}

test "a first visit has a full day of samples" {
  expect open_tab("/").texts(css(".figures .big"))[0] == "4 h"
}

test "a case that was answered last month, and is entered today, takes none of today's time" {
  var desk = busy_desk()
  add_case(edit desk, "Toys", 90.00, 50, 14)
  tab = open_desk(desk)
  tab.click("Toys")
  tick(tab, ["Receipt", "Signature"])
  tab.click("Answer")
  tab.type("Sent on", "2027-02-20")
  tab.click("Mark as answered")
  tab.click("Close")
  expect tab.texts(css("#waiting .case-link")).has("Toys")
  expect tab.texts(css(".figures .muted"))[0] == "of 2 h left today"
  expect tab.texts(css("#tasks .case-link")) == ["Cafe", "Hotel", "Bikes"]
}

test "what each coming day has, and a case's last day, can be read without a pointer" {
  tab = open_desk(busy_desk())
  expect tab.texts(css(".week .cases")) == ["Bikes, 30 min · Rugs, 1 h"]
  tab.press_in("Bikes", "enter")
  expect tab.is_visible("The last day is Mar 6")
}

test "a piece that Monday's plan left half done is finished on Tuesday" {
  var desk = empty_desk()
  desk.hours.usual = [30, 60, 120, 120, 120, 0, 0]
  bikes = add_case(edit desk, "Bikes", 1_000.00, 80, 9)
  desk.change(bikes, :set_status(tracking, :unavailable), march(1))
  tab = open_desk(desk)
  expect todays_plan(tab) == ["Bikes, 30 min of 1 h 25 min"]
  expect tab.has_text(css("#tasks"), "record the minutes that you did")
  tab.click("Bikes")
  tab.click(role(:checkbox, "Receipt"))
  enter_minutes(tab, "Signature", "20")
  expect time_left(tab) == "0 min" and tab.is_disabled("Needs evidence")

  wait(16h)
  expect todays_plan(tab) == ["Bikes, 55 min"]
  expect not tab.has_text(css("#tasks"), "record the minutes that you did")
  tab.click(role(:checkbox, "Signature"))
  expect time_left(tab) == "35 min"
  tab.click("Answer")
  tab.click("Mark as answered")
  expect time_left(tab) == "5 min"
}
