import test_tabs { BrowserTab, css }
import ../rules/desk { Desk }
import ./scenes {
  add_case, add_dispute, busy_desk, empty_desk, marked, open_desk, put_first, time_left,
  todays_plan,
}

with test_tabs

// Each takes an hour. Cafe is due today for $65, Bikes tomorrow for $585, Gym on the 9th for a loss
// of $5, and Rugs on the 11th for $135.
fn four_cases() -> Desk {
  var desk = empty_desk()
  add_case(edit desk, "Cafe", 100.00, 80, 10)
  add_case(edit desk, "Bikes", 1_000.00, 60, 9)
  add_case(edit desk, "Gym", 20.00, 50, 2)
  add_case(edit desk, "Rugs", 300.00, 50, 0)
  desk
}

fn coming_days(tab: BrowserTab) -> List<Text> { tab.texts(css(".week .cases")) }

test "a case that's put first starts the plan, until the mark is cleared" {
  set_time_limit(120s)
  tab = open_desk(four_cases())
  put_first(tab, "Rugs")
  if each(false, true) { tab.reload() }
  expect todays_plan(tab) == ["Rugs, 1 h", "Cafe, 1 h"] and coming_days(tab) == ["Bikes, 1 h"]
  expect marked(tab) == ["Rugs"] and time_left(tab) == "2 h"
  expect tab.has_text(css("#tasks hgroup"), "The case that you put first, and then those that gain")

  tab.click("Board")
  expect marked(tab) == ["Rugs"] and tab.texts(css("#stage-received .case-link")).has("Rugs")
  tab.click("Rugs")
  expect tab.texts(css("dialog .first")) == ["First"]
  tab.click("Stop putting first")
  expect tab.count(css(".first")) == 0
  for button in ["Close", "Today"] { tab.click(button) }
  expect todays_plan(tab) == ["Cafe, 1 h", "Bikes, 1 h"] and coming_days(tab) == ["Rugs, 1 h"]
  expect tab.has_text(css("#tasks hgroup"), "The cases that gain most")
  tab.click("Undo the last change")
  expect marked(tab) == ["Rugs"]
}

test "a closed case hides its mark until that's taken back, and a deleted one loses it" {
  set_time_limit(120s)
  tab = open_desk(four_cases())
  put_first(tab, "Rugs")
  for button in ["Rugs", "Refund"] { tab.click(button) }
  tab.type("Amount refunded", "300")
  tab.click("Record the refund")
  expect tab.count(css(".first")) == 0 and todays_plan(tab) == ["Cafe, 1 h", "Bikes, 1 h"]
  expect not tab.is_visible("Put first") and not tab.is_visible("Stop putting first")
  for button in ["Close", "Board"] { tab.click(button) }
  expect tab.count(css(".first")) == 0

  for button in ["Rugs", "Take back the last step", "Close", "Today"] { tab.click(button) }
  expect marked(tab) == ["Rugs"] and todays_plan(tab) == ["Rugs, 1 h", "Cafe, 1 h"]
  for button in ["Rugs", "Delete this case"] { tab.click(button) }
  add_dispute(tab, "Toys")
  expect tab.count(css(".first")) == 0
  for _ in 0..2 { tab.click("Undo the last change") }
  expect marked(tab) == ["Rugs"]
}

test "a case that's with the shopper's bank can be put first, but gets no time" {
  tab = open_desk(busy_desk())
  before = todays_plan(tab)
  put_first(tab, "Piano")
  expect tab.texts(css("#waiting li:has(.first) .case-link")) == ["Piano"]
  expect todays_plan(tab) == before
}
