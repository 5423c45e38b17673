import test_tabs { css }
import ./scenes { busy_desk, open_desk }

with test_tabs

test "a case shows its stage, its turn and where its money is" {
  tab = open_desk(busy_desk())
  tab.click("Bikes")
  expect tab.is_visible("#1001 · Ann · Not received")
  expect tab.texts(css("dialog [aria-current], dialog .turn")) == ["Received", "Your turn"]
  expect tab.texts(css("#money dd"))
    == ["$200.00", "$0.00", "$0.00", "$0.00", "$800.00", "$1,000.00"]
  expect tab.attribute(css(".money-bar .part-refunded"), "style") == "width: 20%;"
  expect tab.texts(css("#worth dd")) == ["$480.00", "-$15.00", "$465.00"]
  expect tab.is_visible("It has 30 min of today's plan.")
}

test "poor odds take an escalated case out of the plan, and one Undo takes back the whole slide" {
  tab = open_desk(busy_desk())
  tab.click("Hotel")
  for odds in ["50", "30", "20"] { tab.type("Odds of winning", odds) }
  expect tab.is_visible("80% risk of a $200.00 fee")
  expect tab.texts(css("#worth dd")) == ["$140.00", "-$160.00", "-$20.00"]
  tab.click("Close")
  expect tab.texts(css("#left-out .case-link")) == ["Gym", "Hotel"]
  tab.click("Undo the last change")
  expect tab.is_visible("$700.00 × 70% − $60.00")
}

test "a note that's interrupted by Escape is kept, with its own case" {
  tab = open_desk(busy_desk())
  tab.click("Cafe")
  tab.type("Notes", "Call the courier")
  tab.press("escape")
  tab.click("Rugs")
  expect tab.value("Notes") == ""
  tab.reload()
  tab.click("Cafe")
  expect tab.value("Notes") == "Call the courier"
}

test "notes on two cases are two steps for Undo" {
  tab = open_desk(busy_desk())
  for merchant in ["Cafe", "Rugs"] {
    tab.click(merchant)
    tab.type("Notes", "Called")
    tab.click("Close")
  }

  tab.click("Undo the last change")
  tab.click("Cafe")
  expect tab.value("Notes") == "Called"
}

test "Undo brings back a note that was typed over on a later visit" {
  tab = open_desk(busy_desk())
  for note in ["The courier will call back", "x"] {
    tab.click("Cafe")
    tab.type("Notes", note)
    tab.click("Close")
  }

  tab.click("Undo the last change")
  tab.click("Cafe")
  expect tab.value("Notes") == "The courier will call back"
}

// These are all the fields that save at each key.
test "each visit to a field is one step for Undo, however the field was left" {
  set_time_limit(120s)
  field = each("Notes", "Reference for Receipt", "Odds of winning")
  tab = open_desk(busy_desk())
  tab.click("Hotel")
  for typed in ["1", "12"] { tab.type(field, typed) }
  if each(false, true) {
    tab.focus("Close")
  } else {
    tab.press("escape")
    tab.click("Hotel")
  }

  for typed in ["3", "34"] { tab.type(field, typed) }
  tab.click("Close")
  tab.click("Undo the last change")
  tab.click("Hotel")
  expect tab.value(field) == "12"
}
