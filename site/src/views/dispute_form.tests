import test_tabs { BrowserTab, css, open_tab }
import ./scenes { amounts, busy_desk, open_desk, three_cases }

with test_tabs

fn fill_in_a_dispute() -> BrowserTab {
  tab = open_desk(busy_desk())
  tab.click("Add a dispute")
  tab.type("Merchant", " Toys ")
  tab.type("Shopper", "Bo")
  tab.type("Reason", "Not received")
  tab.type("Received on", "2027-02-25")
  tab.type("Amount disputed", "250.50")
  tab.type("Already refunded", "50.50")
  tab.type("Odds of winning, in %", "75")
  tab
}

test "a new dispute opens with its deadline, its refund and its odds" {
  tab = fill_in_a_dispute()
  tab.click("Add the dispute")
  expect tab.texts(css("dialog h2, dialog .deadline")) == ["Toys", "Due in 6 days"]
  expect amounts(tab) == "$50.50 $0.00 $0.00 $0.00 $200.00 $250.50"
  expect tab.texts(css("#worth dd")) == ["$150.00", "-$15.00", "$135.00"]
}

test "a mistake in the form is explained, and adds nothing" {
  (field, typed, message) = each(
    ("Merchant", "  ", "Fill in every field."),
    ("Amount disputed", "0", "Enter an amount above zero."),
    ("Already refunded", "250.51", "That's more than is still open."),
    ("Received on", "2027-03-02", "That date hasn't come yet."),
  )
  tab = fill_in_a_dispute()
  tab.type(field, typed)
  tab.click("Add the dispute")
  expect tab.is_visible(message) and tab.value("Shopper") == "Bo"
  tab.click("Cancel")
  expect tab.is_visible("open in 5 cases") and tab.is_disabled("Undo the last change")
}

test "correcting the amount keeps the refund, and can't go below it" {
  tab = open_desk(busy_desk())
  tab.click("Bikes")
  tab.click("Edit this case")
  tab.type("Amount disputed", "199")
  tab.click("Save")
  expect tab.has_text(css("form"), "doesn't fit that amount or date")
  tab.type("Amount disputed", "900")
  tab.click("Save")
  expect amounts(tab) == "$200.00 $0.00 $0.00 $0.00 $700.00 $900.00"
}

test "a deleted case comes back with Undo, and stays closed" {
  tab = open_desk(busy_desk())
  tab.click("Cafe")
  tab.click("Delete this case")
  expect tab.texts(css("#tasks .case-link")) == ["Hotel", "Bikes", "Rugs"]
  tab.click("Undo")
  expect tab.texts(css("#tasks .case-link")) == ["Cafe", "Hotel", "Bikes"]
  expect tab.count(css("dialog")) == 0
}

test "correcting the shopper doesn't put back an amount that another tab has corrected" {
  tab = open_desk(busy_desk())
  other = open_tab("/")
  for each_tab in [tab, other] {
    each_tab.click("Cafe")
    each_tab.click("Edit this case")
  }

  other.type("Amount disputed", "900")
  other.click("Save")
  tab.type("Shopper", "Anne")
  tab.click("Save")
  expect other.texts(css("#money dd"))[5] == "$900.00"
}

test "a reference that's in use can't be given to a new case or an old one" {
  tab = open_desk(busy_desk())
  scenes.add_dispute(tab, "Lamps", reference: "l-5")
  tab.click("Add a dispute")
  for (field, typed) in [
    ("Merchant", "Toys"),
    ("Shopper", "Cy"),
    ("Reason", "Not received"),
    ("Amount disputed", "5"),
    ("Network reference", " L-5 "),
  ] {
    tab.type(field, typed)
  }

  tab.click("Add the dispute")
  expect tab.is_visible("Another case has that reference.")
  for button in ["Cancel", "Cafe", "Edit this case"] { tab.click(button) }
  tab.type("Network reference", " L-5 ")
  tab.click("Save")
  expect tab.is_visible("Another case has that reference.")
  tab.type("Network reference", " C-1 ")
  tab.click("Save")
  expect tab.texts(css("dialog .title p")) == ["#1002 · Ann · Not received · C-1"]
}

test "the board's search and the palette find a reference" {
  tab = open_desk(busy_desk(), address: "/board")
  scenes.add_dispute(tab, "Lamps", reference: "l-5")
  tab.type("Search the board", "L-5")
  expect tab.texts(css(".case-link")) == ["Lamps"]
  tab.click("Find a case or a command")
  tab.type(css("dialog input"), "L-5")
  tab.press("enter")
  expect tab.texts(css("dialog h2")) == ["Lamps"]
}

test "a new dispute can have a due date of its own" {
  tab = fill_in_a_dispute()
  tab.type("Answer due on", "2027-03-02")
  tab.click("Add the dispute")
  expect tab.is_visible("The last day is Mar 2")
}

test "an escalated case's reply can be given a due date, and a bad one saves nothing of the form" {
  tab = open_desk(busy_desk())
  for button in ["Hotel", "Edit this case"] { tab.click(button) }
  expect tab.is_disabled("Answer due on")
  tab.type("Shopper", "Anne")
  tab.type("Reply due on", "2027-02-25")
  tab.click("Save")
  expect tab.has_text(css("form"), "0 to 999 days")
  expect tab.texts(css("dialog .title > hgroup p")) == ["#1004 · Ann · Not received"]
  tab.type("Reply due on", "2027-03-09")
  tab.click("Save")
  expect tab.is_visible("The last day is Mar 9")
  tab.click("Edit this case")
  tab.type("Reply due on", "")
  tab.click("Save")
  expect tab.is_visible("The last day is Mar 3")
}

test "a new amount and a reply's new due date are one step for Undo" {
  tab = open_desk(three_cases(), address: "/board")
  for button in ["Bikes", "Edit this case"] { tab.click(button) }
  tab.type("Amount disputed", "800")
  tab.type("Reply due on", "2027-03-05")
  tab.click("Save")
  expect amounts(tab).ends_with("$800.00") and tab.is_visible("The last day is Mar 5")
  for button in ["Close", "Undo the last change", "Bikes"] { tab.click(button) }
  expect amounts(tab).ends_with("$900.00") and tab.is_visible("The last day is Mar 11")
}

test "a form doesn't put back a reply's due date that another tab has changed" {
  tab = open_desk(busy_desk())
  other = open_tab("/")
  for each_tab in [tab, other] {
    for button in ["Hotel", "Edit this case"] { each_tab.click(button) }
  }

  other.type("Reply due on", "2027-03-09")
  other.click("Save")
  tab.click("Save")
  expect tab.has_text(css("form"), "was changed in another tab")
  expect other.is_visible("The last day is Mar 9")
}
