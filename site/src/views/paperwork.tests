import test_tabs { BrowserTab, css, open_tab, role }
import ./scenes { add_dispute, busy_desk, open_desk, tick }

with test_tabs

test "the checklist is shown before an answer, kept after it, and can be copied" {
  tab = open_desk(busy_desk())
  tab.click("Bikes")
  tick(tab, ["Tracking", "Receipt"])
  tab.type("Reference for Tracking", "1Z 42")
  tab.type("Notes", "A weak case")
  tab.click("Answer")
  expect tab.texts(css(".exhibits li")) == ["Receipt", "Tracking · 1Z 42"]
  tab.click("Mark as answered")
  expect tab.texts(css(".exhibits li")) == ["Receipt", "Tracking · 1Z 42"]
  tab.click("Copy the checklist")
  expect tab.copied() == """
    Response to dispute #1001
    Merchant: Bikes
    Shopper: Ann
    Reason: Not received
    Disputed: $1,000.00
    Refunded: $200.00
    Open: $800.00

    Evidence enclosed:
    1. Receipt
    2. Tracking (1Z 42)
    """
}

test "a checklist has its case's reference" {
  tab = open_desk(busy_desk())
  add_dispute(tab, "Lamps", reference: "l-5")
  tab.click("Lamps")
  tick(tab, ["Tracking", "Receipt"])
  for button in ["Answer", "Mark as answered", "Copy the checklist"] { tab.click(button) }
  expect tab.is_visible("Network reference: l-5")
  expect (tab.copied() else "").lines()[..3]
    == ["Response to dispute #1007", "Network reference: l-5", "Merchant: Lamps"]
}

test "a request to the merchant asks only for what's missing" {
  tab = open_desk(busy_desk())
  tab.click("Rugs")
  tab.click(role(:checkbox, "Receipt"))
  tab.click("Wait for the merchant")
  tab.click("Copy a request for these")
  expect tab.copied()
    == "Ann has disputed a payment of $300.00 (case #1006). To answer for you, we need:\n- Tracking"
}

fn copied_amounts(tab: BrowserTab) -> List<Text> {
  tab.click("Copy the checklist")
  (tab.copied() else "").lines().filter(line => line.has('$')).map(line => "{line}")
}

test "a checklist that was sent has its amounts as they stood, whatever has happened since" {
  tab = open_tab("/board")
  tab.click("Kestrel Travel")
  expect copied_amounts(tab) == ["Disputed: $1,380.00", "Refunded: $400.00", "Open: $980.00"]
  for button in ["Close", "Brightwell Pianos", "Refund"] { tab.click(button) }
  tab.type("Amount refunded", "100")
  tab.click("Record the refund")
  expect tab.texts(css("#money dd"))[0] == "$100.00"
  expect copied_amounts(tab) == ["Disputed: $3,200.00", "Conceded: $450.00", "Open: $2,750.00"]

  tab.click("Edit this case")
  tab.type("Amount disputed", "3300")
  tab.click("Save")
  expect copied_amounts(tab) == ["Disputed: $3,300.00", "Conceded: $450.00", "Open: $2,850.00"]
}
