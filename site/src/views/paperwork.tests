import test_tabs { css, role }
import ./scenes { busy_desk, open_desk }

with test_tabs

test "the checklist is shown before an answer, kept after it, and can be copied" {
  tab = open_desk(busy_desk())
  tab.click("Bikes")
  for kind in ["Tracking", "Receipt"] { tab.click(role(:checkbox, kind)) }
  tab.type("Reference for Tracking", "1Z 42")
  tab.type("Notes", "A weak case")
  tab.click("Answer")
  expect tab.texts(css(".exhibits li")) == ["Receipt", "Tracking · 1Z 42"]
  tab.click("Mark as answered")
  expect tab.texts(css(".exhibits li")) == ["Receipt", "Tracking · 1Z 42"]
  tab.click("Copy the checklist")
  expect tab.copied() == """
    Response to dispute #1001
    Merchant: Bikes
    Shopper: Ann
    Reason: Not received
    Disputed: $1,000.00
    Refunded: $200.00
    Open: $800.00

    Evidence enclosed:
    1. Receipt
    2. Tracking (1Z 42)
    """
}

test "a request to the merchant asks only for what's missing" {
  tab = open_desk(busy_desk())
  tab.click("Rugs")
  tab.click(role(:checkbox, "Receipt"))
  tab.click("Wait for the merchant")
  tab.click("Copy a request for these")
  expect tab.copied()
    == "Ann has disputed a payment of $300.00 (case #1006). To answer for you, we need:\n- Tracking"
}
