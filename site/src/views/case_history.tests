import test_tabs { css }
import ../rules/desk { Counted }
import ../rules/helpers { code }
import ./scenes { busy_desk, open_desk }

with test_tabs

test "an escalation that was recorded by mistake on an earlier visit can be taken back" {
  tab = open_desk(busy_desk())
  tab.click("Hotel")
  expect tab.texts(css("#history time")) == ["Feb 26", "Feb 14", "Feb 14", "Feb 9"]
  expect tab.texts(css("#history li span")) == [
    "Escalated by the shopper's bank",
    "Response sent",
    "Gathering evidence",
    "Dispute for $700.00 received",
  ]
  tab.click("Take back the last step")
  expect tab.texts(css("dialog .deadline")) == ["Expected by Mar 1"]
  tab.click("Close")
  expect tab.texts(css("#waiting .case-link")) == ["Hotel", "Piano"]
  expect tab.texts(css("#tasks .case-link")) == ["Cafe", "Bikes"]
}

test "the history has each notice's number beside its step" {
  var desk = busy_desk()
  desk.remember(Counted { number: code("N1"), case: 1004, step: none })
  desk.remember(Counted { number: code("N2"), case: 1001, step: 0 })
  desk.remember(Counted { number: code("N3"), case: 1004, step: 2 })
  tab = open_desk(desk)
  tab.click("Hotel")
  expect tab.texts(css("#history li span")) == [
    "Escalated by the shopper's bank · Notice N3",
    "Response sent",
    "Gathering evidence",
    "Dispute for $700.00 received · Notice N1",
  ]
}
