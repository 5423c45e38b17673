import json
import test_tabs { BrowserTab, css, open_tab, role, wait }
import ../rules/desk { Desk }
import ../rules/dispute { Facts }
import ../rules/helpers { days_ago, facts_of, march }
import ../rules/standing { Phase, Step }
import ../samples/standard_rules { StandardKind, StandardReason, standard_book }
import ./scenes { amounts, busy_desk, open_desk, saved_desk }

with test_tabs

fn open_busy_desk_at(merchant: Str) -> BrowserTab {
  tab = open_desk(busy_desk())
  tab.click(merchant)
  tab
}

fn state(tab: BrowserTab) -> Text {
  tab.texts(css("dialog [aria-current], dialog .turn, dialog .deadline")).join(", ")
}

test "a case is answered, escalated, partly conceded and split" {
  tab = open_busy_desk_at("Bikes")
  tab.click(role(:checkbox, "Tracking"))
  tab.click(role(:checkbox, "Signature"))
  expect tab.is_disabled("Needs evidence")
  tab.click(role(:checkbox, "Receipt"))
  tab.click("Answer")
  tab.type("Sent on", "2027-02-26")
  tab.click("Mark as answered")
  expect state(tab) == "Answered, With the shopper's bank, Expected by Mar 13"

  tab.click("They escalated")
  tab.type("Escalated on", "2027-02-28")
  tab.click("Record the escalation")
  expect state(tab) == "Escalated, Your turn, Due in 4 days"
  tab.click("Concede")
  tab.type("Amount to concede", "99.50")
  expect tab.is_visible("$700.50 stays open")
  tab.click("Concede this amount")
  tab.click("Reply")
  tab.click("Mark as replied")
  expect state(tab) == "Escalated, With the card network, Expected by Mar 16"

  tab.click("Record outcome")
  tab.type("Amount won", "600")
  expect tab.is_visible("$100.50 is lost")
  tab.click("Close the case")
  expect state(tab) == "Decided, Closed"
  expect amounts(tab) == "$200.00 $99.50 $600.00 $100.50 $0.00 $1,000.00"
}

test "a refund of too much is refused, and can be put right and undone" {
  tab = open_busy_desk_at("Bikes")
  tab.click("Refund")
  tab.type("Amount refunded", "800.01")
  tab.click("Record the refund")
  expect tab.is_visible("That's more than is still open.")
  tab.click("All $800.00")
  tab.click("Record the refund")
  expect amounts(tab) == "$1,000.00 $0.00 $0.00 $0.00 $0.00 $1,000.00"
  expect state(tab) == "Decided, Closed"
  tab.click("Undo")
  expect amounts(tab) == "$200.00 $0.00 $0.00 $0.00 $800.00 $1,000.00"
}

test "a form that's blank or abandoned records nothing" {
  tab = open_busy_desk_at("Cafe")
  tab.click("Refund")
  tab.click("Record the refund")
  tab.type("Amount refunded", "40")
  tab.press("escape")
  tab.click("Concede")
  expect tab.value("Amount to concede") == ""
  tab.click("Cancel")
  expect amounts(tab) == "$0.00 $0.00 $0.00 $0.00 $100.00 $100.00"
}

test "the offer to undo a step goes when something else is changed" {
  tab = open_busy_desk_at("Rugs")
  tab.click("Wait for the merchant")
  tab.click("Wait")
  expect tab.is_visible("Undo")
  tab.type("Notes", "Emailed")
  expect not tab.is_visible("Undo")
}

test "a case that's with the merchant is out of the plan until the day to chase it" {
  tab = open_busy_desk_at("Bikes")
  tab.click("Wait for the merchant")
  expect tab.value("Chase on") == "2027-03-04"
  tab.type("Chase on", "2027-03-02")
  tab.click("Wait")
  tab.click("Close")
  expect tab.texts(css("#tasks .case-link")) == ["Cafe", "Hotel", "Rugs"]
  expect tab.texts(css("#waiting .case-link")) == ["Bikes", "Piano"]
  tab.close()
  wait(16h)
  expect open_tab("/").texts(css("#tasks .case-link")) == ["Hotel", "Bikes", "Rugs"]
}

test "an answer is refused if another tab has taken its evidence away meanwhile" {
  tab = open_busy_desk_at("Hotel")
  tab.click("Reply")
  other = open_tab("/")
  other.click("Hotel")
  other.click(role(:checkbox, "Tracking"))
  tab.click("Mark as replied")
  expect tab.is_visible("No acceptable set of evidence is complete yet.")
  expect state(other) == "Escalated, Your turn, Due in 2 days"
}

test "a case that's due on Saturday can't be left with the merchant past Friday" {
  open_desk(busy_desk()).close()
  wait(72h)
  tab = open_tab("/")
  tab.click("Bikes")
  tab.click("Wait for the merchant")
  expect tab.value("Chase on") == "2027-03-05"
  tab.type("Chase on", "2027-03-06")
  tab.click("Wait")
  tab.click("Cancel")
  expect state(tab) == "Received, Your turn, Due in 2 days"
}

test "the analyst can stop waiting, and can't start on a case's last day" {
  tab = open_busy_desk_at("Rugs")
  tab.click("Wait for the merchant")
  tab.click("Wait")
  expect state(tab) == "Gathering evidence, With the merchant, Due in 10 days"
  tab.click("Stop waiting")
  expect state(tab) == "Gathering evidence, Your turn, Due in 10 days"
  tab.click("Close")
  tab.click("Cafe")
  expect not tab.is_visible("Wait for the merchant")
}

test "an escalation is recorded with its reply's due date, or not at all" {
  tab = open_busy_desk_at("Piano")
  tab.click("They escalated")
  tab.type("Reply due on", "2027-02-28")
  tab.click("Record the escalation")
  expect tab.has_text(css("form"), "0 to 999 days") and state(tab).starts_with("Answered")
  tab.type("Reply due on", "2027-03-02")
  tab.click("Record the escalation")
  expect state(tab) == "Escalated, Your turn, Due tomorrow"
  tab.click("Undo")
  expect state(tab).starts_with("Answered")
}

const case_changed = "This case has changed since you opened this form, so nothing was recorded."

// Its one case came on February 19, and has its evidence.
fn ready_desk() -> Desk {
  var desk = Desk(standard_book())
  facts = Facts { ..facts_of(900.00, days_ago(10)), reason: StandardReason.duplicate.id() }
  id = desk.add(facts, 50, 0, march(1))
  for kind in [StandardKind.receipt, :second_order] {
    desk.change(id, :set_status(kind.id(), :in_hand(days_ago(10))), days_ago(10))
  }

  desk
}

fn answer_and_escalate(tab: BrowserTab) {
  for button in ["Acme", "Answer"] { tab.click(button) }
  tab.type("Sent on", "2027-02-24")
  for button in ["Mark as answered", "They escalated", "Record the escalation"] {
    tab.click(button)
  }
}

test "an answer's form that was left open doesn't record the reply" {
  set_time_limit(120s)
  tab = open_desk(ready_desk(), address: "/board")
  if each(false, true) {
    tab.drag(css(".name small"), css("#stage-answered ul"))
  } else {
    for button in ["Acme", "Answer"] { tab.click(button) }
  }

  other = open_tab("/")
  answer_and_escalate(other)
  tab.click("Mark as answered")
  expect state(other) == "Escalated, Your turn, Due in 10 days"
  expect tab.is_visible(case_changed)
}

test "a reply's form that was left open doesn't record the answer" {
  tab = open_desk(ready_desk())
  answer_and_escalate(tab)
  tab.click("Reply")
  other = open_tab("/")
  for button in ["Acme", "Take back the last step", "Take back the last step"] {
    other.click(button)
  }

  tab.click("Mark as replied")
  expect state(other) == "Gathering evidence, Your turn, Due in 4 days"
  expect tab.is_visible(case_changed)
}

// A case goes through these phases, by one step each.
const phases: List<Phase> = [:gathering, :answered, :escalated, :in_arbitration, :decided]

fn desk_at(phase: Phase) -> Desk {
  var desk = ready_desk()
  for step in [Step.answer, :escalate, :answer, :decide(0)] {
    if desk.disputes[1001].standing.phase != phase {
      desk.change(1001, :record(step, days_ago(1)), march(1))
    }
  }

  desk
}

// Gives the phase that the step which a form names leads to, or none if it can't be taken.
table named_step_leads(question: Question, from: Phase) -> Phase? {
  _                   | :decided   => none
  :respond(:answer)   | :gathering => :answered
  :respond(:reply)    | :escalated => :in_arbitration
  :ask_merchant       | :gathering => :gathering
  :escalate           | :answered  => :escalated
  :refund or :concede | _          => from
  :decide             | _          => :decided
  _                   | _          => none
}

test "a form records the step that it names or nothing, wherever its case has got to meanwhile" {
  set_time_limit(120s)
  (question, opened_at, button) = each(
    (Question.respond(:answer), Phase.gathering, "Answer"),
    (:respond(:reply), :escalated, "Reply"),
    (:ask_merchant, :gathering, "Wait for the merchant"),
    (:escalate, :answered, "They escalated"),
    (:refund, :gathering, "Refund"),
    (:concede, :gathering, "Concede"),
    (:decide, :gathering, "Record outcome"),
  )
  var desk = desk_at(opened_at)
  if question == :ask_merchant {
    desk.change(1001, :set_status(StandardKind.receipt.id(), :missing), march(1))
  }

  tab = open_desk(desk)
  for name in ["Acme", button] { tab.click(name) }
  if question.amount_label is some(label) { tab.type(label, "5") }
  moved = desk_at(phases[each(0..phases.size)])
  tab.store(:unsent, "desk", json.encode(moved))
  tab.click(title_and_button(question).1)

  was = moved.disputes[1001]
  now = saved_desk(tab)?.disputes.get(1001) else panic("the case is still saved")
  if named_step_leads(question, was.standing.phase) is some(phase) {
    expect now.standing.phase == phase and now.history.size == was.history.size + 1
  } else {
    expect now == was
    expect tab.texts(css("form .alert"))
      == [if question is :respond(_) { case_changed } else { Refusal.wrong_stage.message }]
  }
}
