// Asks for the amount and the date of a step, and records it.
import time { Date }
import ../calendar
import ../rules/case_change { CaseChange }
import ../rules/ledger { Amount }
import ../rules/overview { Case }
import ../rules/refusal { Refusal }
import ../rules/round { Round }
import ../store
import ./due_field { DueField }
import ./form_dialog { FormDialog }
import ./paperwork { DraftResponse, MerchantRequest }
import ./words { describe_step, money }

pub table Question | amount_label: Str?  | date_label: Str? {
  respond(Round)   | none                | "Sent on"
  ask_merchant     | none                | "Chase on"
  escalate         | none                | "Escalated on"
  refund           | "Amount refunded"   | none
  concede          | "Amount to concede" | none
  decide           | "Amount won"        | "Decided on"
}

table title_and_button(question: Question) -> (Str, Str) {
  :respond(:answer) => ("Answer the dispute", "Mark as answered")
  :respond(:reply)  => ("Reply to the escalation", "Mark as replied")
  :ask_merchant     => ("Wait for the merchant", "Wait")
  :escalate         => ("The shopper's bank escalated", "Record the escalation")
  :refund           => ("Record a refund", "Record the refund")
  :concede          => ("Concede some or all", "Concede this amount")
  :decide           => ("How was it decided?", "Close the case")
}

table explain(question: Question) -> Str {
  :respond(:answer) => "The case goes to the shopper's bank, and takes no more of your time unless they escalate."
  :respond(:reply)  => "The case goes to the card network for a ruling."
  :ask_merchant     => "The case leaves your plan until the day to chase it, or until its evidence is complete."
  :escalate         => "Your time to reply is counted from this date, unless you give a due date."
  :refund           => "This is money that the merchant has given back to the shopper."
  :concede          => "This is money that you won't fight for. Conceding all of it closes the case."
  :decide           => "Whatever isn't won is lost. If the shopper has withdrawn, it's all won."
}

const usual_wait_days = 3

pub view StepDialog(case: Case, question: Question, on.close) {
  var amount: Amount? = none
  var date: Date? = if question == :ask_merchant { usual_chase_date(case) } else { calendar.today }
  var reply_due: Date? = none
  var problem = ""

  fn record() {
    change = read_change(question, @amount, @date) else fail Refusal.blank
    (id, due, today) = (case.id, @reply_due, calendar.today)
    notice = change.step().map(step => Text("{case.dispute.facts.merchant}: {describe_step(step)}"))
    store.change(desk => {
      desk.change(id, change, today)
      if due is not none { desk.change(id, :set_reply_due(due), today) }
    }, notice: notice)

    on.close()
  }

  (title, button) = title_and_button(question)

  <FormDialog
    title={title}
    detail={explain(question)}
    button={button}
    problem={edit @problem}
    on.submit={record() catch refusal { @problem = refusal.message }}
    on.close={on.close()}
  >
    if question is :respond(_) { <DraftResponse case={case}/> }
    if question == :ask_merchant { <MerchantRequest case={case}/> }
    if question.amount_label is some(label) {
      <AmountField
        label={label}
        open={case.dispute.standing.ledger.open}
        is_outcome={question == :decide}
        amount={edit @amount}
      />
    }
    if question.date_label is some(label) {
      (earliest, latest) = date_range(case, question)
      <label>
        {label} <input type="date" required min={earliest} max={latest} value={edit @date}/>
      </label>
    }
    if question == :escalate { <DueField label="Reply due on" due={edit @reply_due}/> }
  </FormDialog>
}

view AmountField(label: Str, open: Amount, is_outcome: Bool, edit amount: Amount?) {
  <label>{label} <input inputmode="decimal" required autofocus value={edit @amount}/></label>
  <div class="row">
    <button type="button" class="small" on.click={@amount = open}>"All {money(open)}"</button>
    if is_outcome {
      <button type="button" class="small" on.click={@amount = 0}>"Nothing"</button>
    }
    if @amount is some(entered) and entered <= open {
      <small class="muted end">
        "{money(open - entered)} " if is_outcome { "is lost" } else { "stays open" }
      </small>
    }
  </div>
}

pub fn latest_chase_date(case: Case) -> Date? {
  case.dispute.latest_chase_date(case.reason, store.desk.hours, calendar.today)
}

fn usual_chase_date(case: Case) -> Date? {
  min(try calendar.today.plus_days(usual_wait_days), try latest_chase_date(case))
}

// Other dates are left for the rules to judge, since they say what's wrong more plainly.
fn date_range(case: Case, question: Question) -> (Date?, Date?) {
  if question == :ask_merchant {
    (calendar.today.plus_days(1), latest_chase_date(case))
  } else {
    (none, none)
  }
}

// Returns none if a field that it needs is blank.
fn read_change(question: Question, amount: Amount?, date: Date?) -> CaseChange? {
  match question {
    :respond(round) => :respond(round, try date)
    :ask_merchant => :record(:ask_merchant(try date), calendar.today)
    :escalate => :record(:escalate, try date)
    :refund => :record(:refund(try amount), calendar.today)
    :concede => :record(:concede(try amount), calendar.today)
    :decide => :record(:decide(try amount), try date)
  }
}
