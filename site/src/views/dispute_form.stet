// The form for a new dispute, which also corrects the facts of an old one.
import time { Date }
import ../calendar
import ../rules/code { Code }
import ../rules/dispute { Facts, Odds }
import ../rules/ledger { Amount }
import ../rules/overview { Case }
import ../rules/refusal { Refusal }
import ../rules/round { Round }
import ../rules/rulebook { ReasonId }
import ../store
import ./due_field { DueField }
import ./form_dialog { FormDialog }
import ./opened

pub view DisputeForm(case: Case? = none, on.close) {
  var merchant: Text = case?.dispute.facts.merchant else ""
  var shopper: Text = case?.dispute.facts.shopper else ""
  var reason: ReasonId? = case?.dispute.facts.reason
  var amount: Amount? = case?.dispute.facts.amount
  var received: Date? = case?.dispute.facts.received else calendar.today
  var reference: Text = case?.dispute.facts.reference?.written else ""
  var answer_due: Date? = case?.dispute.facts.answer_due
  var reply_due: Date? = case?.dispute.reply_due
  var refunded: Amount? = none
  var odds: Odds? = 50
  var problem = ""
  var opened_with: (Facts?, Date?) = (case?.dispute.facts, case?.dispute.reply_due)

  fn read_facts() -> Facts? {
    if @merchant.is_blank() or @shopper.is_blank() { return none }
    Facts {
      merchant: @merchant.trim(),
      shopper: @shopper.trim(),
      reason: try @reason,
      amount: try @amount,
      received: try @received,
      reference: Code.read(@reference),
      answer_due: @answer_due,
    }
  }

  fn save() {
    facts = read_facts() else fail Refusal.blank
    if case is some(old_case) {
      if old_case.dispute.facts != @opened_with.0 or old_case.dispute.reply_due != @opened_with.1 {
        fail Refusal.changed_elsewhere
      }

      correct(old_case, facts, @reply_due)
    } else {
      add_dispute(facts, @odds else fail Refusal.blank, @refunded else 0)
    }

    on.close()
  }

  <FormDialog
    title={if case is none { "New dispute" } else { "Correct the details" }}
    button={if case is none { "Add the dispute" } else { "Save" }}
    problem={edit @problem}
    on.submit={save() catch refusal { @problem = refusal.message }}
    on.close={on.close()}
  >
    <div class="fields">
      <label>"Merchant" <input required autofocus value={edit @merchant}/></label>
      <label>"Shopper" <input required value={edit @shopper}/></label>
      <label>
        "Reason"
        <select required value={edit @reason}>
          <option value="">"Choose one"</option>
          for id, choice in store.desk.book.reasons { <option value={id}>{choice.name}</option> }
        </select>
      </label>
      <label>"Received on" <input type="date" required value={edit @received}/></label>
      <label>"Amount disputed" <input inputmode="decimal" required value={edit @amount}/></label>
      <label>"Network reference" <input placeholder="Optional" value={edit @reference}/></label>
      <DueField label="Answer due on" due={edit @answer_due} is_sent={has_sent(case, :answer)}/>
      if case?.dispute.escalated_on() is not none {
        <DueField label="Reply due on" due={edit @reply_due} is_sent={has_sent(case, :reply)}/>
      }
      if case is none {
        <label>
          "Already refunded" <input inputmode="decimal" placeholder="0.00" value={edit @refunded}/>
        </label>
        <label>
          "Odds of winning, in %" <input inputmode="numeric" required value={edit @odds}/>
        </label>
      }
    </div>
  </FormDialog>
}

fn has_sent(case: Case?, round: Round) -> Bool { case?.dispute.has_sent(round) else false }

fn correct(case: Case, facts: Facts, reply_due: Date?) {
  today = calendar.today
  store.change(desk => {
    desk.change(case.id, :correct(facts), today)
    if reply_due != case.dispute.reply_due {
      desk.change(case.id, :set_reply_due(reply_due), today)
    }
  })
}

fn add_dispute(facts: Facts, odds: Odds, refunded: Amount) {
  today = calendar.today
  store.change(desk => { desk.add(facts, odds, refunded, today) })
  if store.desk.disputes.keys().max() is some(newest) { opened.open(newest) }
}
