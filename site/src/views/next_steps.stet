// The buttons for whatever can happen to a case next.
import icons { Icon }
import ../rules/overview { Case }
import ../store
import ./step_dialog { Question, StepDialog, latest_chase_date }

pub view NextSteps(case: Case) {
  var asking: Question? = none

  if case.dispute.is_open() { <StepButtons case={case} on.ask={@asking = value}/> }

  // If another tab closes the case, a form that just vanished could pass for one that was recorded.
  if @asking is some(question) {
    <StepDialog case={case} question={question} on.close={@asking = none}/>
  }
}

view StepButtons(case: Case, on.ask: Question) {
  live phase = case.dispute.standing.phase

  <div class="next-steps row">
    <button on.click={on.ask(:refund)}>"Refund"</button>
    <button on.click={on.ask(:concede)}>"Concede"</button>
    if @phase.is_ours {
      <button on.click={on.ask(:decide)}>"Record outcome"</button>
      <div class="row end"><Respond case={case} on.ask={on.ask(value)}/></div>
    } else {
      <div class="row end">
        if @phase == :answered {
          <button on.click={on.ask(:escalate)}>"They escalated"</button>
        }
        <button class="primary" on.click={on.ask(:decide)}>"Record outcome"</button>
      </div>
    }
  </div>
}

view Respond(case: Case, on.ask: Question) {
  live is_escalated = case.dispute.standing.phase == :escalated
  live is_ready = case.dispute.evidence.is_enough_for(case.reason)

  if case.turn == :merchant {
    <button on.click={store.change_case(case.id, :record(:gather, store.today))}>
      "Stop waiting"
    </button>
  } else if not @is_ready and not @is_escalated and latest_chase_date(case) is not none {
    <button on.click={on.ask(:ask_merchant)}>"Wait for the merchant"</button>
  }
  <button
    class="primary"
    disabled={not @is_ready}
    on.click={on.ask(if @is_escalated { :reply } else { :answer })}
  >
    <Icon name={if @is_ready { icons.send } else { icons.lock }}/>
    if not @is_ready { "Needs evidence" } else if @is_escalated { "Reply" } else { "Answer" }
  </button>
}
