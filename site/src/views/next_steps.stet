// The buttons for whatever can happen to a case next.
import icons { Icon }
import ../calendar
import ../rules/overview { Case }
import ../rules/round { Round }
import ../store
import ./step_dialog { Question, StepDialog, latest_chase_date }

pub view NextSteps(case: Case) {
  var asking: Question? = none

  if case.dispute.is_open() { <StepButtons case={case} on.ask={@asking = value}/> }

  // If another tab closes the case, a form that just vanished could pass for one that was recorded.
  if @asking is some(question) {
    <StepDialog case={case} question={question} on.close={@asking = none}/>
  }
}

view StepButtons(case: Case, on.ask: Question) {
  <div class="next-steps row">
    <button on.click={on.ask(:refund)}>"Refund"</button>
    <button on.click={on.ask(:concede)}>"Concede"</button>
    if case.dispute.awaited() is some(round) {
      <button on.click={on.ask(:decide)}>"Record outcome"</button>
      <div class="row end"><Respond case={case} round={round} on.ask={on.ask(value)}/></div>
    } else {
      <div class="row end">
        if case.dispute.standing.phase == :answered {
          <button on.click={on.ask(:escalate)}>"They escalated"</button>
        }
        <button class="primary" on.click={on.ask(:decide)}>"Record outcome"</button>
      </div>
    }
  </div>
}

view Respond(case: Case, round: Round, on.ask: Question) {
  live is_ready = case.dispute.evidence.is_enough_for(case.reason)

  if case.turn == :merchant {
    <button on.click={store.change_case(case.id, :record(:gather, calendar.today))}>
      "Stop waiting"
    </button>
  } else if not @is_ready and round == :answer and latest_chase_date(case) is not none {
    <button on.click={on.ask(:ask_merchant)}>"Wait for the merchant"</button>
  }
  <button class="primary" disabled={not @is_ready} on.click={on.ask(:respond(round))}>
    <Icon name={if @is_ready { icons.send } else { icons.lock }}/>
    if @is_ready { "{round.label}" } else { "Needs evidence" }
  </button>
}
