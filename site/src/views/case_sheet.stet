// One case in full, in a drawer over the screen.
import icons { Icon }
import widgets/dialog
import ../rules/overview { Case }
import ../rules/standing { Stage }
import ../store
import ./badges { DeadlineBadge, FirstBadge, TurnLabel }
import ./case_history { CaseHistory }
import ./checklist { Checklist, OtherTicks }
import ./dispute_form { DisputeForm }
import ./icon_button { IconButton }
import ./money_bar { MoneyBar, MoneyParts }
import ./next_steps { NextSteps }
import ./opened
import ./paperwork { ResponseList }
import ./words { short_date, with_reference }
import ./worth { Worth }

pub view CaseSheet(case: Case) {
  // A field that's closed with the drawer gets no blur, so it's the next focus that ends its step.
  <dialog.Sheet
    side={:right}
    class="case-sheet"
    aria-label="Case {case.id}"
    on.close={opened.close()}
    on.focusin={store.leave_field()}
  >
    <Heading case={case}/>
    <div class="body">
      <div class="stack">
        if case.dispute.standing.phase.is_ours { <Checklist case={case}/> }
        if case.dispute.last_response() is some(response)
            and case.dispute.ledger_at_last_response() is some(ledger) {
          <section class="panel stack">
            <h3>"What was sent"</h3>
            <ResponseList case={case} response={response} ledger={ledger}/>
          </section>
        }
        <OtherTicks case={case}/>
        <Notes case={case}/>
        <CaseHistory case={case}/>
      </div>
      <div class="stack">
        <section class="panel stack" id="money">
          <h3>"The money"</h3>
          <MoneyBar totals={case.totals()}/>
          <MoneyParts totals={case.totals()}/>
        </section>
        if case.dispute.standing.phase.is_ours { <Worth case={case}/> }
      </div>
    </div>
    <NextSteps case={case}/>
  </dialog.Sheet>
}

view Heading(case: Case) {
  facts = case.dispute.facts

  <div class="heading">
    <div class="title">
      <hgroup>
        <h2>{facts.merchant}</h2>
        <p>{with_reference("#{case.id} · {facts.shopper} · {case.reason.name}", facts)}</p>
      </hgroup>
      if case.dispute.is_open() { <PutFirstButton case={case}/> }
      <EditButtons case={case}/>
      <button class="ghost icon" aria-label="Close" autofocus on.click={opened.close()}>
        <Icon name={icons.x}/>
      </button>
    </div>
    <div class="row">
      <ol class="bare stages" aria-label="Stage">
        for stage in Stage.all {
          <li aria-current={if stage == case.dispute.standing.phase.stage { "step" }}>
            {stage.label}
          </li>
        }
      </ol>
      <TurnLabel turn={case.turn}/>
      <FirstBadge case={case}/>
      <DeadlineBadge case={case}/>
      if case.dispute.standing.phase.is_ours and case.deadline is some(deadline) {
        <small class="muted">"The last day is {short_date(deadline)}"</small>
      }
    </div>
  </div>
}

view PutFirstButton(case: Case) {
  live label = if case.is_first { "Stop putting first" } else { "Put first" }

  fn toggle() {
    id = case.id
    if case.is_first {
      store.change(desk => desk.clear_first())
    } else {
      store.change(desk => desk.put_first(id))
    }
  }

  <button class="ghost" aria-label={@label} on.click={toggle()}>
    <Icon name={if case.is_first { icons.pin_off } else { icons.pin }}/>
    <span class="wide-only">{@label}</span>
  </button>
}

view EditButtons(case: Case) {
  var is_editing = false

  fn delete() {
    id = case.id
    store.change(desk => desk.remove([id]), notice: "Case #{id} was deleted")
  }

  <IconButton label="Edit this case" icon={icons.pencil} on.click={@is_editing = true}/>
  <IconButton label="Delete this case" icon={icons.trash_2} on.click={delete()}/>
  if @is_editing {
    <DisputeForm key={case.id} case={copy case} on.close={@is_editing = false}/>
  }
}

// Each key is saved, so that closing the drawer can't lose a half-written note.
view Notes(case: Case) {
  <section class="panel stack">
    <h3>"Notes"</h3>
    <textarea
      aria-label="Notes"
      placeholder="These are for you, and stay out of the response."
      value={case.dispute.notes}
      on.input={store.change_case(case.id, :set_notes(value), field: "notes")}
    ></textarea>
  </section>
}
