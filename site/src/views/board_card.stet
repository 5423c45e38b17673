// A case at a glance: what's at stake, what it lacks and whose turn it is.
import icons { Icon }
import ../rules/ledger { Part }
import ../rules/overview { Case }
import ../rules/weighing { work_for }
import ../store
import ./badges { CaseLink, DeadlineBadge, FirstBadge, TurnLabel }
import ./money_bar { MoneyBar }
import ./opened
import ./words { money }

pub view BoardCard(case: Case) {
  ledger = case.dispute.standing.ledger

  // The keyboard opens a card by its name, which is a button.
  <div class="case-card" role="presentation" on.click={opened.open(case.id)}>
    <div class="name">
      <CaseLink case={case}/>
      <small class="muted">"#{case.id} · {case.reason.name}"</small>
    </div>
    if case.dispute.is_open() {
      <div class="amount figure">
        <b>{money(ledger.open)}</b>
        if ledger.open < ledger.disputed {
          <small class="muted">" of {money(ledger.disputed)}"</small>
        }
      </div>
      if ledger.open < ledger.disputed { <MoneyBar totals={case.totals()}/> }
      if case.dispute.standing.phase.is_ours { <WhatsMissing case={case}/> }
      <TurnLabel turn={case.turn}/>
      <div class="row">
        <FirstBadge case={case}/>
        <DeadlineBadge case={case}/>
        if store.outlook is :planned(agenda)
            and agenda.today.sittings.any(sitting => sitting.task.id == case.id) {
          <span class="badge primary planned">"In today's plan"</span>
        }
      </div>
    } else {
      <MoneyBar totals={case.totals()}/>
      <div class="outcome">
        for part in Part.all if ledger.amount(part) > 0 {
          <div><b class="figure">{money(ledger.amount(part))}</b> " {part.name}"</div>
        }
      </div>
    }
  </div>
}

view WhatsMissing(case: Case) {
  <small class="evidence">
    match work_for(case.dispute, store.desk.book) {
      none => {
        <Icon name={icons.circle_x} class="danger"/> "Every set is ruled out"
      }
      some(work) if work.to_gather.is_empty() => {
        <Icon name={icons.circle_check} class="success"/> "Evidence is complete"
      }
      some(work) => {
        <Icon name={icons.file_search} class="warning"/>
        "Missing: {work.to_gather.map(id => store.desk.book.kind(id).name).join(", ")}"
      }
    }
  </small>
}
