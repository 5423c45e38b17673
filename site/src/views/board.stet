// Every case, in the column of its stage. Dropping a card in another column asks to record the
// step.
import text_search
import extra/sortable
import widgets/toasts
import ../calendar
import ../rules/dispute { DisputeId }
import ../rules/overview { Case, totals_of }
import ../rules/refusal { Refusal }
import ../rules/standing { Stage }
import ../store
import ./board_card { BoardCard }
import ./frame { Frame }
import ./step_dialog { Question, StepDialog }
import ./words { money, with_reference }

// Closed cases pile up for ever, and the ledger has them all.
const max_decided_cards = 12

view Board(edit search: Text = "") at "/board" in Frame {
  var asking: (DisputeId, Question)? = none
  live found = store.cases.filter(case => matches(case, @search))
  live columns = Stage.all.map(stage => cards_for(stage, @found))
  live board = sortable.board(
    @columns,
    case => case.id,
    case => case.dispute.facts.merchant,
    on.move: move(value.id, Stage.all[value.to.list]),
  )

  fn move(id: DisputeId, to: Stage) {
    case = store.find(id) else return
    from = case.stage()
    match (from, to) {
      _ if from == to => toasts.show("A column keeps its cases in order of their dates.")
      (:received, :gathering) => store.change_case(id, :record(:gather, calendar.today))
      (:received | :gathering, :answered) if not case.dispute.evidence.is_enough_for(case.reason) =>
        toasts.show(Refusal.evidence_incomplete.message, kind: :warning)
      (:received | :gathering, :answered) => @asking = (id, :respond(:answer))
      (:answered, :escalated) => @asking = (id, :escalate)
      (_, :decided) => @asking = (id, :decide)
      else => toasts.show("A case can't go from {from.label} to {to.label}.", kind: :warning)
    }
  }

  <title>"Board · Dispute Desk"</title>
  <main class="flow">
    <header>
      <hgroup>
        <h1>"Board"</h1><p>"Open a case to work on it, or drag it to its next stage."</p>
      </hgroup>
      <input type="search" aria-label="Search the board" placeholder="Search" value={edit @search}/>
    </header>
    <div class="board">
      for at, stage in Stage.all key stage {
        cases = @found.filter(case => case.stage() == stage)
        <div class="column" id="stage-{stage.name}">
          <ColumnHeading stage={stage} cases={cases}/>
          <sortable.Column board={@board} index={at} label={stage.label} class="cards">
            view row(case) { <BoardCard case={case}/> }
          </sortable.Column>
          if cases.size > @columns[at].size { <a href="/ledger">"The rest are in the ledger"</a> }
        </div>
      }
    </div>
  </main>
  if @asking is some((id, question)) and store.find(id) is some(case) {
    <StepDialog key={id} case={case} question={question} on.close={@asking = none}/>
  }
}

view ColumnHeading(stage: Stage, cases: [Case]) {
  <div class="column-heading">
    <h2>"{stage.label} " <span class="muted count">"{cases.size}"</span></h2>
    <small class="muted figure">
      if stage == :decided {
        "{money(totals_of(cases).amount(:won))} won"
      } else {
        "{money(totals_of(cases).amount(:open))} open"
      }
    </small>
  </div>
}

fn matches(case: Case, search: Str) -> Bool {
  facts = case.dispute.facts
  text_search.contains(
    with_reference("#{case.id} {facts.merchant} {facts.shopper} {case.reason.name}", facts),
    search.trim(),
  )
}

fn cards_for(stage: Stage, cases: [Case]) -> List<Case> {
  var cards = cases.filter(case => case.stage() == stage)
  if stage == :decided and cards.size > max_decided_cards { cards.truncate(max_decided_cards) }
  cards
}
