// The cases that are the analyst's turn: those for today, those for later, and those left out.
import icons { Icon }
import ../rules/agenda { Agenda, Sitting }
import ../rules/ledger { Usd }
import ../rules/overview { Case }
import ../rules/plan { Obstacle }
import ../rules/weighing { stakes_of }
import ../store
import ./badges { CaseLink, DeadlineBadge, FirstBadge }
import ./words { gain_or_loss, money, time_span }

pub view TodaysTasks(agenda: Agenda) {
  starts_with_mark = agenda.tasks.any(task => task.id == store.desk.first)
  cases = if starts_with_mark { "The case that you put first, and then those" } else { "The cases" }

  <section class="stack" id="tasks">
    <hgroup>
      <h2>"In this order"</h2>
      <p>"{cases} that gain most together within your hours, with the nearest deadline first."</p>
    </hgroup>
    <CostOfFirst cost={agenda.cost_of_first}/>
    if agenda.today.sittings.is_empty() {
      <p class="panel muted">{why_nothing_is_planned(agenda)}</p>
    } else {
      <ol class="bare stack">
        for sitting in agenda.today.sittings key sitting.task.id {
          case = store.find(sitting.task.id) else continue
          <TaskCard sitting={sitting} case={case}/>
        }
      </ol>
    }
  </section>
}

view CostOfFirst(cost: Usd) {
  case = store.cases.first_where(it => it.is_first) else return

  if cost == 0 { return }
  <p class="alert warning" id="cost">
    "Putting {case.dispute.facts.merchant} first costs {money(cost)} of expected gain, over all days."
  </p>
}

fn why_nothing_is_planned(agenda: Agenda) -> Str {
  if store.cases.is_empty() {
    return "There are no disputes yet. Add one when it comes in."
  }

  if agenda.today.available == 0 { return "There's no time left today. Add hours to plan more." }

  "Nothing is planned for today."
}

view TaskCard(sitting: Sitting, case: Case) {
  dispute = case.dispute
  gain = sitting.task.gain
  fee = stakes_of(dispute, case.reason).fee
  is_reply = dispute.awaited() == :reply

  <li class="panel task">
    <div class="what">
      <div class="row">
        <CaseLink case={case}/>
        <FirstBadge case={case}/>
        <DeadlineBadge case={case}/>
        if is_reply { <span class="badge hue-2">"Escalated"</span> }
      </div>
      <small class="muted">"#{case.id} · {case.reason.name}"</small>
      <ul class="bare to-do">
        for id in sitting.task.work.to_gather {
          kind = store.desk.book.kinds.get(id) else continue
          <li><Icon name={icons.file_search}/>{kind.name}</li>
        }
        <li>
          <Icon name={icons.pen_line}/>
          if is_reply { "Write the reply" } else { "Write the answer" }
        </li>
      </ul>
      if not sitting.finishes {
        <small class="muted part-only">
          "Today has time for only part of this. Work in the order above, then open the case to tick what's finished, and record the minutes that you did on the rest."
        </small>
      }
    </div>
    <div class="worth figure">
      <strong class.success={gain > 0} class.danger={gain < 0}>{gain_or_loss(gain)}</strong>
      <small class="muted">
        "{money(dispute.standing.ledger.open)} × {dispute.odds}% − {money(fee)}"
      </small>
      <span class="time">
        {time_span(sitting.minutes)}
        if not sitting.finishes { " of {time_span(sitting.task.work.minutes)}" }
      </span>
    </div>
  </li>
}

pub view LaterTasks(agenda: Agenda) {
  later = agenda.tasks[agenda.today.sittings.size..]

  if later.is_empty() { return }
  <section class="stack" id="later">
    <hgroup><h2>"Can wait"</h2><p>"There's time for each of these before its deadline."</p></hgroup>
    <ul class="panel rows">
      for task in later {
        case = store.find(task.id) else continue
        <li>
          <div>
            <CaseLink case={case}/>
            <small>"{gain_or_loss(task.gain)} for {time_span(task.work.minutes)}"</small>
          </div>
          <FirstBadge case={case}/>
          <DeadlineBadge case={case}/>
        </li>
      }
    </ul>
  </section>
}

pub view LeftOutCases(agenda: Agenda) {
  if agenda.left_out.is_empty() { return }
  <section class="stack" id="left-out">
    <hgroup>
      <h2>"Left out"</h2><p>"It's your turn on these, but the plan gives them no time."</p>
    </hgroup>
    <ul class="panel rows">
      for left_out in agenda.left_out {
        case = store.find(left_out.id) else continue
        <li>
          <div>
            <CaseLink case={case}/>
            <small>
              "{money(case.dispute.standing.ledger.open)} · {explain(left_out.obstacle)}"
            </small>
          </div>
          <FirstBadge case={case}/>
          <DeadlineBadge case={case}/>
        </li>
      }
    </ul>
  </section>
}

pub table explain(obstacle: Obstacle) -> Str {
  :past_deadline => "Its deadline has passed, so record the outcome."
  :not_worth_it  => "The fee would eat all that it's likely to recover. Consider conceding."
  :no_evidence   => "No acceptable set of evidence can be completed. Consider conceding."
  :no_time       => "There isn't time for it before its deadline. Add hours, or concede."
}
