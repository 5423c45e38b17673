// The small labels that go with a case wherever it's shown.
import icons { Icon }
import time
import ../calendar
import ../rules/dispute { Turn }
import ../rules/overview { Case }
import ./opened
import ./words { due_in, short_date }

const soon_days = 3

pub view DeadlineBadge(case: Case) {
  deadline = case.deadline else return
  days = time.days_between(calendar.today, deadline)

  if case.dispute.standing.phase.is_ours {
    <span
      class="badge deadline"
      class.danger={days <= 0}
      class.warning={0 < days <= soon_days}
      data-tip="The last day is {short_date(deadline)}"
    >
      {due_in(days)}
    </span>
  } else if days < 0 {
    <span class="badge deadline warning">"Their time is up"</span>
  } else {
    <span class="badge deadline">"Expected by {short_date(deadline)}"</span>
  }
}

pub view FirstBadge(case: Case) {
  if not case.is_first { return }
  <span class="badge hue-1 first" data-tip="You put this case first">
    <Icon name={icons.pin}/>"First"
  </span>
}

pub view TurnLabel(turn: Turn) {
  <span class="status turn" class.primary={turn == :analyst} class.warning={turn == :merchant}>
    {turn.label}
  </span>
}

pub view CaseLink(case: Case) {
  <button class="plain case-link" on.click={opened.open(case.id)}>
    {case.dispute.facts.merchant}
  </button>
}
