// What an import's results mean, in the words that its claims use. None of this runs, and it's kept
// apart from the code that it describes, so that one slip can't change both.
part of importing

// First, which result a row gets.

// The case or the step that has the row's number has its reference, its type and its amount too.
spec fn is_known(row: Row, desk: Desk) -> Bool {
  opaque
  number = row.number else return false
  reference = row.reference else return false
  counted = desk.notices.get(number.key) else return false
  case = desk.disputes.get(counted.case) else return false
  case.facts.has_reference(reference)
    and if counted.step is some(at) {
      case.history.get(at) is some(entry) and match entry.step {
        :refund(amount) => says(row, :refund, amount)
        :decide(won) => says(row, :decided, won)
        :escalate => row.read_type() returns :escalated
        else => false
      }
    } else {
      says(row, :new, case.facts.amount)
    }
}

spec fn is_read_from(notice: Notice, row: Row) -> Bool {
  match notice {
    :new(facts) => says(row, :new, facts.amount)
    :step(given) => match given.step {
      :refund(amount) => says(row, :refund, amount)
      :decide(won) => says(row, :decided, won)
      else => row.read_type() returns :escalated
    }
  }
}

spec fn says(row: Row, notice_type: NoticeType, amount: Amount) -> Bool {
  row.read_type() returns given
    and given == notice_type
    and row.read_amount() returns sum
    and sum == amount
}

// Whether the row would be matched, added or recorded.
spec fn is_taken(row: Row, desk: Desk, today: Date) -> Bool {
  opaque
  number = row.number else return false
  reference = row.reference else return false
  notice = notice_of(row, desk.book, today) else return false
  not desk.notices.has(number.key) and fits(notice, reference, desk, today)
}

// To a proof, this is also none if reading the row doesn't return.
fn notice_of(row: Row, book: Rulebook, today: Date) -> Notice? {
  row.notice(book, today) catch _ { return none }
}

spec fn fits(notice: Notice, reference: Code, desk: Desk, today: Date) -> Bool {
  opaque
  match notice {
    :new(facts) if every _, case in desk.disputes { not case.facts.has_reference(reference) } =>
      facts.amount > 0 and may_be_due(facts.answer_due, facts.received)
    :new(facts) => any id, case in desk.disputes {
      case.facts.has_reference(reference)
        and case.facts.amount == facts.amount
        and is_unmatched(desk, id, none)
    }
    :step(step) => any id, case in desk.disputes {
      case.facts.has_reference(reference)
        and (takes_step(case, step, today) or any at: Size { may_match(desk, id, at, step) })
    }
  }
}

// Whether the desk's rules let the case take the notice's step. An early refund is given a later
// day.
spec fn takes_step(case: Dispute, notice: StepNotice, today: Date) -> Bool {
  (phase, since, open) = (case.standing.phase, case.standing.since, case.standing.ledger.open)
  notice.day <= today and match notice.step {
    :refund(amount) => 0 < amount <= open and since <= today
    :escalate =>
      phase == :answered and since <= notice.day and may_be_due(notice.reply_due, notice.day)
    :decide(won) => phase != :decided and since <= notice.day and won <= open
    else => false
  }
}

spec fn is_unmatched(desk: Desk, id: DisputeId, step: Size?) -> Bool {
  every _, notice in desk.notices { notice.case != id or notice.step != step }
}

spec fn may_match(desk: Desk, id: DisputeId, at: Size, notice: StepNotice) -> Bool {
  desk.disputes.get(id) is some(dispute)
    and at < dispute.history.size
    and dispute.history[at].step == notice.step
    and is_unmatched(desk, id, at)
}

// What was entered by hand is matched, and so isn't counted a second time.
spec fn is_result_for(effect: Effect, notice: Notice, reference: Code, desk: Desk) -> Bool {
  match (notice, effect) {
    (:new(given), :added(facts)) => facts == given
    (:new(given), :matched(_, _)) => any _, case in desk.disputes {
      case.facts.has_reference(reference) and case.facts.amount == given.amount
    }
    (:step(given), :matched(_, _)) => any id, case in desk.disputes {
      case.facts.has_reference(reference) and any at: Size { may_match(desk, id, at, given) }
    }
    (:step(given), :recorded(done)) => any id, case in desk.disputes {
      case.facts.has_reference(reference)
        and is_as_given(done, given, case)
        and every at: Size { not may_match(desk, id, at, given) }
    }
    else => false
  }
}

spec fn is_as_given(done: StepNotice, given: StepNotice, case: Dispute) -> Bool {
  is_early_refund = given.step is :refund(_) and given.day < case.standing.since
  done.step == given.step
    and done.reply_due == given.reply_due
    and done.day == if is_early_refund { case.standing.since } else { given.day }
}

// Next, what each result does to the desk.

spec fn leads_to(after: Desk, before: Desk, rows: [Row], outcomes: [Outcome]) -> Bool {
  row = rows.last() else return outcomes.is_empty() and identical(after, before)
  outcome = outcomes.last() else return false
  outcome.line == row.line and any between: Desk {
    has_effect(after, between, row, outcome.effect)
      and leads_to(between, before, rows[..rows.size - 1], outcomes[..outcomes.size - 1])
  }
}

spec fn has_effect(after: Desk, before: Desk, row: Row, effect: Effect) -> Bool {
  opaque
  if effect is :refused(_) | :already_imported { return identical(after, before) }
  number = row.number else return false
  reference = row.reference else return false
  has_counted(after, before, number, effect)
    and after.notices.get(number.key) is some(counted)
    and after.disputes.get(counted.case)?.facts.reference?.key == reference.key
}

// The desk has one more number, at a place that had none, and only that place's case has changed.
spec fn has_counted(after: Desk, before: Desk, number: Code, effect: Effect) -> Bool {
  counted = after.notices.get(number.key) else return false
  now = after.disputes.get(counted.case) else return false
  not before.notices.has(number.key)
    and is_unmatched(before, counted.case, counted.step)
    and (every key: Text {
      key == number.key or after.notices.get(key) == before.notices.get(key)
    })
    and (every id: DisputeId {
      id == counted.case or after.disputes.get(id) == before.disputes.get(id)
    })
    and identical(after.book, before.book)
    and after.hours == before.hours
    and match (effect, before.disputes.get(counted.case)) {
      (:added(facts), none) => counted.step is none
        and now.facts == facts
        and now.odds == 50
        and now.history.is_empty()
        and now.evidence.pieces.size == 0
      (:matched(_, redating), some(was)) =>
        has_matched(now, was, if counted.step is none { :answer } else { :reply }, redating?.now)
      (:recorded(notice), some(was)) =>
        counted.step == was.history.size and has_gained_step(now, was, notice)
      else => false
    }
}

spec fn changes_only(after: Desk, before: Desk, id: DisputeId) -> Bool {
  (every other: DisputeId {
    other == id or identical(after.disputes.get(other), before.disputes.get(other))
  })
    and (every key: Text { after.notices.get(key) == before.notices.get(key) })
    and identical(after.book, before.book)
    and after.hours == before.hours
}

// Nothing changes but the due date of the response that the notice is about.
spec fn has_matched(now: Dispute, was: Dispute, round: Round, due: Date?) -> Bool {
  now.history == was.history
    and now.standing == was.standing
    and now.keeps_work_exactly(was)
    and if due is none {
      now.facts == was.facts and now.reply_due == was.reply_due
    } else if round == :answer {
      now.facts == Facts { ..was.facts, answer_due: due } and now.reply_due == was.reply_due
    } else {
      now.reply_due == due and now.facts == was.facts
    }
}

spec fn has_gained_step(now: Dispute, was: Dispute, notice: StepNotice) -> Bool {
  entry = now.history.last() else return false
  now.history == was.history + [entry]
    and entry.step == notice.step
    and entry.day == notice.day
    and now.reply_due == (if notice.reply_due is none { was.reply_due } else { notice.reply_due })
    and now.facts == was.facts
    and keeps_work_but_for_excusing(now, was)
}

// This leaves out just what excusing changes, which is the day that the work is charged to.
spec fn keeps_work_but_for_excusing(now: Dispute, was: Dispute) -> Bool {
  now.odds == was.odds
    and now.notes == was.notes
    and now.answer_progress.done == was.answer_progress.done
    and now.reply_progress.done == was.reply_progress.done
    and every kind: KindId {
      (piece, earlier) = (now.evidence.piece(kind), was.evidence.piece(kind))
      piece.status == earlier.status
        and piece.note == earlier.note
        and piece.progress.done == earlier.progress.done
    }
}

// No case is charged more of today than it was, and a new one is charged nothing.
spec fn takes_no_time(after: Desk, before: Desk, today: Date) -> Bool {
  every id, now in after.disputes {
    charge(now, after.book, today)
      <= if before.disputes.get(id) is some(was) { charge(was, before.book, today) } else { 0 }
  }
}

// This goes by `Dispute.deadline`, since that's what the screens show and the plan uses.
spec fn heeds_deadline(after: Desk, before: Desk, number: Code, notice: Notice) -> Bool {
  opaque
  counted = after.notices.get(number.key) else return false
  was = before.disputes.get(counted.case) else return false
  now = after.disputes.get(counted.case) else return false
  is_redated(now, was, notice, before.book)
}

spec fn is_redated(now: Dispute, was: Dispute, notice: Notice, book: Rulebook) -> Bool {
  reason = book.reason(was.facts.reason)
  match notice {
    :new(facts) => {
      days = book.reason(facts.reason).days_to_answer
      has_heeded(
        now,
        was,
        :answer,
        Term { since: facts.received, due: facts.answer_due, days },
        book,
      )
    }
    :step(step) if step.step == :escalate => {
      days = reason.days_to_reply
      has_heeded(now, was, :reply, Term { since: step.day, due: step.reply_due, days }, book)
    }
    :step(_) => now.deadline(reason) == was.deadline(reason)
  }
}

// The case's term is spelled out, so that a slip in `Dispute.term` can't hide here.
spec fn has_heeded(
  now: Dispute,
  was: Dispute,
  round: Round,
  noticed: Term,
  book: Rulebook,
) -> Bool {
  opaque
  reason = book.reason(was.facts.reason)
  since = was.standing.since
  now.deadline(reason) == match (round, was.standing.phase) {
    (:answer, :received | :gathering) =>
      heeded(Term { since, due: was.facts.answer_due, days: reason.days_to_answer }, noticed)
    (:reply, :escalated) =>
      heeded(Term { since, due: was.reply_due, days: reason.days_to_reply }, noticed)
    else => was.deadline(reason)
  }
}

// The deadline that a response has once its notice is matched, in README.md's words.
spec fn heeded(entered: Term, noticed: Term) -> Date? {
  opaque
  deadline = try entered.deadline()
  given = if noticed.due is none and entered.due is none {
    noticed.since.plus_days(noticed.days)
  } else {
    noticed.due
  }

  match given {
    some(day) if day < deadline => if day < entered.since { entered.since } else { day }
    some(day) if entered.due is none and day == noticed.due and may_be_due(day, entered.since) =>
      day
    else => deadline
  }
}
