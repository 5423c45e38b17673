// Gives a notice's number to the case or the step that was entered by hand, and heeds its deadline.
part of importing

fn match_case(edit desk: Desk, number: Code, id: DisputeId, facts: Facts, today: Date) -> Effect
    fails Problem {
  proved require not desk.notices.has(number.key) and desk.disputes.has(id)
  claim if fails { identical(desk, old desk) }
  claim succeeds
    == ((old desk).disputes.get(id)?.facts.amount == facts.amount
      and is_unmatched(old desk, id, none))
  claim has_moved_on(desk, old desk, true)
  claim if succeeds {
    desk.notices.get(number.key) == Counted { number, case: id, step: none }
      and result is :matched(_, _)
      and has_counted(desk, old desk, number, result)
  }

  claim if succeeds { heeds_deadline(desk, old desk, number, :new(facts)) }
  claim takes_no_time(desk, old desk, today)

  entered = copy case_of(desk, id).facts
  if entered.amount != facts.amount or desk.notice_for(id, none) is not none {
    fail Problem.forbidden(:reference_in_use)
  }

  desk.remember(Counted { number, case: id, step: none })
  noticed = facts.term(desk.book.reason(facts.reason))
  :matched(entered.received, heed(edit desk, id, :answer, noticed, today))
}

// Finds the earliest such step that was entered by hand, and that no notice has matched.
fn unmatched_step(desk: Desk, id: DisputeId, notice: StepNotice) -> Size? {
  proved require desk.disputes.has(id)
  claim if result is some(at) { may_match(desk, id, at, notice) }
  claim every other: Size {
    if may_match(desk, id, other, notice) { result is some(at) and at <= other }
  }

  for at, entry in case_of(desk, id).history {
    if entry.step == notice.step and desk.notice_for(id, at) is none { return at }
  }

  none
}

fn match_step(
  edit desk: Desk,
  number: Code,
  id: DisputeId,
  at: Size,
  notice: StepNotice,
  today: Date,
) -> Effect {
  proved require not desk.notices.has(number.key) and may_match(desk, id, at, notice)
  claim desk.notices.get(number.key) == Counted { number, case: id, step: at }
  claim has_moved_on(desk, old desk, false)
  claim result is :matched(_, _) and has_counted(desk, old desk, number, result)
  claim heeds_deadline(desk, old desk, number, :step(notice))
  claim takes_no_time(desk, old desk, today)

  day = case_of(desk, id).history[at].day
  desk.remember(Counted { number, case: id, step: at })
  if notice.step != :escalate { return :matched(day, none) }
  noticed = Round.reply.term(desk.reason_for(case_of(desk, id)), notice.day, notice.reply_due)
  :matched(day, heed(edit desk, id, :reply, noticed, today))
}

// Gives a response that hasn't been sent the due date that its notice calls for, if any.
fn heed(edit desk: Desk, id: DisputeId, round: Round, noticed: Term, today: Date) -> Redating? {
  proved require desk.disputes.has(id)
  claim changes_only(desk, old desk, id)
  claim (old desk).disputes.get(id) is some(was)
    and desk.disputes.get(id) is some(now)
    and has_matched(now, was, round, result?.now)
    and has_heeded(now, was, round, noticed, desk.book)
    and charge(now, desk.book, today) == charge(was, desk.book, today)

  case = case_of(desk, id)
  if case.has_sent(round) { return none }
  redating = try redate(try case.term(round, desk.reason_for(case)), noticed)
  change: CaseChange = match round {
    :answer => :correct(Facts { ..case.facts, answer_due: redating.now })
    :reply => :set_reply_due(redating.now)
  }

  // A case that was entered in another time zone may have come tomorrow.
  day = max(today, case.facts.received)
  desk.change(id, change, day) catch _ {
    panic("a response that hasn't been sent takes a due date that's in range")
  }

  redating
}

// Returns none unless the notice has an earlier deadline, or a due date where there was none.
fn redate(entered: Term, noticed: Term) -> Redating? {
  claim if result is some(redating) {
    entered.deadline() == redating.was and noticed.deadline() == redating.given
  }

  claim (if result is some(redating) { some(redating.now) } else { entered.deadline() })
    == heeded(entered, noticed)

  if noticed.due is none and entered.due is not none { return none }
  (was, given) = (try entered.deadline(), try noticed.deadline())
  fills_in = entered.due is none and noticed.due is not none and may_be_due(given, entered.since)
  if given >= was and not fills_in { return none }
  Redating { was, now: max(given, entered.since), given }
}
