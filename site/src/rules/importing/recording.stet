// Adds the case or records the step of a notice that matches nothing.
part of importing

const odds_of_a_new_case = 50

fn add_case(edit desk: Desk, number: Code, facts: Facts, today: Date) -> Effect fails Problem {
  proved require not desk.notices.has(number.key)
  claim if fails { identical(desk, old desk) }
  claim has_moved_on(desk, old desk, true)
  claim if succeeds {
    result == :added(facts) and has_counted(desk, old desk, number, result)
  }

  claim takes_no_time(desk, old desk, today)

  id = desk.add(facts, odds_of_a_new_case, 0, today) catch refusal {
    fail Problem.forbidden(refusal)
  }

  desk.remember(Counted { number, case: id, step: none })
  :added(facts)
}

fn record_step(
  edit desk: Desk,
  number: Code,
  id: DisputeId,
  notice: StepNotice,
  today: Date,
) -> Effect fails Problem {
  proved require not desk.notices.has(number.key) and desk.disputes.has(id)
  claim if fails { identical(desk, old desk) }
  claim succeeds == ((old desk).disputes.get(id) is some(was) and takes_step(was, notice, today))
  claim has_moved_on(desk, old desk, false)
  claim if succeeds {
    desk.notices.get(number.key)?.case == id
      and result is :recorded(done)
      and (old desk).disputes.get(id) is some(was)
      and is_as_given(done, notice, was)
      and has_counted(desk, old desk, number, result)
  }

  claim takes_no_time(desk, old desk, today)

  before = copy case_of(desk, id)
  day = if notice.step is :refund(_) { max(notice.day, before.standing.since) } else { notice.day }
  dated = StepNotice { ..notice, day }
  record_with_due(edit desk, id, dated, today) catch refusal { fail Problem.forbidden(refusal) }
  keep_free(edit desk, id, before, today)
  desk.remember(Counted { number, case: id, step: before.history.size })
  :recorded(dated)
}

fn record_with_due(edit desk: Desk, id: DisputeId, notice: StepNotice, today: Date) fails Refusal {
  claim if fails { identical(desk, old desk) }
  claim succeeds
    == ((old desk).disputes.get(id) is some(was)
      and takes_step(was, notice, today)
      and notice.day >= was.standing.since)
  claim if succeeds {
    changes_only(desk, old desk, id)
      and (old desk).disputes.get(id) is some(was)
      and desk.disputes.get(id) is some(now)
      and has_gained_step(now, was, notice)
      and is_further(now, was)
      and now.keeps_work_exactly(was)
  }

  if not may_be_due(notice.reply_due, notice.day) { fail Refusal.bad_due_date }
  desk.change(id, :record(notice.step, notice.day), today)
  if notice.reply_due is none { return }
  desk.change(id, :set_reply_due(notice.reply_due), today) catch _ {
    panic("a case that has just been escalated takes a due date that's in range")
  }
}

// A case that's been with the other side all day is free, whatever was entered on it today. The
// notice that ends that wait mustn't bring the charge back.
fn keep_free(edit desk: Desk, id: DisputeId, before: Dispute, today: Date) {
  proved require desk.disputes.get(id) is some(now) and has_same_facts_and_writing(now, before)
  claim changes_only(desk, old desk, id)
  claim (old desk).disputes.get(id) is some(was)
    and desk.disputes.get(id) is some(now)
    and (identical(now, was) or now.has_excused(was, today))
    and keeps_work_but_for_excusing(now, was)
    and charge(now, desk.book, today) <= charge(before, desk.book, today)

  spec recorded = case_of(desk, id)
  spent = minutes_spent_on(case_of(desk, id), desk.book, today)
  if spent <= minutes_spent_on(before, desk.book, today) { return }
  desk.change(id, :excuse_todays_work, today) catch _ { panic("that's never refused") }
  proof charging.excusing_is_enough(before, recorded, case_of(desk, id), desk.book, today)
}
