// Says which rows a desk takes, and proves that taking one never lets in another that was refused.
// That's why a file that's imported again changes nothing.
import time { Date }
import ./code { Code }
import ./desk { Desk }
import ./dispute { Dispute, DisputeId, may_be_due }
import ./notice_file { Notice, Row, StepNotice }
import ./rulebook { Rulebook }

// Whether the row would be matched, added or recorded.
pub spec fn is_taken(row: Row, desk: Desk, today: Date) -> Bool {
  opaque
  number = row.number else return false
  reference = row.reference else return false
  notice = notice_of(row, desk.book, today) else return false
  not desk.notices.has(number.key) and fits(notice, reference, desk, today)
}

// To a proof, this is also none if reading the row doesn't return.
fn notice_of(row: Row, book: Rulebook, today: Date) -> Notice? {
  row.notice(book, today) catch _ { return none }
}

pub spec fn fits(notice: Notice, reference: Code, desk: Desk, today: Date) -> Bool {
  opaque
  match notice {
    :new(facts) if every _, case in desk.disputes { not case.facts.has_reference(reference) } =>
      facts.amount > 0 and may_be_due(facts.answer_due, facts.received)
    :new(facts) => any id, case in desk.disputes {
      case.facts.has_reference(reference)
        and case.facts.amount == facts.amount
        and is_unmatched(desk, id, none)
    }
    :step(step) => any id, case in desk.disputes {
      case.facts.has_reference(reference)
        and (takes_step(case, step, today) or any at: Size { may_match(desk, id, at, step) })
    }
  }
}

// Whether the desk's rules let the case take the notice's step. An early refund is given a later
// day.
pub spec fn takes_step(case: Dispute, notice: StepNotice, today: Date) -> Bool {
  (phase, since, open) = (case.standing.phase, case.standing.since, case.standing.ledger.open)
  notice.day <= today and match notice.step {
    :refund(amount) => 0 < amount <= open and since <= today
    :escalate =>
      phase == :answered and since <= notice.day and may_be_due(notice.reply_due, notice.day)
    :decide(won) => phase != :decided and since <= notice.day and won <= open
    else => false
  }
}

pub spec fn is_unmatched(desk: Desk, id: DisputeId, step: Size?) -> Bool {
  every _, notice in desk.notices { notice.case != id or notice.step != step }
}

pub spec fn may_match(desk: Desk, id: DisputeId, at: Size, notice: StepNotice) -> Bool {
  desk.disputes.get(id) is some(dispute)
    and at < dispute.history.size
    and dispute.history[at].step == notice.step
    and is_unmatched(desk, id, at)
}

// Every case has only moved on, and whatever is new came with a notice.
pub spec fn has_moved_on(after: Desk, before: Desk, may_add: Bool) -> Bool {
  opaque
  identical(after.book, before.book)
    and (every key, notice in before.notices { after.notices.get(key) == notice })
    and (every id, was in before.disputes {
      after.disputes.get(id) is some(now)
        and is_further(now, was)
        and every at, entry in now.history {
          was.history.get(at)?.step == entry.step or not is_unmatched(after, id, at)
        }
    })
    and every id, _ in after.disputes {
      before.disputes.has(id) or (may_add and not is_unmatched(after, id, none))
    }
}

pub spec fn is_further(now: Dispute, was: Dispute) -> Bool {
  now.facts.reference == was.facts.reference
    and now.facts.amount == was.facts.amount
    and now.standing.since >= was.standing.since
    and now.standing.ledger.open <= was.standing.ledger.open
    and (now.standing.phase != :answered or was.standing.phase == :answered)
}

// A new case can let in a step that was refused, which is why new rows go first.
pub proof fn stays_out(row: Row, after: Desk, before: Desk, may_add: Bool, today: Date) {
  require has_moved_on(after, before, may_add) and (row.is_new() or not may_add)
  claim if is_taken(row, after, today) { is_taken(row, before, today) }

  reference = row.reference else return
  prove identical(after.book, before.book)
  notice = notice_of(row, after.book, today) else return
  never_fits_anew(notice, reference, after, before, may_add, today)
}

proof fn never_fits_anew(
  notice: Notice,
  reference: Code,
  after: Desk,
  before: Desk,
  may_add: Bool,
  today: Date,
) {
  require has_moved_on(after, before, may_add) and (notice is :new(_) or not may_add)
  claim if fits(notice, reference, after, today) { fits(notice, reference, before, today) }

  :step(step) = notice else return
  prove every id, now in after.disputes {
    before.disputes.get(id) is some(was)
      and now.facts.reference == was.facts.reference
      and (if takes_step(now, step, today) { takes_step(was, step, today) })
  }

  prove every id, _ in after.disputes {
    every at: Size {
      if may_match(after, id, at, step) { may_match(before, id, at, step) }
    }
  }
}
