// Proves that taking one row never lets in another that was refused. That's why a file that's
// imported again changes nothing.
part of importing

// Every case has only moved on, and whatever is new came with a notice.
spec fn has_moved_on(after: Desk, before: Desk, may_add: Bool) -> Bool {
  opaque
  identical(after.book, before.book)
    and (every key, notice in before.notices { after.notices.get(key) == notice })
    and (every id, was in before.disputes {
      after.disputes.get(id) is some(now)
        and is_further(now, was)
        and every at, entry in now.history {
          was.history.get(at)?.step == entry.step or not is_unmatched(after, id, at)
        }
    })
    and every id, _ in after.disputes {
      before.disputes.has(id) or (may_add and not is_unmatched(after, id, none))
    }
}

spec fn is_further(now: Dispute, was: Dispute) -> Bool {
  now.facts.reference == was.facts.reference
    and now.facts.amount == was.facts.amount
    and now.standing.since >= was.standing.since
    and now.standing.ledger.open <= was.standing.ledger.open
    and (now.standing.phase != :answered or was.standing.phase == :answered)
}

// A new case can let in a step that was refused, which is why new rows go first.
proof fn stays_out(row: Row, after: Desk, before: Desk, may_add: Bool, today: Date) {
  require has_moved_on(after, before, may_add) and (row.is_new() or not may_add)
  claim if is_taken(row, after, today) { is_taken(row, before, today) }

  reference = row.reference else return
  prove identical(after.book, before.book)
  notice = notice_of(row, after.book, today) else return
  never_fits_anew(notice, reference, after, before, may_add, today)
}

proof fn never_fits_anew(
  notice: Notice,
  reference: Code,
  after: Desk,
  before: Desk,
  may_add: Bool,
  today: Date,
) {
  require has_moved_on(after, before, may_add) and (notice is :new(_) or not may_add)
  claim if fits(notice, reference, after, today) { fits(notice, reference, before, today) }

  :step(step) = notice else return
  prove every id, now in after.disputes {
    before.disputes.get(id) is some(was)
      and now.facts.reference == was.facts.reference
      and (if takes_step(now, step, today) { takes_step(was, step, today) })
  }

  prove every id, _ in after.disputes {
    every at: Size {
      if may_match(after, id, at, step) { may_match(before, id, at, step) }
    }
  }
}
