// What a notice does to the deadline of a response that was entered by hand, and isn't yet sent.
import time { Date }
import ./dispute { may_be_due }
import ./round { Term }

// `given` is the notice's own deadline, which may be too early to be the due date.
pub data Redating { was: Date, now: Date, given: Date }

// Returns none unless the notice has an earlier deadline, or a due date where there was none.
pub fn redate(entered: Term, noticed: Term) -> Redating? {
  claim if result is some(redating) {
    entered.deadline() == redating.was and noticed.deadline() == redating.given
  }

  claim (if result is some(redating) { some(redating.now) } else { entered.deadline() })
    == heeded(entered, noticed)

  if noticed.due is none and entered.due is not none { return none }
  (was, given) = (try entered.deadline(), try noticed.deadline())
  fills_in = entered.due is none and noticed.due is not none and may_be_due(given, entered.since)
  if given >= was and not fills_in { return none }
  Redating { was, now: max(given, entered.since), given }
}

// The deadline that a response has once its notice is matched, in README.md's words.
pub spec fn heeded(entered: Term, noticed: Term) -> Date? {
  opaque
  deadline = try entered.deadline()
  given = if noticed.due is none and entered.due is none {
    noticed.since.plus_days(noticed.days)
  } else {
    noticed.due
  }

  match given {
    some(day) if day < deadline => if day < entered.since { entered.since } else { day }
    some(day) if entered.due is none and day == noticed.due and may_be_due(day, entered.since) =>
      day
    else => deadline
  }
}
