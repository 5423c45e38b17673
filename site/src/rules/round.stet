// A case takes up to two responses: the answer, and then the reply to an escalation. A history has
// one step for both, so whatever has to tell them apart does it by a Round.
import time { Date }
import ./rulebook { Days, Reason }
import ./standing { Phase }

// These are in the order that they're sent.
pub table Round | label: Str {
  answer        | "Answer"
  reply         | "Reply"
}

pub table awaited_in(phase: Phase) -> Round? {
  :received or :gathering                  => :answer
  :escalated                               => :reply
  :answered or :in_arbitration or :decided => none
}

// The time for a response. `since` is the day that the case came, or was escalated.
pub data Term { since: Date, due: Date?, days: Days }

pub fn Round.term(self, reason: Reason, since: Date, due: Date?) -> Term {
  days = match self {
    :answer => reason.days_to_answer
    :reply => reason.days_to_reply
  }

  Term { since, due, days }
}

// A due date replaces the reason's days.
pub fn Term.deadline(self) -> Date? {
  if @due is none { @since.plus_days(@days) } else { @due }
}
