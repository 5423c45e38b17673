// The cases as the screens list them, and their totals.
import time { Date }
import ./desk { Desk }
import ./dispute { Dispute, DisputeId, Turn }
import ./ledger { Part, Totals }
import ./rulebook { Reason }
import ./standing { Stage }

// A dispute, with what the rulebook and today's date make of it.
pub data Case {
  key id: DisputeId,
  dispute: Dispute,
  reason: Reason,
  turn: Turn,
  deadline: Date?,
  is_first: Bool,  // A closed case doesn't show its mark.
}

// The nearest deadline comes first. Closed cases come last, from the latest back.
pub fn list_cases(desk: Desk, today: Date) -> List<Case> {
  cases = desk.disputes.map((id, dispute) => {
    reason = desk.reason_for(dispute)
    Case {
      id,
      dispute,
      reason,
      turn: desk.turn_of(dispute, today),
      deadline: dispute.deadline(reason),
      is_first: id == desk.first and dispute.is_open(),
    }
  })

  cases.sorted_by(case => match case.deadline {
    some(deadline) => (0, Int(deadline.day_number()))
    none => (1, -case.dispute.standing.since.day_number())
  })
}

pub fn Case.stage(self) -> Stage { @dispute.standing.phase.stage }

pub fn Case.is_waiting(self) -> Bool { @turn is :merchant | :issuer | :network }

pub fn Case.totals(self) -> Totals { Totals().plus(@dispute.standing.ledger) }

pub fn totals_of(cases: [Case]) -> Totals {
  claim result.disputed.units == cases.sum(case => case.dispute.facts.amount.units)
  claim every part: Part {
    result.amount(part).units == cases.sum(case => case.dispute.standing.ledger.amount(part).units)
  }

  // The fields are spelled out too, so that a slip in `Ledger.amount` can't hide here.
  claim result.amount(:refunded).units
    == cases.sum(case => case.dispute.standing.ledger.refunded.units)
  claim result.amount(:conceded).units
    == cases.sum(case => case.dispute.standing.ledger.conceded.units)
  claim result.amount(:won).units == cases.sum(case => case.dispute.standing.ledger.won.units)
  claim result.amount(:lost).units == cases.sum(case => case.dispute.standing.ledger.lost.units)
  claim result.amount(:open).units == cases.sum(case => case.dispute.standing.ledger.open.units)

  var totals = Totals()
  for case in cases { totals = totals.plus(case.dispute.standing.ledger) }
  totals
}
