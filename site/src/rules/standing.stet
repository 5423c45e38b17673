// How far a dispute has got, and the steps that can take it further.
import json { Json }
import time { Date }
import ./ledger { Amount, Ledger, Part }
import ./refusal { Refusal }

// The columns of the board.
pub table Stage | label: Str {
  received      | "Received"
  gathering     | "Gathering evidence"
  answered      | "Answered"
  escalated     | "Escalated"
  decided       | "Decided"
}

// An escalated case has two phases. First the analyst has to reply, and then the network rules.
pub table Phase  | stage: Stage | is_ours: Bool {
  received       | :received    | true
  gathering      | :gathering   | true
  answered       | :answered    | false
  escalated      | :escalated   | true
  in_arbitration | :escalated   | false
  decided        | :decided     | false
}

pub type Step =
  | gather
  | ask_merchant(chase_on: Date)
  | answer  // This is also the reply to an escalation.
  | escalate
  | refund(Amount)
  | concede(Amount)
  | decide(won: Amount)

// Gives none if the step can't be taken in that phase.
pub table phase_after(phase: Phase, step: Step) -> Phase? {
  :decided                | _                           => none
  :received or :gathering | :gather or :ask_merchant(_) => :gathering
  :received or :gathering | :answer                     => :answered
  :answered               | :escalate                   => :escalated
  :escalated              | :answer                     => :in_arbitration
  _                       | :refund(_) or :concede(_)   => phase
  _                       | :decide(_)                  => :decided
  _                       | _                           => none
}

pub type Standing {
  pub readonly phase: Phase = :received,
  // The day that the case last changed hands, from which its deadline is counted.
  pub readonly since: Date,
  pub readonly chase_on: Date? = none,
  pub readonly ledger: Ledger,
}
  // No money is left open in a closed case, and no case stays open with nothing at stake.
  claim (@phase == :decided) == (@ledger.open == 0)

pub Standing is Json

pub fn Standing.new(amount: Amount, received: Date) -> Standing {
  if amount == 0 { fail Refusal.no_amount }
  Standing { since: received, ledger: Ledger(amount) }
}

pub fn Standing.after(self, step: Step, day: Date) -> Standing {
  claim succeeds == (phase_after(@phase, step) is not none and day >= @since and step.fits(@ledger))
  claim if succeeds { moves_money(step, @ledger, result.ledger) }

  // Nothing but an answer, an escalation or the case's end restarts its clock.
  claim if succeeds {
    result.since
      == if step is :answer | :escalate or result.phase == :decided { day } else { @since }
  }

  // A wait for the merchant outlasts a refund or a concession, and any other step ends it.
  claim if succeeds and step is :ask_merchant(date) {
    result.chase_on == date and result.phase == :gathering
  }

  claim if succeeds and step is :refund(_) | :concede(_) { result.chase_on == @chase_on }
  claim if succeeds and step is :gather | :answer | :escalate | :decide(_) {
    result.chase_on is none
  }

  next = phase_after(@phase, step) else fail Refusal.wrong_stage
  if day < @since { fail Refusal.too_early }
  ledger = ledger_after(@ledger, step)
  phase: Phase = if ledger.open == 0 { :decided } else { next }
  changes_hands = phase == :decided or phase.is_ours != @phase.is_ours
  chase_on: Date? = match step {
    :ask_merchant(date) => date
    :refund(_) | :concede(_) => @chase_on
    :gather | :answer | :escalate | :decide(_) => none
  }

  Standing { phase, since: if changes_hands { day } else { @since }, chase_on, ledger }
}

fn ledger_after(take ledger: Ledger, step: Step) -> Ledger {
  match step {
    :refund(amount) | :concede(amount) if amount == 0 => fail Refusal.no_amount
    :refund(amount) | :concede(amount) | :decide(amount) if amount > ledger.open =>
      fail Refusal.more_than_open
    :refund(amount) => ledger.refund(amount)
    :concede(amount) => ledger.concede(amount)
    :decide(won) => ledger.decide(won)
    :gather | :ask_merchant(_) | :answer | :escalate => {}
  }

  ledger
}

// A step moves the amount that it names to the part that it names, and moves nothing else.
spec fn moves_money(step: Step, before: Ledger, after: Ledger) -> Bool {
  after.disputed == before.disputed
    and after.refunded == before.refunded + (if step is :refund(amount) { amount } else { 0 })
    and after.conceded == before.conceded + (if step is :concede(amount) { amount } else { 0 })
    and after.won == before.won + (if step is :decide(won) { won } else { 0 })
    and (if step is :decide(_) { after.open == 0 } else { after.lost == before.lost })
}

pub spec fn Step.fits(self, ledger: Ledger) -> Bool {
  match self {
    :refund(amount) | :concede(amount) => 0 < amount <= ledger.open
    :decide(won) => won <= ledger.open
    :gather | :ask_merchant(_) | :answer | :escalate => true
  }
}

pub spec fn Step.cents_to(self, part: Part) -> Int {
  match (self, part) {
    (:refund(amount), :refunded) | (:concede(amount), :conceded) | (:decide(amount), :won) =>
      amount.units
    else => 0
  }
}
