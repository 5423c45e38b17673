// What a case is worth fighting for, and how much work that would take.
import ./dispute { Dispute }
import ./ledger { Amount, Usd }
import ./rulebook { KindId, Reason, Rulebook }

// The expected result of fighting, compared with conceding what's open.
pub data Stakes { recovery: Usd, fee: Usd }

pub fn Stakes.gain(self) -> Usd { @recovery - @fee }

pub fn stakes_of(dispute: Dispute, reason: Reason) -> Stakes {
  // Money that has been refunded or conceded is never counted on, and a fee is never a profit.
  claim result.gain() <= dispute.standing.ledger.open
  claim is_share(result.recovery, dispute.standing.ledger.open, dispute.odds)
  claim if dispute.standing.phase is :received | :gathering { result.fee == reason.answer_fee }
  claim if dispute.standing.phase == :escalated {
    is_share(result.fee, reason.arbitration_fee, 100 - dispute.odds)
  }

  fee = if dispute.standing.phase.stage == :escalated {
    percent_of(reason.arbitration_fee, 100 - dispute.odds)
  } else {
    reason.answer_fee
  }

  Stakes { recovery: percent_of(dispute.standing.ledger.open, dispute.odds), fee }
}

// Rounds to the nearest cent.
fn percent_of(amount: Amount, percent: Int) -> Usd {
  Usd.units((amount.units * percent + 50) / 100)
}

// Whether `share` is that percentage of `whole`, to within half a cent.
spec fn is_share(share: Usd, whole: Amount, percent: Int) -> Bool {
  -50 <= share.units * 100 - whole.units * percent <= 50
}

// `minutes` is what's left of finding the evidence in `to_gather`, and of writing the response.
pub data Work { to_gather: List<KindId>, minutes: Size }

// Returns none if no acceptable set can be completed.
pub fn work_for(dispute: Dispute, book: Rulebook) -> Work? {
  spec rule = book.reason(dispute.facts.reason)
  claim (result is none) == every set in rule.sets {
    any kind in set { dispute.evidence.piece(kind).status == :unavailable }
  }

  // Gathering what's listed completes a set, and none of it is in hand or out of reach.
  claim if result is some(work) {
    (any set in rule.sets {
      every kind in set { dispute.evidence.has(kind) or work.to_gather.has(kind) }
    }) and (every kind in work.to_gather { dispute.evidence.piece(kind).status == :missing })
  }

  // Its time is what's left of those pieces and of the response, and no possible set is quicker.
  spec written = if dispute.standing.phase == :escalated {
    dispute.reply_progress
  } else {
    dispute.answer_progress
  }

  claim if result is some(work) {
    gathering = dispute.evidence.time_to_find(work.to_gather, book)
    work.minutes == gathering + max(1, rule.writing_minutes - written.done)
      and every set in rule.sets {
        dispute.evidence.rules_out(set) or gathering <= dispute.evidence.time_to_find(set, book)
      }
  }

  reason = book.reason(dispute.facts.reason)
  set = try dispute.evidence.quickest_set(reason, book)
  writing = dispute.writing_progress().left_of(reason.writing_minutes)
  minutes = dispute.evidence.minutes_to_complete(set, book) + writing
  Work { to_gather: dispute.evidence.missing(set), minutes }
}
