// Everything that's saved: the rulebook, the cases and the analyst's hours.
import json { Json }
import time { Date }
import ./dispute { Dispute, DisputeId, Facts, Odds, Turn }
import ./evidence { Status }
import ./hours { Hours }
import ./ledger { Amount }
import ./refusal { Refusal }
import ./rulebook { Kind, KindId, Reason, ReasonId, Rulebook }
import ./standing { Step }

pub type CaseChange =
  | record(step: Step, day: Date)
  | take_back
  | correct(Facts)
  | mark(kind: KindId, status: Status)
  | annotate(kind: KindId, note: Text)
  | set_odds(Odds)
  | set_notes(Text)

pub type Desk {
  pub readonly book: Rulebook,
  pub readonly disputes: Map<DisputeId, Dispute> = Map(),
  pub hours: Hours = Hours {},
  // These cases came with the page, to show what it does.
  pub readonly samples: List<DisputeId> = [],
  last_id: DisputeId = 1000,
}
  claim every id, dispute in @disputes {
    id <= @last_id and @book.reasons.has(dispute.facts.reason)
  }
  // A new case is never taken for a sample, and a new kind of evidence is in no case's hands.
  claim every id in @samples { id <= @last_id }
  claim every _, dispute in @disputes {
    every kind, _ in dispute.evidence.pieces { kind <= @book.last_id }
  }
  claim every method {
    @book.reuses_no_id_of(old @book) and @last_id >= old @last_id
  }
  claim every method {
    every id, _ in @disputes { (old @disputes).has(id) or id > old @last_id }
  }

pub Desk is Json { is_saved = true }

pub fn Desk.new(take book: Rulebook) -> Desk { Desk { book } }

pub fn Desk.reason_for(self, dispute: Dispute) -> read Reason { @book.reason(dispute.facts.reason) }

pub fn Desk.turn_of(self, dispute: Dispute, today: Date) -> Turn {
  dispute.turn(@reason_for(dispute), @hours, today)
}

// `refunded` is what the merchant had given back before the dispute came.
pub fn Desk.add(
  edit self,
  facts: Facts,
  odds: Odds,
  refunded: Amount,
  today: Date,
) -> ignorable DisputeId {
  claim every id, dispute in old @disputes { @disputes.get(id) == dispute }

  if not @book.reasons.has(facts.reason) { fail Refusal.gone }
  var dispute = Dispute(facts, odds, today)
  if refunded > 0 {
    dispute.record(:refund(refunded), today, @book, @hours, today)
  }

  @last_id += 1
  @disputes[@last_id] = dispute
  @last_id
}

pub fn Desk.change(edit self, id: DisputeId, change: CaseChange, today: Date) {
  edit dispute = @disputes.get(id) else fail Refusal.gone
  match change {
    :record(step, day) => dispute.record(step, day, @book, @hours, today)
    :take_back => dispute.take_back()
    :correct(facts) if not @book.reasons.has(facts.reason) => fail Refusal.gone
    :correct(facts) => dispute.correct(facts, today)
    :mark(kind, _) | :annotate(kind, _) if not @book.kinds.has(kind) => fail Refusal.gone
    :mark(_, _) if not dispute.standing.phase.is_ours => fail Refusal.wrong_stage
    :mark(kind, status) => {
      // Working on its evidence moves a new case along the board.
      if dispute.standing.phase == :received {
        dispute.record(:gather, today, @book, @hours, today)
      }

      dispute.evidence.mark(kind, status)
    }
    :annotate(kind, note) => dispute.evidence.annotate(kind, note)
    :set_odds(odds) => dispute.odds = odds
    :set_notes(notes) => dispute.notes = notes
  }
}

pub fn Desk.mark_all_as_samples(edit self) { @samples = @disputes.keys() }

pub fn Desk.remove(edit self, ids: [DisputeId]) {
  @disputes.retain((id, _) => not ids.has(id))
  @samples.retain(id => not ids.has(id))
}

pub fn Desk.save_kind(edit self, id: KindId?, kind: Kind) { @book.save_kind(id, kind) }

pub fn Desk.remove_kind(edit self, id: KindId) { @book.remove_kind(id) }

pub fn Desk.save_reason(edit self, id: ReasonId?, reason: Reason) { @book.save_reason(id, reason) }

pub fn Desk.remove_reason(edit self, id: ReasonId) {
  if @disputes.any((_, dispute) => dispute.facts.reason == id) { fail Refusal.reason_in_use }
  @book.remove_reason(id)
}
