// Everything that's saved: the rulebook, the cases and the analyst's hours.
import json { Json }
import time { Date }
import ./case_change { CaseChange, does_just, does_no_harm, is_allowed }
import ./charging { charge, minutes_spent_on }
import ./code { Code }
import ./dispute { Dispute, DisputeId, Facts, Odds, Turn, may_be_due }
import ./hours { Hours }
import ./ledger { Amount }
import ./refusal { Refusal }
import ./rulebook { Kind, KindId, Reason, ReasonId, Rulebook }

// A notice that has been counted, as a case's arrival or as the step at that place in its history.
pub data Counted { number: Code, case: DisputeId, step: Size? }

pub type Desk {
  pub readonly book: Rulebook,
  pub readonly disputes: Map<DisputeId, Dispute> = Map(),
  pub hours: Hours = Hours {},
  // These cases came with the page, to show what it does.
  pub readonly samples: List<DisputeId> = [],
  // These are kept by their numbers' keys, so that one number can't be in two places.
  pub readonly notices: Map<Text, Counted> = Map(),
  // The case that the analyst has put first. It keeps the mark while it's closed, since that step
  // can be taken back.
  pub readonly first: DisputeId? = none,
  last_id: DisputeId = 1000,
}
  claim every id, dispute in @disputes {
    id <= @last_id and @book.reasons.has(dispute.facts.reason)
  }
  // No two cases share a reference.
  claim have_distinct_references(@disputes)
  // A notice is remembered for just as long as its case and its step remain.
  claim every key, notice in @notices { key == notice.number.key and notice.stands_in(@disputes) }
  claim every method except [restore] {
    every key, notice in old @notices {
      @notices.get(key) == if notice.stands_in(@disputes) { some(notice) } else { none }
    }
  }
  claim every method except [restore, remember] {
    every key, _ in @notices { (old @notices).has(key) }
  }
  // A new case is never taken for a sample, and a new kind of evidence is in no case's hands.
  claim every id in @samples { id <= @last_id }
  claim every _, dispute in @disputes {
    every kind, _ in dispute.evidence.pieces { kind <= @book.last_id }
  }
  // The desk never forgets an id that it has given, even when it goes back to an earlier state.
  claim every method {
    @book.last_id >= old @book.last_id and @last_id >= old @last_id
  }
  claim every method except [restore] { @book.reuses_no_id_of(old @book) }
  claim every method except [restore] {
    every id, _ in @disputes { (old @disputes).has(id) or id > old @last_id }
  }
  // Whatever changes a case's details makes it the analyst's own, for good.
  claim every method except [restore, label_all_as_samples] {
    every id in @samples {
      (old @samples).has(id)
        and @disputes.get(id)?.facts == (old @disputes).get(id)?.facts
        and (@disputes.get(id)?.reply_due is none
          or @disputes.get(id)?.reply_due == (old @disputes).get(id)?.reply_due)
    }
  }
  // The mark lasts until it's cleared or moved, or its case is deleted.
  claim if @first is some(id) { @disputes.has(id) }
  claim every method except [restore, put_first, clear_first] {
    @first == if old @first is some(id) and @disputes.has(id) { some(id) } else { none }
  }
  // Only `change` alters a case.
  claim every method except [change, restore] {
    every id, dispute in old @disputes { not @disputes.has(id) or @disputes.get(id) == dispute }
  }

pub Desk is Json { is_saved = true }

pub fn Counted.stands_in(self, disputes: Map<DisputeId, Dispute>) -> Bool {
  dispute = disputes.get(@case) else return false
  if @step is some(at) { at < dispute.history.size } else { true }
}

// Reading a desk checks this, so it doesn't compare every pair.
fn have_distinct_references(disputes: Map<DisputeId, Dispute>) -> Bool {
  claim result == every id, dispute in disputes { is_free(dispute.facts.reference, id, disputes) }

  var owners = Map<Text, DisputeId>()
  for id, dispute in disputes {
    invariant every key, owner in owners { disputes.get(owner)?.facts.reference?.key == key }
    invariant every other, done in disputes {
      if not _rest.has(other) and done.facts.reference is some(code) { owners.has(code.key) }
    }

    if dispute.facts.reference is some(code) { owners[code.key] = id }
  }

  disputes.all((id, dispute) => if dispute.facts.reference is some(code) {
    owners.get(code.key) == id
  } else {
    true
  })
}

pub fn Desk.new(take book: Rulebook) -> Desk { Desk { book } }

pub fn Desk.reason_for(self, dispute: Dispute) -> read Reason { @book.reason(dispute.facts.reason) }

pub fn Desk.turn_of(self, dispute: Dispute, today: Date) -> Turn {
  dispute.turn(@reason_for(dispute), @hours, today)
}

pub fn Desk.minutes_spent(self, today: Date) -> Size {
  claim result == @disputes.values().sum(dispute => charge(dispute, @book, today))

  var spent = 0
  for _, dispute in @disputes { spent += minutes_spent_on(dispute, @book, today) }
  spent
}

pub fn Desk.find_reference(self, reference: Code) -> DisputeId? {
  claim (result is none) == is_free(reference, none, @disputes)
  claim if result is some(id) {
    @disputes.get(id)?.facts.reference?.key == reference.key and is_free(reference, id, @disputes)
  }

  for id, dispute in @disputes {
    if dispute.facts.has_reference(reference) { return id }
  }

  none
}

fn Desk.check_reference(self, reference: Code?, owner: DisputeId?) {
  claim succeeds == is_free(reference, owner, @disputes)

  if reference is some(wanted) and @find_reference(wanted) is some(id) and id != owner {
    fail Refusal.reference_in_use
  }
}

// Returns none if that case or step was entered by hand, and no notice has matched it.
pub fn Desk.notice_for(self, case: DisputeId, step: Size?) -> Code? {
  claim (result is none)
    == every _, notice in @notices { notice.case != case or notice.step != step }

  for _, notice in @notices {
    if notice.case == case and notice.step == step { return notice.number }
  }

  none
}

pub fn Desk.remember(edit self, notice: Counted) {
  proved require not @notices.has(notice.number.key) and notice.stands_in(@disputes)
  claim @has_remembered(old self, notice)

  @notices[notice.number.key] = notice
}

// `refunded` is what the merchant had given back before the dispute came.
pub fn Desk.add(
  edit self,
  facts: Facts,
  odds: Odds,
  refunded: Amount,
  today: Date,
) -> ignorable DisputeId {
  claim every id, dispute in old @disputes { @disputes.get(id) == dispute }
  claim if succeeds {
    every id, _ in @disputes { id == result or (old @disputes).has(id) }
  }

  claim succeeds
    == (@book.reasons.has(facts.reason)
      and facts.received <= today
      and facts.amount > 0
      and may_be_due(facts.answer_due, facts.received)
      and is_free(facts.reference, none, old @disputes)
      and refunded <= facts.amount)
  claim if fails { identical(self, old self) }
  claim if succeeds {
    not (old @disputes).has(result)
      and not @samples.has(result)
      and @disputes.get(result) is some(added)
      and added.facts == facts
      and added.odds == odds
      and added.evidence.pieces.size == 0
      and (refunded > 0 or identical(added, Dispute(facts, odds, today)))
      and added.standing.ledger.refunded == refunded
      and added.standing.ledger.open == facts.amount - refunded
  }

  if not @book.reasons.has(facts.reason) { fail Refusal.gone }
  @check_reference(facts.reference, none)
  var dispute = Dispute(facts, odds, today)
  if refunded > 0 {
    dispute.record(:refund(refunded), today, @book, @hours, today)
  }

  @last_id += 1
  @disputes[@last_id] = dispute
  @last_id
}

// The rules about one case are in case_change.stet. Those here are about the rest of the desk.
pub fn Desk.change(edit self, id: DisputeId, change: CaseChange, today: Date) {
  claim succeeds == (old self).allows(id, change, today)
  claim if fails { identical(self, old self) }
  claim if succeeds {
    (old @disputes).get(id) is some(before)
      and @disputes.get(id) is some(after)
      and does_just(change, before, after, @book, @hours, today)
      and does_no_harm(change, before, after, @book, @hours, today)
  }

  claim every other: DisputeId {
    other == id or identical(@disputes.get(other), (old @disputes).get(other))
  }

  claim identical(@book, old @book) and @hours == old @hours

  // A sample stays one for as long as its details stay the same.
  claim every sample in old @samples {
    @samples.has(sample)
      or @disputes.get(sample)?.facts != (old @disputes).get(sample)?.facts
      or (change is :set_reply_due(_)
        and @disputes.get(sample)?.reply_due != (old @disputes).get(sample)?.reply_due)
  }

  if change is :correct(facts) { @check_reference(facts.reference, id) }
  edit dispute = @disputes.get(id) else fail Refusal.gone
  makes_it_real = change.alters_details_of(dispute)
  change.apply_to(edit dispute, @book, @hours, today)
  if makes_it_real { @samples.retain(sample => sample != id) }
  if change == :take_back {
    @notices.retain((_, notice) => notice.case != id or notice.step != dispute.history.size)
  }
}

pub fn Desk.put_first(edit self, id: DisputeId) {
  claim succeeds == (@disputes.get(id) is some(dispute) and dispute.standing.phase != :decided)
  claim identical(self, if succeeds { Desk { ..old self, first: id } } else { old self })

  dispute = @disputes.get(id) else fail Refusal.gone
  if not dispute.is_open() { fail Refusal.wrong_stage }
  @first = id
}

pub fn Desk.clear_first(edit self) {
  claim identical(self, Desk { ..old self, first: none })

  @first = none
}

// Takes on all that another desk holds, for Undo or from a backup.
pub fn Desk.restore(edit self, other: Desk) {
  claim identical(@disputes, other.disputes) and @samples == other.samples and @hours == other.hours
  claim identical(@notices, other.notices) and @first == other.first
  claim identical(@book.kinds, other.book.kinds) and identical(@book.reasons, other.book.reasons)
  claim @book.last_id >= other.book.last_id and @last_id >= other.last_id

  (last_book_id, last_id) = (@book.last_id, @last_id)
  self = copy other
  @book.skip_ids_up_to(last_book_id)
  @last_id = max(@last_id, last_id)
}

pub fn Desk.label_all_as_samples(edit self) { @samples = @disputes.keys() }

pub fn Desk.remove(edit self, ids: [DisputeId]) {
  claim every id: DisputeId {
    if ids.has(id) { not @disputes.has(id) } else { @disputes.get(id) == (old @disputes).get(id) }
  }

  @disputes.retain((id, _) => not ids.has(id))
  @samples.retain(id => not ids.has(id))
  @notices.retain((_, notice) => not ids.has(notice.case))
  if @first is some(id) and ids.has(id) { @first = none }
}

pub fn Desk.remove_samples(edit self, keeping: [DisputeId]) {
  claim @samples.is_empty()
  claim every id: DisputeId {
    if old @samples.has(id) and not keeping.has(id) {
      not @disputes.has(id)
    } else {
      @disputes.get(id) == (old @disputes).get(id)
    }
  }

  @remove(@samples.filter(id => not keeping.has(id)))
  @samples.clear()
}

pub fn Desk.save_kind(edit self, id: KindId?, kind: Kind) { @book.save_kind(id, kind) }

pub fn Desk.remove_kind(edit self, id: KindId) { @book.remove_kind(id) }

pub fn Desk.save_reason(edit self, id: ReasonId?, reason: Reason) { @book.save_reason(id, reason) }

pub fn Desk.remove_reason(edit self, id: ReasonId) {
  if @disputes.any((_, dispute) => dispute.facts.reason == id) { fail Refusal.reason_in_use }
  @book.remove_reason(id)
}

// The rest of this file has the words that the claims above use.

pub spec fn Desk.allows(self, id: DisputeId, change: CaseChange, today: Date) -> Bool {
  dispute = @disputes.get(id) else return false
  is_allowed(change, dispute, @book, @hours, today)
    and (if change is :correct(facts) { is_free(facts.reference, id, @disputes) } else { true })
}

// No case has this reference, except perhaps its owner.
spec fn is_free(reference: Code?, owner: DisputeId?, disputes: Map<DisputeId, Dispute>) -> Bool {
  wanted = reference else return true
  every id, dispute in disputes { id == owner or dispute.facts.reference?.key != wanted.key }
}

pub spec fn Desk.has_remembered(self, before: Desk, notice: Counted) -> Bool {
  identical(self, Desk { ..before, notices: @notices })
    and @notices.get(notice.number.key) == notice
    and every key: Text {
      key == notice.number.key or @notices.get(key) == before.notices.get(key)
    }
}
