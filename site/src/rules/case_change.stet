// What can be done to one case, and the rules that need no other case to judge that.
import time { Date }
import ./charging { charge }
import ./dispute { Dispute, Facts, Odds }
import ./evidence { Piece, Status }
import ./hours { Hours }
import ./refusal { Refusal }
import ./round { Round }
import ./rulebook { KindId, Rulebook }
import ./standing { Step }

pub type CaseChange =
  | record(step: Step, day: Date)
  | respond(round: Round, day: Date)  // Unlike `record`, this can't pass one off as the other.
  | take_back
  | correct(Facts)
  | set_reply_due(Date?)
  | set_status(kind: KindId, status: Status)
  | set_already_had(kind: KindId, had_it: Bool)
  | annotate(kind: KindId, note: Text)
  | enter_gathering_minutes(kind: KindId, minutes: Int)
  | enter_writing_minutes(Int)
  | excuse_todays_work
  | set_odds(Odds)
  | set_notes(Text)

// Returns the step that it asks to record, if any.
pub fn CaseChange.step(self) -> Step? {
  match self {
    :record(step, _) => step
    :respond(_, _) => :answer
    else => none
  }
}

// Whether it gives the case other facts, or another due date for its reply.
pub fn CaseChange.alters_details_of(self, dispute: Dispute) -> Bool {
  match self {
    :correct(facts) => facts != dispute.facts
    :set_reply_due(due) => due != dispute.reply_due
    else => false
  }
}

pub fn CaseChange.apply_to(self, edit dispute: Dispute, book: Rulebook, hours: Hours, today: Date) {
  proved require book.reasons.has(dispute.facts.reason)
  claim succeeds == is_allowed(self, old dispute, book, hours, today)
  claim if fails { identical(dispute, old dispute) }
  claim if succeeds { does_just(self, old dispute, dispute, book, hours, today) }
  claim if succeeds { does_no_harm(self, old dispute, dispute, book, hours, today) }

  // It brings in nothing that the rulebook lacks.
  claim book.reasons.has(dispute.facts.reason)
  claim every kind, _ in dispute.evidence.pieces {
    book.kinds.has(kind) or (old dispute).evidence.pieces.has(kind)
  }

  if not @is_listed_in(book) { fail Refusal.gone }
  reason = book.reason(dispute.facts.reason)
  is_for_minutes = self is :enter_gathering_minutes(_, _) | :enter_writing_minutes(_)
  if is_for_minutes and dispute.turn(reason, hours, today) != :analyst {
    fail Refusal.not_your_turn
  }

  match self {
    :record(step, day) => dispute.record(step, day, book, hours, today)
    :respond(round, day) => dispute.respond(round, day, book, hours, today)
    :take_back => dispute.take_back()
    :correct(facts) => dispute.correct(facts, today)
    :set_reply_due(due) => dispute.set_reply_due(due)
    :set_status(kind, status) => set_status(edit dispute, kind, status, book, hours, today)
    :set_already_had(kind, had_it) => dispute.evidence.set_already_had(kind, had_it, today)
    :annotate(kind, note) => dispute.evidence.annotate(kind, note)
    :enter_gathering_minutes(kind, minutes) =>
      dispute.evidence.enter_minutes(kind, minutes, book.kind(kind).minutes, today)
    :enter_writing_minutes(minutes) => dispute.enter_writing_minutes(minutes, reason, today)
    :excuse_todays_work => dispute.excuse_work_of(today)
    :set_odds(odds) => dispute.odds = odds
    :set_notes(notes) => dispute.notes = notes
  }
}

// Whether the rulebook has the reason or the kind of evidence that the change needs.
fn CaseChange.is_listed_in(self, book: Rulebook) -> Bool {
  match self {
    :correct(facts) => book.reasons.has(facts.reason)
    :set_status(kind, _) | :annotate(kind, _) | :enter_gathering_minutes(kind, _) =>
      book.kinds.has(kind)
    else => true
  }
}

fn set_status(
  edit dispute: Dispute,
  kind: KindId,
  status: Status,
  book: Rulebook,
  hours: Hours,
  today: Date,
) {
  if not dispute.standing.phase.is_ours { fail Refusal.wrong_stage }

  // It's the turn before the tick that counts, since completing a set ends the wait.
  if dispute.turn(book.reason(dispute.facts.reason), hours, today) == :merchant {
    return set_status_for_merchant(edit dispute, kind, status)
  }

  // Working on its evidence moves a new case along the board.
  if dispute.standing.phase == :received { dispute.record(:gather, today, book, hours, today) }
  dispute.evidence.set_status(kind, status)
}

fn set_status_for_merchant(edit dispute: Dispute, kind: KindId, status: Status) {
  claim dispute.evidence.is_with_piece(old dispute.evidence, kind, Piece {
    ..old dispute.evidence.piece(kind),
    status,
    source: :merchant,
  })

  claim every id, _ in dispute.evidence.pieces {
    id == kind or (old dispute).evidence.pieces.has(id)
  }

  claim every book: Rulebook {
    every day: Date { charge(dispute, book, day) <= charge(old dispute, book, day) }
  }

  dispute.evidence.set_status(kind, status, source: :merchant)
}

// The rest of this file says when a change is allowed, and what it does.

pub spec fn is_allowed(
  change: CaseChange,
  dispute: Dispute,
  book: Rulebook,
  hours: Hours,
  today: Date,
) -> Bool {
  reason = book.reasons.get(dispute.facts.reason) else return false
  is_analysts_turn = dispute.standing.phase is :received | :gathering | :escalated
    and not dispute.is_with_merchant(reason, hours, today)
  match change {
    :record(step, day) => dispute.may_record(step, day, reason, hours, today)
    :respond(round, day) => dispute.may_respond(round, day, reason, hours, today)
    :correct(facts) => book.reasons.has(facts.reason) and dispute.may_correct(facts, today)
    :set_reply_due(due) => dispute.may_set_reply_due(due)
    :set_status(kind, _) => book.kinds.has(kind)
      and dispute.standing.phase is :received | :gathering | :escalated
      and (dispute.standing.phase != :received or dispute.standing.since <= today)
    :set_already_had(kind, _) => dispute.evidence.piece(kind).status == :in_hand(today)
      and dispute.evidence.piece(kind).source != :merchant
    :annotate(kind, _) => book.kinds.has(kind)
    :enter_gathering_minutes(kind, minutes) => is_analysts_turn
      and dispute.evidence.piece(kind).status == :missing
      and book.kinds.get(kind) is some(found)
      and 0 <= minutes < found.minutes
    :enter_writing_minutes(minutes) => is_analysts_turn and 0 <= minutes < reason.writing_minutes
    :take_back | :excuse_todays_work | :set_odds(_) | :set_notes(_) => true
  }
}

// A case's stage and amounts follow from its facts and its history, so this settles those too.
pub spec fn does_just(
  change: CaseChange,
  before: Dispute,
  after: Dispute,
  book: Rulebook,
  hours: Hours,
  today: Date,
) -> Bool {
  reason = book.reasons.get(before.facts.reason) else return false
  match change {
    :record(step, day) => after.has_recorded(before, step, day, book)
    :respond(round, day) => after.has_responded(before, round, day, book)
    :take_back => after.has_taken_back(before)
    :correct(facts) => after.has_corrected(before, facts)
    :set_reply_due(due) => after.has_set_reply_due(before, due)
    :enter_writing_minutes(minutes) => after.has_entered_writing(before, minutes, today)
    :excuse_todays_work => after.has_excused(before, today)
    :set_status(_, _)
      | :set_already_had(_, _)
      | :annotate(_, _)
      | :enter_gathering_minutes(_, _)
      | :set_odds(_)
      | :set_notes(_) =>
        edits_just(change, before, after, before.is_with_merchant(reason, hours, today), today)
  }
}

spec fn edits_just(
  change: CaseChange,
  before: Dispute,
  after: Dispute,
  is_with_merchant: Bool,
  today: Date,
) -> Bool {
  starts_gathering = change is :set_status(_, _) and before.standing.phase == :received
  history_is_right = if starts_gathering {
    after.history.last() is some(entry)
      and after.history == before.history + [entry]
      and entry.step == :gather
      and entry.day == today
  } else {
    after.history == before.history
  }

  evidence_is_right = match change {
    :set_status(kind, status) => after.evidence.is_with_piece(before.evidence, kind, Piece {
      ..before.evidence.piece(kind),
      status,
      source: if is_with_merchant { :merchant } else { :gathered },
    })
    :set_already_had(kind, had_it) => after.evidence.is_with_piece(before.evidence, kind, Piece {
      ..before.evidence.piece(kind),
      source: if had_it { :already_had } else { :gathered },
    })
    :annotate(kind, note) => after.evidence.is_with_piece(before.evidence, kind, Piece {
      ..before.evidence.piece(kind),
      note,
    })
    :enter_gathering_minutes(kind, minutes) =>
      after.evidence.has_entered(before.evidence, kind, minutes, today)
    else => identical(after.evidence, before.evidence)
  }

  history_is_right
    and evidence_is_right
    and after.facts == before.facts
    and after.answer_progress == before.answer_progress
    and after.reply_progress == before.reply_progress
    and after.reply_due == before.reply_due
    and after.odds == (if change is :set_odds(odds) { odds } else { before.odds })
    and after.notes == (if change is :set_notes(notes) { notes } else { before.notes })
}

// This holds of any kind of change, including one that's added later.
pub spec fn does_no_harm(
  change: CaseChange,
  before: Dispute,
  after: Dispute,
  book: Rulebook,
  hours: Hours,
  today: Date,
) -> Bool {
  reason = book.reasons.get(before.facts.reason) else return false

  // Evidence that's ticked while its case is with the merchant never uses the analyst's hours.
  must_be_free = change is :set_status(_, _) and before.is_with_merchant(reason, hours, today)
  (change == :take_back or keeps_the_record(before, after, book))
    and (not must_be_free
      or every day: Date { charge(after, book, day) <= charge(before, book, day) })
}

// Nothing that has been recorded is altered, and no answer is added without a complete set.
spec fn keeps_the_record(before: Dispute, after: Dispute, book: Rulebook) -> Bool {
  reason = book.reasons.get(after.facts.reason) else return false
  before.history.is_prefix_of(after.history)
    and every at in before.history.size..after.history.size {
      after.history[at].step != :answer or after.has_complete_set(reason)
    }
}
