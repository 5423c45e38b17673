// How much of a day the work that's been done on a case has used.
import time { Date }
import ./dispute { Dispute, Entry }
import ./evidence { Piece }
import ./progress { Progress }
import ./round { Round }
import ./rulebook { KindId, Reason, Rulebook }

// Work that's been done is counted at its estimate, or the plan would refill the day for ever.
pub fn minutes_spent_on(dispute: Dispute, book: Rulebook, today: Date) -> Size {
  claim result == charge(dispute, book, today)

  // A case that the other side has had all day takes none of it, whenever it was entered.
  claim if dispute.standing.phase is :answered | :in_arbitration
      and dispute.standing.since < today {
    result == 0
  }

  is_with_other_side = dispute.is_open() and not dispute.standing.phase.is_ours
  if is_with_other_side and dispute.standing.since < today { return 0 }
  minutes_spent_gathering(dispute, book, today)
    + minutes_spent_writing(dispute, book.reason(dispute.facts.reason), today)
}

fn minutes_spent_gathering(dispute: Dispute, book: Rulebook, today: Date) -> Size {
  claim result == dispute.evidence.pieces.entry_list()
    .sum(it => charge_for_piece(it.key, it.value, dispute.history, book, today))

  var spent = 0
  for id, piece in dispute.evidence.pieces {
    spent += piece.progress.rise_on(today)
    if piece.status != :in_hand(today) or piece.source != :gathered { continue }
    if was_sent_before(dispute.history, id, today) { continue }
    if book.kinds.get(id) is some(kind) { spent += piece.progress.left_of(kind.minutes) }
  }

  spent
}

fn minutes_spent_writing(dispute: Dispute, reason: Reason, today: Date) -> Size {
  var spent = 0
  for round in Round.all {
    progress = dispute.progress_on(round)
    spent += progress.rise_on(today)
    if dispute.sent_on(round) == today { spent += progress.left_of(reason.writing_minutes) }
  }

  spent
}

// How much of a day one case has used. Claims call this, since the code's sums could overflow.
pub spec fn charge(dispute: Dispute, book: Rulebook, day: Date) -> Int {
  reason = book.reasons.get(dispute.facts.reason) else return 0
  if dispute.standing.phase is :answered | :in_arbitration and dispute.standing.since < day {
    return 0
  }

  responses = dispute.history.filter(entry => entry.step == :answer)
  dispute.evidence.pieces.entry_list()
      .sum(it => charge_for_piece(it.key, it.value, dispute.history, book, day))
    + charge_for_work(
      dispute.answer_progress,
      reason.writing_minutes,
      responses.get(0)?.day == day,
      day,
    )
    + charge_for_work(
      dispute.reply_progress,
      reason.writing_minutes,
      responses.get(1)?.day == day,
      day,
    )
}

spec fn charge_for_piece(
  id: KindId,
  piece: Piece,
  history: [Entry],
  book: Rulebook,
  day: Date,
) -> Int {
  kind = book.kinds.get(id) else return piece.progress.rise_on(day)
  is_days_work = piece.status == :in_hand(day)
    and piece.source == :gathered
    and not was_sent_before(history, id, day)
  charge_for_work(piece.progress, kind.minutes, is_days_work, day)
}

// Finishing charges only what was left, so that no minute counts twice.
spec fn charge_for_work(
  progress: Progress,
  estimate: Int,
  is_finished_that_day: Bool,
  day: Date,
) -> Int {
  progress.rise_on(day) + (if is_finished_that_day { max(1, estimate - progress.done) } else { 0 })
}

// An answer can be recorded late, so a piece that was ticked today may have gone out long ago.
fn was_sent_before(history: [Entry], kind: KindId, day: Date) -> Bool {
  history.any(
    entry => entry.day < day
      and entry.sent is some(sent)
      and sent.exhibits.any(exhibit => exhibit.kind == kind)
  )
}

// This is all that a charge depends on, apart from the evidence and the stage.
pub spec fn has_same_facts_and_writing(now: Dispute, was: Dispute) -> Bool {
  now.facts == was.facts
    and now.answer_progress == was.answer_progress
    and now.reply_progress == was.reply_progress
    and now.history.filter(entry => entry.step == :answer)
      == was.history.filter(entry => entry.step == :answer)
}

// Whatever stage a case has moved to, excusing its work leaves it charged no more than it was.
pub proof fn excusing_is_enough(
  before: Dispute,
  moved: Dispute,
  excused: Dispute,
  book: Rulebook,
  today: Date,
) {
  require has_same_facts_and_writing(moved, before) and excused.has_excused(moved, today)
  claim charge(excused, book, today) <= charge(before, book, today)

  prove excused.evidence.pieces.entry_list()
      .sum(it => charge_for_piece(it.key, it.value, excused.history, book, today))
    == 0
  prove before.evidence.pieces.entry_list()
      .sum(it => charge_for_piece(it.key, it.value, before.history, book, today))
    >= 0
  prove every entry in before.history.filter(entry => entry.step == :answer) {
    entry.day <= before.standing.since
  }
}
