// Takes a file's notices into the desk, through the same rules as a change that's made by hand.
import time { Date }
import ./admitting { takes_step, has_moved_on, is_taken, is_unmatched, may_match }
import ./case_change { CaseChange }
import ./charging { charge, has_same_facts_and_writing, minutes_spent_on }
import ./code { Code }
import ./desk { Counted, Desk }
import ./dispute { Dispute, DisputeId, Facts, may_be_due }
import ./ledger { Amount }
import ./notice_file { Notice, NoticeType, Problem, Row, StepNotice }
import ./redating { Redating, heeded, redate }
import ./refusal { Refusal }
import ./round { Round, Term }
import ./rulebook { KindId, Rulebook }

const odds_of_a_new_case = 50

// What a row does to the desk.
pub type Effect =
  | refused(Problem)
  | already_imported
  | matched(entered_for: Date, redating: Redating?)
  | added(Facts)
  | recorded(StepNotice)

// `reference` and `merchant` name the case. Its number is left out, since that of a new one
// depends on what else is added meanwhile.
pub data Outcome {
  line: Int,
  number: Text,
  notice_type: Text,
  reference: Text,
  merchant: Text,
  effect: Effect,
}

pub fn preview(desk: Desk, rows: [Row], today: Date) -> List<Outcome> {
  try_out(desk, rows, today).outcomes
}

pub fn confirm(edit desk: Desk, rows: [Row], shown: [Outcome], today: Date) fails Refusal {
  claim succeeds == (preview(old desk, rows, today) == shown)
  claim if fails { identical(desk, old desk) }

  // Row by row, the desk changes just as each outcome said.
  claim if succeeds { leads_to(desk, old desk, in_order(rows), shown) }
  claim takes_no_time(desk, old desk, today)

  // The same file then changes nothing, even with the rows that were refused.
  claim if succeeds and try_out(desk, rows, today) returns again { identical(again.desk, desk) }

  trial = try_out(desk, rows, today)
  if trial.outcomes != shown { fail Refusal.results_changed }
  desk = trial.desk
}

// The desk as an import would leave it, with the rows' outcomes in the order that they're taken.
data Trial { desk: Desk, outcomes: List<Outcome> }

fn try_out(before: Desk, rows: [Row], today: Date) -> Trial {
  claim leads_to(result.desk, before, in_order(rows), result.outcomes)
  claim takes_no_time(result.desk, before, today)
  claim every row in rows { not is_taken(row, result.desk, today) }
  claim if every row in rows { not is_taken(row, before, today) } { identical(result.desk, before) }

  ordered = in_order(rows)
  var desk = copy before, outcomes = List<Outcome>()
  for at, row in ordered {
    invariant leads_to(desk, before, ordered[..at], outcomes)
    invariant takes_no_time(desk, before, today)
    invariant every done in ordered[..at] { not is_taken(done, desk, today) }
    invariant identical(desk, before) or any other in rows { is_taken(other, before, today) }

    spec last = desk
    effect = take_row(edit desk, row, today) catch problem { Effect.refused(problem) }
    outcomes.push(outcome_of(row, effect, desk))

    // Without this step, the search is long.
    prove rows.has(row) and (identical(desk, last) or is_taken(row, last, today))
    prove every done in ordered[..=at] { not is_taken(done, desk, today) } by {
      admitting.stays_out(done, desk, last, row.is_new(), today)
    }
  }

  Trial { desk, outcomes }
}

fn in_order(rows: [Row]) -> List<Row> {
  claim every row: Row { result.has(row) == rows.has(row) }
  claim every at, row in result {
    if row.is_new() {
      every sooner in result[..at] { sooner.is_new() }
    }
  }

  rows.filter(row => row.is_new()) + rows.filter(row => not row.is_new()).sorted_by(place_of)
}

// A row that can't be placed goes last.
fn place_of(row: Row) -> (Int, Int) {
  (Int(row.read_date().day_number()), Int(row.read_type())) catch _ { (Int.max_value(), 0) }
}

fn take_row(edit desk: Desk, row: Row, today: Date) -> Effect fails Problem {
  claim (succeeds and result == :already_imported) == is_known(row, old desk)
  claim if succeeds {
    is_known(row, desk) and has_effect(desk, old desk, row, result)
  }

  claim (succeeds and result != :already_imported) == is_taken(row, old desk, today)
  claim if succeeds and result != :already_imported {
    row.notice(old desk.book, today) returns notice
      and row.reference is some(reference)
      and is_result_for(result, notice, reference, old desk)
  }

  // A match never leaves a case due later than its notice says.
  claim if succeeds and result is :matched(_, _) {
    row.notice(old desk.book, today) returns notice
      and row.number is some(number)
      and heeds_deadline(desk, old desk, number, notice)
  }

  claim is_taken(row, old desk, today) or identical(desk, old desk)
  claim not is_taken(row, desk, today) and has_moved_on(desk, old desk, row.is_new())
  claim takes_no_time(desk, old desk, today)

  number = row.number else fail Problem.blank(:notice)
  if desk.notices.get(number.key) is some(counted) {
    holder = case_of(desk, counted.case)
    is_repeat = repeats(row, holder, counted.step) catch _ { false }
    if is_repeat { return :already_imported }
    fail Problem.number_in_use(holder.facts.merchant, holder.facts.reference)
  }

  notice = row.notice(desk.book, today)
  match (notice, case_for(row, desk)) {
    (:new(facts), some(id)) => match_case(edit desk, number, id, facts, today)
    (:new(facts), none) => add_case(edit desk, number, facts, today)
    (:step(step), some(id)) => if unmatched_step(desk, id, step) is some(at) {
      match_step(edit desk, number, id, at, step, today)
    } else {
      record_step(edit desk, number, id, step, today)
    }
    (:step(_), none) => fail Problem.unknown_reference
  }
}

// It reads no other cell, since a reason that fitted then may have been renamed since.
fn repeats(row: Row, case: Dispute, step: Size?) -> Bool fails Problem {
  reference = row.reference else return false
  if not case.facts.has_reference(reference) { return false }
  match (row.read_type(), step.map(at => case.history[at].step)) {
    (:new, none) => row.read_amount() == case.facts.amount
    (:refund, some(:refund(amount))) | (:decided, some(:decide(amount))) =>
      row.read_amount() == amount
    (:escalated, some(:escalate)) => true
    else => false
  }
}

fn case_for(row: Row, desk: Desk) -> DisputeId? { desk.find_reference(try row.reference) }

fn case_of(desk: Desk, id: DisputeId) -> read Dispute {
  desk.disputes.get(id) else panic("the case has just been found")
}

fn add_case(edit desk: Desk, number: Code, facts: Facts, today: Date) -> Effect fails Problem {
  proved require not desk.notices.has(number.key)
  claim if fails { identical(desk, old desk) }
  claim has_moved_on(desk, old desk, true)
  claim if succeeds {
    result == :added(facts) and has_counted(desk, old desk, number, result)
  }

  claim takes_no_time(desk, old desk, today)

  id = desk.add(facts, odds_of_a_new_case, 0, today) catch refusal {
    fail Problem.forbidden(refusal)
  }

  desk.remember(Counted { number, case: id, step: none })
  :added(facts)
}

fn match_case(edit desk: Desk, number: Code, id: DisputeId, facts: Facts, today: Date) -> Effect
    fails Problem {
  proved require not desk.notices.has(number.key) and desk.disputes.has(id)
  claim if fails { identical(desk, old desk) }
  claim succeeds
    == ((old desk).disputes.get(id)?.facts.amount == facts.amount
      and is_unmatched(old desk, id, none))
  claim has_moved_on(desk, old desk, true)
  claim if succeeds {
    desk.notices.get(number.key) == Counted { number, case: id, step: none }
      and result is :matched(_, _)
      and has_counted(desk, old desk, number, result)
  }

  claim if succeeds { heeds_deadline(desk, old desk, number, :new(facts)) }
  claim takes_no_time(desk, old desk, today)

  entered = copy case_of(desk, id).facts
  if entered.amount != facts.amount or desk.notice_for(id, none) is not none {
    fail Problem.forbidden(:reference_in_use)
  }

  desk.remember(Counted { number, case: id, step: none })
  noticed = facts.term(desk.book.reason(facts.reason))
  :matched(entered.received, heed(edit desk, id, :answer, noticed, today))
}

// Finds the earliest such step that was entered by hand, and that no notice has matched.
fn unmatched_step(desk: Desk, id: DisputeId, notice: StepNotice) -> Size? {
  proved require desk.disputes.has(id)
  claim if result is some(at) { may_match(desk, id, at, notice) }
  claim every other: Size {
    if may_match(desk, id, other, notice) { result is some(at) and at <= other }
  }

  for at, entry in case_of(desk, id).history {
    if entry.step == notice.step and desk.notice_for(id, at) is none { return at }
  }

  none
}

fn match_step(
  edit desk: Desk,
  number: Code,
  id: DisputeId,
  at: Size,
  notice: StepNotice,
  today: Date,
) -> Effect {
  proved require not desk.notices.has(number.key) and may_match(desk, id, at, notice)
  claim desk.notices.get(number.key) == Counted { number, case: id, step: at }
  claim has_moved_on(desk, old desk, false)
  claim result is :matched(_, _) and has_counted(desk, old desk, number, result)
  claim heeds_deadline(desk, old desk, number, :step(notice))
  claim takes_no_time(desk, old desk, today)

  day = case_of(desk, id).history[at].day
  desk.remember(Counted { number, case: id, step: at })
  if notice.step != :escalate { return :matched(day, none) }
  noticed = Round.reply.term(desk.reason_for(case_of(desk, id)), notice.day, notice.reply_due)
  :matched(day, heed(edit desk, id, :reply, noticed, today))
}

// Gives a response that hasn't been sent the due date that its notice calls for, if any.
fn heed(edit desk: Desk, id: DisputeId, round: Round, noticed: Term, today: Date) -> Redating? {
  case = case_of(desk, id)
  if case.has_sent(round) { return none }
  redating = try redate(try case.term(round, desk.reason_for(case)), noticed)
  change: CaseChange = match round {
    :answer => :correct(Facts { ..case.facts, answer_due: redating.now })
    :reply => :set_reply_due(redating.now)
  }

  // A case that was entered in another time zone may have come tomorrow.
  day = max(today, case.facts.received)
  desk.change(id, change, day) catch _ {
    panic("a response that hasn't been sent takes a due date that's in range")
  }

  redating
}

fn record_step(
  edit desk: Desk,
  number: Code,
  id: DisputeId,
  notice: StepNotice,
  today: Date,
) -> Effect fails Problem {
  proved require not desk.notices.has(number.key) and desk.disputes.has(id)
  claim if fails { identical(desk, old desk) }
  claim succeeds == ((old desk).disputes.get(id) is some(was) and takes_step(was, notice, today))
  claim has_moved_on(desk, old desk, false)
  claim if succeeds {
    desk.notices.get(number.key)?.case == id
      and result is :recorded(done)
      and (old desk).disputes.get(id) is some(was)
      and is_as_given(done, notice, was)
      and has_counted(desk, old desk, number, result)
  }

  claim takes_no_time(desk, old desk, today)

  before = copy case_of(desk, id)
  day = if notice.step is :refund(_) { max(notice.day, before.standing.since) } else { notice.day }
  dated = StepNotice { ..notice, day }
  record_with_due(edit desk, id, dated, today) catch refusal { fail Problem.forbidden(refusal) }
  keep_free(edit desk, id, before, today)
  desk.remember(Counted { number, case: id, step: before.history.size })
  :recorded(dated)
}

fn record_with_due(edit desk: Desk, id: DisputeId, notice: StepNotice, today: Date) fails Refusal {
  claim if fails { identical(desk, old desk) }
  claim succeeds
    == ((old desk).disputes.get(id) is some(was)
      and takes_step(was, notice, today)
      and notice.day >= was.standing.since)
  claim if succeeds {
    changes_only(desk, old desk, id)
      and (old desk).disputes.get(id) is some(was)
      and desk.disputes.get(id) is some(now)
      and has_gained_step(now, was, notice)
      and admitting.is_further(now, was)
      and now.keeps_work_exactly(was)
  }

  if not may_be_due(notice.reply_due, notice.day) { fail Refusal.bad_due_date }
  desk.change(id, :record(notice.step, notice.day), today)
  if notice.reply_due is none { return }
  desk.change(id, :set_reply_due(notice.reply_due), today) catch _ {
    panic("a case that has just been escalated takes a due date that's in range")
  }
}

// A case that's been with the other side all day is free, whatever was entered on it today. The
// notice that ends that wait mustn't bring the charge back.
fn keep_free(edit desk: Desk, id: DisputeId, before: Dispute, today: Date) {
  proved require desk.disputes.get(id) is some(now) and has_same_facts_and_writing(now, before)
  claim changes_only(desk, old desk, id)
  claim (old desk).disputes.get(id) is some(was)
    and desk.disputes.get(id) is some(now)
    and (identical(now, was) or now.has_excused(was, today))
    and keeps_work_but_for_excusing(now, was)
    and charge(now, desk.book, today) <= charge(before, desk.book, today)

  spec recorded = case_of(desk, id)
  spent = minutes_spent_on(case_of(desk, id), desk.book, today)
  if spent <= minutes_spent_on(before, desk.book, today) { return }
  desk.change(id, :excuse_todays_work, today) catch _ { panic("that's never refused") }
  proof charging.excusing_is_enough(before, recorded, case_of(desk, id), desk.book, today)
}

fn outcome_of(row: Row, effect: Effect, desk: Desk) -> Outcome {
  // No row is shown under another's reference.
  claim result.reference == (row.reference?.written else "") or any _, case in desk.disputes {
    case.facts.reference is some(shown)
      and result.reference == shown.written
      and row.reference?.key == shown.key
  }

  facts = case_for(row, desk).map(id => case_of(desk, id).facts)
  Outcome {
    line: row.line,
    number: row.number?.written else "",
    notice_type: row.notice_type,
    reference: facts?.reference?.written else row.reference?.written else "",
    merchant: facts?.merchant else row.merchant,
    effect,
  }
}

// The rest of this file says what the outcomes mean.

// The case or the step that has the row's number has its reference, its type and its amount too.
spec fn is_known(row: Row, desk: Desk) -> Bool {
  opaque
  number = row.number else return false
  reference = row.reference else return false
  counted = desk.notices.get(number.key) else return false
  case = desk.disputes.get(counted.case) else return false
  case.facts.has_reference(reference)
    and if counted.step is some(at) {
      case.history.get(at) is some(entry) and match entry.step {
        :refund(amount) => says(row, :refund, amount)
        :decide(won) => says(row, :decided, won)
        :escalate => row.read_type() returns :escalated
        else => false
      }
    } else {
      says(row, :new, case.facts.amount)
    }
}

spec fn says(row: Row, notice_type: NoticeType, amount: Amount) -> Bool {
  row.read_type() returns given
    and given == notice_type
    and row.read_amount() returns sum
    and sum == amount
}

// What was entered by hand is matched, and so isn't counted a second time.
spec fn is_result_for(effect: Effect, notice: Notice, reference: Code, desk: Desk) -> Bool {
  match (notice, effect) {
    (:new(given), :added(facts)) => facts == given
    (:new(given), :matched(_, _)) => any _, case in desk.disputes {
      case.facts.has_reference(reference) and case.facts.amount == given.amount
    }
    (:step(given), :matched(_, _)) => any id, case in desk.disputes {
      case.facts.has_reference(reference) and any at: Size { may_match(desk, id, at, given) }
    }
    (:step(given), :recorded(done)) => any id, case in desk.disputes {
      case.facts.has_reference(reference)
        and is_as_given(done, given, case)
        and every at: Size { not may_match(desk, id, at, given) }
    }
    else => false
  }
}

// This goes by `Dispute.deadline`, since that's what the screens show and the plan uses.
spec fn heeds_deadline(after: Desk, before: Desk, number: Code, notice: Notice) -> Bool {
  opaque
  counted = after.notices.get(number.key) else return false
  was = before.disputes.get(counted.case) else return false
  now = after.disputes.get(counted.case) else return false
  is_redated(now, was, notice, before.book)
}

spec fn is_redated(now: Dispute, was: Dispute, notice: Notice, book: Rulebook) -> Bool {
  opaque
  reason = book.reason(was.facts.reason)
  since = was.standing.since
  now.deadline(reason) == match (notice, was.standing.phase) {
    (:new(facts), :received | :gathering) => heeded(
      Term { since, due: was.facts.answer_due, days: reason.days_to_answer },
      Term {
        since: facts.received,
        due: facts.answer_due,
        days: book.reason(facts.reason).days_to_answer,
      },
    )
    (:step(step), :escalated) if step.step == :escalate => heeded(
      Term { since, due: was.reply_due, days: reason.days_to_reply },
      Term { since: step.day, due: step.reply_due, days: reason.days_to_reply },
    )
    else => was.deadline(reason)
  }
}

spec fn is_as_given(done: StepNotice, given: StepNotice, case: Dispute) -> Bool {
  is_early_refund = given.step is :refund(_) and given.day < case.standing.since
  done.step == given.step
    and done.reply_due == given.reply_due
    and done.day == if is_early_refund { case.standing.since } else { given.day }
}

spec fn leads_to(after: Desk, before: Desk, rows: [Row], outcomes: [Outcome]) -> Bool {
  row = rows.last() else return outcomes.is_empty() and identical(after, before)
  outcome = outcomes.last() else return false
  outcome.line == row.line and any between: Desk {
    has_effect(after, between, row, outcome.effect)
      and leads_to(between, before, rows[..rows.size - 1], outcomes[..outcomes.size - 1])
  }
}

spec fn has_effect(after: Desk, before: Desk, row: Row, effect: Effect) -> Bool {
  opaque
  if effect is :refused(_) | :already_imported { return identical(after, before) }
  number = row.number else return false
  reference = row.reference else return false
  has_counted(after, before, number, effect)
    and after.notices.get(number.key) is some(counted)
    and after.disputes.get(counted.case)?.facts.reference?.key == reference.key
}

// The desk has one more number, at a place that had none, and only that place's case has changed.
spec fn has_counted(after: Desk, before: Desk, number: Code, effect: Effect) -> Bool {
  counted = after.notices.get(number.key) else return false
  now = after.disputes.get(counted.case) else return false
  not before.notices.has(number.key)
    and is_unmatched(before, counted.case, counted.step)
    and (every key: Text {
      key == number.key or after.notices.get(key) == before.notices.get(key)
    })
    and (every id: DisputeId {
      id == counted.case or after.disputes.get(id) == before.disputes.get(id)
    })
    and identical(after.book, before.book)
    and after.hours == before.hours
    and match (effect, before.disputes.get(counted.case)) {
      (:added(facts), none) => counted.step is none
        and now.facts == facts
        and now.odds == 50
        and now.history.is_empty()
        and now.evidence.pieces.size == 0
      (:matched(_, redating), some(was)) => has_matched(now, was, counted.step, redating?.now)
      (:recorded(notice), some(was)) =>
        counted.step == was.history.size and has_gained_step(now, was, notice)
      else => false
    }
}

spec fn changes_only(after: Desk, before: Desk, id: DisputeId) -> Bool {
  (every other: DisputeId {
    other == id or identical(after.disputes.get(other), before.disputes.get(other))
  })
    and (every key: Text { after.notices.get(key) == before.notices.get(key) })
    and identical(after.book, before.book)
    and after.hours == before.hours
}

// Nothing changes but the due date of the response that the notice is about.
spec fn has_matched(now: Dispute, was: Dispute, step: Size?, due: Date?) -> Bool {
  now.history == was.history
    and now.standing == was.standing
    and now.keeps_work_exactly(was)
    and if due is none {
      now.facts == was.facts and now.reply_due == was.reply_due
    } else if step is none {
      now.facts == Facts { ..was.facts, answer_due: due } and now.reply_due == was.reply_due
    } else {
      now.reply_due == due and now.facts == was.facts
    }
}

spec fn has_gained_step(now: Dispute, was: Dispute, notice: StepNotice) -> Bool {
  entry = now.history.last() else return false
  now.history == was.history + [entry]
    and entry.step == notice.step
    and entry.day == notice.day
    and now.reply_due == (if notice.reply_due is none { was.reply_due } else { notice.reply_due })
    and now.facts == was.facts
    and keeps_work_but_for_excusing(now, was)
}

// This leaves out just what excusing changes, which is the day that the work is charged to.
spec fn keeps_work_but_for_excusing(now: Dispute, was: Dispute) -> Bool {
  now.odds == was.odds
    and now.notes == was.notes
    and now.answer_progress.done == was.answer_progress.done
    and now.reply_progress.done == was.reply_progress.done
    and every kind: KindId {
      (piece, earlier) = (now.evidence.piece(kind), was.evidence.piece(kind))
      piece.status == earlier.status
        and piece.note == earlier.note
        and piece.progress.done == earlier.progress.done
    }
}

// No case is charged more of today than it was, and a new one is charged nothing.
spec fn takes_no_time(after: Desk, before: Desk, today: Date) -> Bool {
  every id, now in after.disputes {
    charge(now, after.book, today)
      <= if before.disputes.get(id) is some(was) { charge(was, before.book, today) } else { 0 }
  }
}
