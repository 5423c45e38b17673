// Takes a file's notices into the desk, through the same rules as a change that's made by hand.
import time { Date }
import ./code { Code }
import ./desk { Counted, Desk }
import ./dispute { Dispute, DisputeId, Facts, may_be_due }
import ./notice_file { Problem, Row, StepNotice }
import ./refusal { Refusal }
import ./weighing { minutes_spent_on }

const odds_of_a_new_case = 50

// What a row does to the desk.
pub type Effect =
  | refused(Problem)
  | already_imported
  | matched(entered_for: Date, due_filled_in: Date?)
  | added(Facts)
  | recorded(StepNotice)

// `reference` and `merchant` name the case. Its number is left out, since that of a new one
// depends on what else is added meanwhile.
pub data Outcome {
  line: Int,
  number: Text,
  notice_type: Text,
  reference: Text,
  merchant: Text,
  effect: Effect,
}

pub fn preview(desk: Desk, rows: [Row], today: Date) -> List<Outcome> {
  try_out(desk, rows, today).outcomes
}

pub fn confirm(edit desk: Desk, rows: [Row], shown: [Outcome], today: Date) fails Refusal {
  trial = try_out(desk, rows, today)
  if trial.outcomes != shown { fail Refusal.results_changed }
  desk = trial.desk
}

// The desk as an import would leave it, with the rows' outcomes in the order that they're taken.
data Trial { desk: Desk, outcomes: List<Outcome> }

fn try_out(take desk: Desk, rows: [Row], today: Date) -> Trial {
  var outcomes = List<Outcome>()
  for row in rows.sorted_by(place_of) {
    effect = take_row(edit desk, row, today) catch problem { Effect.refused(problem) }
    outcomes.push(outcome_of(row, effect, desk))
  }

  Trial { desk, outcomes }
}

// New rows go first, and those that can't be placed go last.
fn place_of(row: Row) -> (Int, Int, Int) {
  notice_type = row.notice_type() catch _ { return (2, 0, 0) }
  if notice_type == :new { return (0, 0, 0) }
  day = row.date(:date) catch _ { return (2, 0, 0) }
  (1, day.day_number(), Int(notice_type))
}

fn take_row(edit desk: Desk, row: Row, today: Date) -> Effect fails Problem {
  number = row.cell(:notice)
  if desk.notices.has(number.key) { return :already_imported }
  notice = row.notice(desk.book, today)
  match (notice, desk.find_reference(row.cell(:reference))) {
    (:new(facts), some(id)) => match_case(edit desk, number, id, facts, today)
    (:new(facts), none) => add_case(edit desk, number, facts, today)
    (:step(step), some(id)) => if unmatched_step(desk, id, step) is some(at) {
      match_step(edit desk, number, id, at, step, today)
    } else {
      record_step(edit desk, number, id, step, today)
    }
    (:step(_), none) => fail Problem.unknown_reference
  }
}

fn case_of(desk: Desk, id: DisputeId) -> read Dispute {
  desk.disputes.get(id) else panic("the case has just been found")
}

fn add_case(edit desk: Desk, number: Code, facts: Facts, today: Date) -> Effect fails Problem {
  proved require not desk.notices.has(number.key)

  id = desk.add(facts, odds_of_a_new_case, 0, today) catch refusal {
    fail Problem.forbidden(refusal)
  }

  desk.remember(Counted { number, case: id, step: none })
  :added(facts)
}

fn match_case(edit desk: Desk, number: Code, id: DisputeId, facts: Facts, today: Date) -> Effect
    fails Problem {
  proved require not desk.notices.has(number.key)

  entered = copy case_of(desk, id).facts
  if entered.amount != facts.amount or desk.notice_for(id, none) is not none {
    fail Problem.forbidden(:reference_in_use)
  }

  desk.remember(Counted { number, case: id, step: none })
  if entered.answer_due is not none { return :matched(entered.received, none) }

  // A due date that could no longer be entered by hand is passed over.
  desk.change(id, :correct(Facts { ..entered, answer_due: facts.answer_due }), today) catch _ {
    return :matched(entered.received, none)
  }

  :matched(entered.received, facts.answer_due)
}

// Finds the earliest such step that was entered by hand, and that no notice has matched.
fn unmatched_step(desk: Desk, id: DisputeId, notice: StepNotice) -> Size? {
  for at, entry in case_of(desk, id).history {
    if entry.step == notice.step and desk.notice_for(id, at) is none { return at }
  }

  none
}

fn match_step(
  edit desk: Desk,
  number: Code,
  id: DisputeId,
  at: Size,
  notice: StepNotice,
  today: Date,
) -> Effect {
  proved require not desk.notices.has(number.key)

  day = case_of(desk, id).history[at].day
  desk.remember(Counted { number, case: id, step: at })
  if notice.reply_due is none or case_of(desk, id).reply_due is not none {
    return :matched(day, none)
  }

  desk.change(id, :set_reply_due(notice.reply_due), today) catch _ { return :matched(day, none) }
  :matched(day, notice.reply_due)
}

fn record_step(
  edit desk: Desk,
  number: Code,
  id: DisputeId,
  notice: StepNotice,
  today: Date,
) -> Effect fails Problem {
  proved require not desk.notices.has(number.key)

  (since, at) = (case_of(desk, id).standing.since, case_of(desk, id).history.size)
  spent = minutes_spent_on(case_of(desk, id), desk.book, today)
  day = if notice.step is :refund(_) { max(notice.day, since) } else { notice.day }
  if not may_be_due(notice.reply_due, day) { fail Problem.forbidden(:bad_due_date) }
  desk.change(id, :record(notice.step, day), today) catch refusal {
    fail Problem.forbidden(refusal)
  }

  if notice.reply_due is not none {
    desk.change(id, :set_reply_due(notice.reply_due), today) catch _ {
      panic("a case that has just been escalated takes a due date that's in range")
    }
  }

  // A case that's been with the other side all day is free, whatever was entered on it today. The
  // notice that ends that wait mustn't bring the charge back.
  if minutes_spent_on(case_of(desk, id), desk.book, today) > spent {
    desk.change(id, :excuse_todays_work, today) catch _ { panic("that's never refused") }
  }

  desk.remember(Counted { number, case: id, step: at })
  :recorded(StepNotice { ..notice, day })
}

// A row's case is the one that has its notice, or else its reference.
fn outcome_of(row: Row, effect: Effect, desk: Desk) -> Outcome {
  facts = find_case(row, desk).map(id => case_of(desk, id).facts)
  Outcome {
    line: row.line,
    number: row.text(:notice),
    notice_type: row.text(:notice_type),
    reference: facts?.reference?.written else row.text(:reference),
    merchant: facts?.merchant else row.text(:merchant),
    effect,
  }
}

fn find_case(row: Row, desk: Desk) -> DisputeId? {
  if row.cells.get(:notice) is some(number) and desk.notices.get(number.key) is some(notice) {
    return notice.case
  }

  desk.find_reference(try row.cells.get(:reference))
}
