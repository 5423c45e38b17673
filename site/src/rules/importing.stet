// Takes a file's notices into the desk, through the same rules as a change that's made by hand.
part importing/ordering, importing/matching, importing/recording
part importing/meaning, importing/second_import

import time { Date }
import ./case_change { CaseChange }
import ./charging { charge, has_same_facts_and_writing, minutes_spent_on }
import ./code { Code }
import ./desk { Counted, Desk }
import ./dispute { Dispute, DisputeId, Facts, may_be_due }
import ./ledger { Amount }
import ./notice_file { Notice, NoticeType, Problem, Row, StepNotice }
import ./refusal { Refusal }
import ./round { Round, Term }
import ./rulebook { KindId, Rulebook }

// What a row does to the desk.
pub type Effect =
  | refused(Problem)
  | already_imported
  | matched(entered_for: Date, redating: Redating?)
  | added(Facts)
  | recorded(StepNotice)

// How a match moves a deadline. `given` is the notice's own, which may be too early to be the due
// date.
pub data Redating { was: Date, now: Date, given: Date }

// `reference` and `merchant` name the case. Its number is left out, since that of a new one
// depends on what else is added meanwhile.
pub data Outcome {
  line: Int,
  number: Text,
  notice_type: Text,
  reference: Text,
  merchant: Text,
  effect: Effect,
}

pub fn preview(desk: Desk, rows: [Row], today: Date) -> List<Outcome> {
  try_out(desk, rows, today).outcomes
}

pub fn confirm(edit desk: Desk, rows: [Row], shown: [Outcome], today: Date) fails Refusal {
  claim succeeds == (preview(old desk, rows, today) == shown)
  claim if fails { identical(desk, old desk) }

  // Row by row, the desk changes just as each outcome said.
  claim if succeeds { leads_to(desk, old desk, in_order(rows), shown) }
  claim takes_no_time(desk, old desk, today)

  // The same file then changes nothing, even with the rows that were refused.
  claim if succeeds and try_out(desk, rows, today) returns again { identical(again.desk, desk) }

  trial = try_out(desk, rows, today)
  if trial.outcomes != shown { fail Refusal.results_changed }
  desk = trial.desk
}

// The desk as an import would leave it, with the rows' outcomes in the order that they're taken.
data Trial { desk: Desk, outcomes: List<Outcome> }

fn try_out(before: Desk, rows: [Row], today: Date) -> Trial {
  claim leads_to(result.desk, before, in_order(rows), result.outcomes)
  claim takes_no_time(result.desk, before, today)
  claim every row in rows { not is_taken(row, result.desk, today) }
  claim if every row in rows { not is_taken(row, before, today) } { identical(result.desk, before) }

  ordered = in_order(rows)
  var desk = copy before, outcomes = List<Outcome>()
  for at, row in ordered {
    invariant leads_to(desk, before, ordered[..at], outcomes)
    invariant takes_no_time(desk, before, today)
    invariant every done in ordered[..at] { not is_taken(done, desk, today) }
    invariant identical(desk, before) or any other in rows { is_taken(other, before, today) }

    spec last = desk
    effect = take_row(edit desk, row, today) catch problem { Effect.refused(problem) }
    outcomes.push(outcome_of(row, effect, desk))

    // Without this step, the search is long.
    prove rows.has(row) and (identical(desk, last) or is_taken(row, last, today))
    prove every done in ordered[..=at] { not is_taken(done, desk, today) } by {
      stays_out(done, desk, last, row.is_new(), today)
    }
  }

  Trial { desk, outcomes }
}

// Gives the row the first result that fits, or fails with the reason that it's refused.
fn take_row(edit desk: Desk, row: Row, today: Date) -> Effect fails Problem {
  claim (succeeds and result == :already_imported) == is_known(row, old desk)
  claim if succeeds {
    is_known(row, desk) and has_effect(desk, old desk, row, result)
  }

  claim (succeeds and result != :already_imported) == is_taken(row, old desk, today)
  claim if succeeds and result != :already_imported {
    row.notice(old desk.book, today) returns notice
      and row.reference is some(reference)
      and is_result_for(result, notice, reference, old desk)
  }

  // A match never leaves a case due later than its notice says.
  claim if succeeds and result is :matched(_, _) {
    row.notice(old desk.book, today) returns notice
      and row.number is some(number)
      and heeds_deadline(desk, old desk, number, notice)
  }

  claim is_taken(row, old desk, today) or identical(desk, old desk)
  claim not is_taken(row, desk, today) and has_moved_on(desk, old desk, row.is_new())
  claim takes_no_time(desk, old desk, today)

  number = row.number else fail Problem.blank(:notice)
  if desk.notices.get(number.key) is some(counted) {
    holder = case_of(desk, counted.case)
    is_repeat = repeats(row, holder, counted.step) catch _ { false }
    if is_repeat { return :already_imported }
    fail Problem.number_in_use(holder.facts.merchant, holder.facts.reference)
  }

  notice = row.notice(desk.book, today)

  // Without this step, the search is long.
  prove is_read_from(notice, row)
  match (notice, case_for(row, desk)) {
    (:new(facts), some(id)) => match_case(edit desk, number, id, facts, today)
    (:new(facts), none) => add_case(edit desk, number, facts, today)
    (:step(step), some(id)) => if unmatched_step(desk, id, step) is some(at) {
      match_step(edit desk, number, id, at, step, today)
    } else {
      record_step(edit desk, number, id, step, today)
    }
    (:step(_), none) => fail Problem.unknown_reference
  }
}

// It reads no other cell, since a reason that fitted then may have been renamed since.
fn repeats(row: Row, case: Dispute, step: Size?) -> Bool fails Problem {
  reference = row.reference else return false
  if not case.facts.has_reference(reference) { return false }
  match (row.read_type(), step.map(at => case.history[at].step)) {
    (:new, none) => row.read_amount() == case.facts.amount
    (:refund, some(:refund(amount))) | (:decided, some(:decide(amount))) =>
      row.read_amount() == amount
    (:escalated, some(:escalate)) => true
    else => false
  }
}

fn case_for(row: Row, desk: Desk) -> DisputeId? { desk.find_reference(try row.reference) }

fn case_of(desk: Desk, id: DisputeId) -> read Dispute {
  desk.disputes.get(id) else panic("the case has just been found")
}

fn outcome_of(row: Row, effect: Effect, desk: Desk) -> Outcome {
  // No row is shown under another's reference.
  claim result.reference == (row.reference?.written else "") or any _, case in desk.disputes {
    case.facts.reference is some(shown)
      and result.reference == shown.written
      and row.reference?.key == shown.key
  }

  facts = case_for(row, desk).map(id => case_of(desk, id).facts)
  Outcome {
    line: row.line,
    number: row.number?.written else "",
    notice_type: row.notice_type,
    reference: facts?.reference?.written else row.reference?.written else "",
    merchant: facts?.merchant else row.merchant,
    effect,
  }
}
