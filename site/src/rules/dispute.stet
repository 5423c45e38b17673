// One case: its facts, its evidence, its history and whose turn it is.
import json { Json }
import time { Date }
import ./code { Code }
import ./evidence { Evidence, Response }
import ./hours { Hours }
import ./ledger { Amount, Ledger }
import ./progress { Progress }
import ./refusal { Refusal }
import ./round { Round, Term, awaited_in }
import ./rulebook { Reason, ReasonId, Rulebook }
import ./standing { Standing, Step }

const max_days_until_due = 999

pub type DisputeId = Int
pub type Odds = Int where 0 <= it <= 100, "Enter from 0 to 100."

pub table Turn | label: Str {
  analyst      | "Your turn"
  merchant     | "With the merchant"
  issuer       | "With the shopper's bank"
  network      | "With the card network"
  nobody       | "Closed"
}

pub data Facts {
  merchant: Text,
  shopper: Text,
  reason: ReasonId,
  amount: Amount,
  received: Date,
  reference: Code? = none,
  answer_due: Date? = none,  // This replaces the reason's days to answer.
}

pub fn Facts.has_reference(self, other: Code) -> Bool {
  @reference is some(reference) and reference.key == other.key
}

pub fn Facts.term(self, reason: Reason) -> Term {
  Round.answer.term(reason, @received, @answer_due)
}

pub type Entry { pub readonly day: Date, pub readonly step: Step, pub readonly sent: Response? }
  claim (@step == :answer) == (@sent is not none)

pub Entry is Json

pub type Dispute {
  pub readonly facts: Facts,
  pub readonly standing: Standing,
  pub readonly history: List<Entry> = [],
  pub evidence: Evidence = Evidence {},
  pub odds: Odds,
  pub notes: Text = "",
  // A reply is other work than the answer, and one day may have minutes of both.
  pub readonly answer_progress: Progress = Progress {},
  pub readonly reply_progress: Progress = Progress {},
  pub readonly reply_due: Date? = none,  // This replaces the reason's days to reply.
}
  // A case stands just where its history leads, so a saved one that doesn't isn't read.
  claim replay(@facts, @history) == @standing
  claim @standing.ledger.disputed == @facts.amount
  claim if follows_an_answer(@standing) {
    any entry in @history { entry.sent is not none }
  }
  claim @reply_progress == Progress {} or any entry in @history { entry.step == :escalate }
  claim may_be_due(@facts.answer_due, @facts.received)
  claim @reply_due is none or any entry in @history {
    entry.step == :escalate and may_be_due(@reply_due, entry.day)
  }

pub Dispute is Json

// `since` is the day that the case came, or was escalated.
pub fn may_be_due(due: Date?, since: Date) -> Bool {
  claim result == (if due is some(day) { 0 <= day.day_number() - since.day_number() <= 999 })

  day = due else return true
  0 <= time.days_between(since, day) <= max_days_until_due
}

fn follows_an_answer(standing: Standing) -> Bool {
  standing.phase is :answered | :escalated | :in_arbitration
}

pub fn Dispute.new(take facts: Facts, odds: Odds, today: Date) -> Dispute {
  claim succeeds
    == (old facts.received <= today
      and old facts.amount > 0
      and may_be_due(old facts.answer_due, old facts.received))

  if facts.received > today { fail Refusal.in_the_future }
  if not may_be_due(facts.answer_due, facts.received) { fail Refusal.bad_due_date }
  Dispute { standing: Standing(facts.amount, facts.received), facts, odds }
}

pub fn Dispute.is_open(self) -> Bool { @standing.phase != :decided }

// Returns the response that the case needs next, or none if it's closed or with the other side.
pub fn Dispute.awaited(self) -> Round? {
  // The phase and the history agree on this.
  claim (result == :answer) == (@is_open() and not @has_sent(:answer))
  claim (result == :reply) == (@is_open() and @escalated_on() is not none and not @has_sent(:reply))

  awaited_in(@standing.phase)
}

pub fn Dispute.sent_on(self, round: Round) -> Date? {
  claim result == @history.filter(entry => entry.step == :answer).get(Int(round))?.day

  var earlier = 0
  for entry in @history {
    if entry.step != :answer { continue }
    if earlier == Int(round) { return entry.day }
    earlier += 1
  }

  none
}

pub fn Dispute.has_sent(self, round: Round) -> Bool { @sent_on(round) is not none }

pub fn Dispute.escalated_on(self) -> Date? {
  (try @history.first_where(entry => entry.step == :escalate)).day
}

// Returns none for the reply of a case that hasn't been escalated.
pub fn Dispute.term(self, round: Round, reason: Reason) -> Term? {
  match round {
    :answer => @facts.term(reason)
    :reply => round.term(reason, try @escalated_on(), @reply_due)
  }
}

// Returns the last day for whoever has the case, or none if it's closed.
pub fn Dispute.deadline(self, reason: Reason) -> Date? {
  claim if @standing.phase is :received | :gathering {
    result
      == if @facts.answer_due is none {
        @facts.received.plus_days(reason.days_to_answer)
      } else {
        @facts.answer_due
      }
  }

  claim every entry in @history {
    if @standing.phase == :escalated and entry.step == :escalate {
      result
        == if @reply_due is none { entry.day.plus_days(reason.days_to_reply) } else { @reply_due }
    }
  }

  if @awaited() is some(round) { return (try @term(round, reason)).deadline() }
  if @is_open() { @standing.since.plus_days(reason.days_to_review) } else { none }
}

// A case that came back on a day off could lapse before anyone saw it. Returns none if there's no
// working day between `day` and the deadline.
pub fn Dispute.latest_chase_date(self, reason: Reason, hours: Hours, day: Date) -> Date? {
  hours.last_working_day(day, try @deadline(reason))
}

pub fn Dispute.turn(self, reason: Reason, hours: Hours, today: Date) -> Turn {
  claim (result is :analyst | :merchant) == (@standing.phase is :received | :gathering | :escalated)
  claim (result == :merchant) == @is_with_merchant(reason, hours, today)
  claim (result == :issuer) == (@standing.phase == :answered)
  claim (result == :network) == (@standing.phase == :in_arbitration)

  match @standing.phase {
    :gathering if @waits_for_merchant(reason, hours, today) => :merchant
    :received | :gathering | :escalated => :analyst
    :answered => :issuer
    :in_arbitration => :network
    :decided => :nobody
  }
}

// The deadline and the hours may have changed since the day to chase was chosen.
fn Dispute.waits_for_merchant(self, reason: Reason, hours: Hours, today: Date) -> Bool {
  // However long the merchant was given, the case is back with the analyst on its last day.
  claim if @deadline(reason) is some(deadline) and today >= deadline { not result }

  chase_on = @standing.chase_on else return false
  today < chase_on
    and not @evidence.is_enough_for(reason)
    and @latest_chase_date(reason, hours, today) is not none
}

// The day to chase hasn't come, no set is complete, and a later day could still save the case.
pub spec fn Dispute.is_with_merchant(self, reason: Reason, hours: Hours, today: Date) -> Bool {
  chase_on = @standing.chase_on else return false
  deadline = @deadline(reason) else return false
  @standing.phase == :gathering
    and today < chase_on
    and not @has_complete_set(reason)
    and any later: Date {
      today < later and later <= deadline and hours.minutes_on(later) > 0
    }
}

pub spec fn Dispute.has_complete_set(self, reason: Reason) -> Bool {
  any set in reason.sets {
    every kind in set { @evidence.has(kind) }
  }
}

pub fn Dispute.progress_on(self, round: Round) -> Progress {
  match round {
    :answer => @answer_progress
    :reply => @reply_progress
  }
}

// The minutes done on the response that the case needs next, or on its answer if it needs none.
pub fn Dispute.writing_progress(self) -> Progress { @progress_on(@awaited() else :answer) }

pub fn Dispute.enter_writing_minutes(edit self, minutes: Int, reason: Reason, today: Date) {
  claim succeeds == (0 <= minutes < reason.writing_minutes)
  claim if succeeds {
    @has_entered_writing(old self, minutes, today)
  } else {
    identical(self, old self)
  }

  if @awaited() == :reply {
    @reply_progress.enter(minutes, reason.writing_minutes, today)
  } else {
    @answer_progress.enter(minutes, reason.writing_minutes, today)
  }
}

pub spec fn Dispute.has_entered_writing(self, before: Dispute, minutes: Int, today: Date) -> Bool {
  if before.standing.phase == :escalated {
    @reply_progress.has_entered(before.reply_progress, minutes, today)
      and identical(self, Dispute { ..before, reply_progress: @reply_progress })
  } else {
    @answer_progress.has_entered(before.answer_progress, minutes, today)
      and identical(self, Dispute { ..before, answer_progress: @answer_progress })
  }
}

// The work that was entered on `day` stays done, but uses none of that day.
pub fn Dispute.excuse_work_of(edit self, day: Date) {
  claim @has_excused(old self, day)

  @evidence.excuse_work_of(day)
  @answer_progress = @answer_progress.excused_on(day)
  @reply_progress = @reply_progress.excused_on(day)
}

pub spec fn Dispute.has_excused(self, before: Dispute, day: Date) -> Bool {
  @evidence.has_excused(before.evidence, day) and identical(self, Dispute {
    ..before,
    evidence: @evidence,
    answer_progress: before.answer_progress.excused_on(day),
    reply_progress: before.reply_progress.excused_on(day),
  })
}

pub fn Dispute.set_reply_due(edit self, due: Date?) {
  claim succeeds == old @may_set_reply_due(due)
  claim if succeeds { @has_set_reply_due(old self, due) } else { identical(self, old self) }

  escalated_on = @escalated_on() else fail Refusal.wrong_stage
  if @has_sent(:reply) { fail Refusal.already_sent }
  if not may_be_due(due, escalated_on) { fail Refusal.bad_due_date }
  @reply_due = due
}

pub spec fn Dispute.may_set_reply_due(self, due: Date?) -> Bool {
  escalation = @history.first_where(entry => entry.step == :escalate) else return false
  @history.count(entry => entry.step == :answer) <= 1 and may_be_due(due, escalation.day)
}

pub spec fn Dispute.has_set_reply_due(self, before: Dispute, due: Date?) -> Bool {
  identical(self, Dispute { ..before, reply_due: due })
}

// Records a step that was taken on `day`, which may be earlier than today.
pub fn Dispute.record(edit self, step: Step, day: Date, book: Rulebook, hours: Hours, today: Date) {
  spec rule = book.reason(old @facts.reason)
  claim if has_gone_out(old @standing, @standing) {
    any set in rule.sets {
      every kind in set { @evidence.has(kind) }
    }
  }

  claim if has_gone_out(old @standing, @standing) and old @deadline(rule) is some(deadline) {
    day <= deadline
  }

  // A case that's left with the merchant stays there until the day to chase it, and there's still a
  // working day for it then.
  claim if succeeds and step is :ask_merchant(chase_on) {
    old @may_wait(rule, hours, day, chase_on) and every sooner: Date {
      if sooner < chase_on and not @has_complete_set(rule) {
        @is_with_merchant(rule, hours, sooner)
      }
    }
  }

  // A reply starts with no minutes done.
  claim if succeeds and step == :escalate { @writing_progress().done == 0 }

  claim if step == :answer and old @may_answer(rule, day, today) { succeeds }
  claim succeeds == old @may_record(step, day, rule, hours, today)
  claim if succeeds { @standing == (old @standing).after(step, day) }
  claim if succeeds { @has_recorded(old self, step, day, book) }
  claim if fails { identical(self, old self) }

  reason = book.reason(@facts.reason)
  if day > today { fail Refusal.in_the_future }
  standing = @standing.after(step, day)
  if step is :ask_merchant(chase_on) {
    latest = @latest_chase_date(reason, hours, day) else fail Refusal.bad_chase_date
    if chase_on <= day or chase_on > latest { fail Refusal.bad_chase_date }
  }

  var sent: Response? = none
  if step == :answer {
    if @deadline(reason) is some(deadline) and day > deadline { fail Refusal.past_deadline }
    sent = @evidence.assemble(reason, book)
  }

  @history.push(Entry { day, step, sent })
  @standing = standing
}

// Records a response only if it's the one that the case awaits.
pub fn Dispute.respond(
  edit self,
  round: Round,
  day: Date,
  book: Rulebook,
  hours: Hours,
  today: Date,
) {
  proved require book.reasons.has(@facts.reason)
  claim succeeds == old @may_respond(round, day, book.reason(@facts.reason), hours, today)
  claim if succeeds {
    @has_responded(old self, round, day, book)
  } else {
    identical(self, old self)
  }

  if @awaited() != round { fail Refusal.case_changed }
  @record(:answer, day, book, hours, today)
}

pub spec fn Dispute.may_respond(
  self,
  round: Round,
  day: Date,
  reason: Reason,
  hours: Hours,
  today: Date,
) -> Bool {
  (round, @standing.phase) is (:answer, :received | :gathering) | (:reply, :escalated)
    and @may_record(:answer, day, reason, hours, today)
}

// An answer is a case's first response, and a reply is its second.
pub spec fn Dispute.has_responded(
  self,
  before: Dispute,
  round: Round,
  day: Date,
  book: Rulebook,
) -> Bool {
  @has_recorded(before, :answer, day, book)
    and before.history.count(entry => entry.step == :answer) == if round == :answer { 0 } else { 1 }
}

// The history has one more entry, with the response if it's an answer. The standing follows from
// the history, and nothing else has changed.
pub spec fn Dispute.has_recorded(
  self,
  before: Dispute,
  step: Step,
  day: Date,
  book: Rulebook,
) -> Bool {
  entry = @history.last() else return false
  reason = book.reasons.get(@facts.reason) else return false
  @history == before.history + [entry]
    and entry.step == step
    and entry.day == day
    and (step != :answer
      or (entry.sent is some(sent) and sent.is_made_of(before.evidence, reason, book)))
    and @facts == before.facts
    and @keeps_work_exactly(before)
    and @reply_due == before.reply_due
}

// All of the analyst's work is as it was, even the days that it's charged to.
pub spec fn Dispute.keeps_work_exactly(self, before: Dispute) -> Bool {
  identical(@evidence, before.evidence)
    and @odds == before.odds
    and @notes == before.notes
    and @answer_progress == before.answer_progress
    and @reply_progress == before.reply_progress
}

pub spec fn Dispute.may_record(
  self,
  step: Step,
  day: Date,
  reason: Reason,
  hours: Hours,
  today: Date,
) -> Bool {
  day <= today and @standing.after(step, day) succeeds and match step {
    :answer => @may_answer(reason, day, today)
    :ask_merchant(chase_on) => @may_wait(reason, hours, day, chase_on)
    :gather | :escalate | :refund(_) | :concede(_) | :decide(_) => true
  }
}

spec fn Dispute.may_answer(self, reason: Reason, day: Date, today: Date) -> Bool {
  @standing.phase is :received | :gathering | :escalated
    and @standing.since <= day
    and day <= today
    and (if @deadline(reason) is some(deadline) { day <= deadline } else { true })
    and @has_complete_set(reason)
}

spec fn Dispute.may_wait(self, reason: Reason, hours: Hours, day: Date, chase_on: Date) -> Bool {
  deadline = @deadline(reason) else return false
  day < chase_on and any later: Date {
    chase_on <= later and later <= deadline and hours.minutes_on(later) > 0
  }
}

// Whether the case has passed to the other side, by whatever step.
spec fn has_gone_out(before: Standing, after: Standing) -> Bool {
  after.phase != before.phase and after.phase is :answered | :in_arbitration
}

pub fn Dispute.last_response(self) -> Response? {
  claim (result is none) == every entry in @history { entry.step != :answer }
  claim every at, entry in @history {
    if entry.step == :answer and (every later in @history[at + 1..] { later.step != :answer }) {
      result == entry.sent
    }
  }

  (try @history.last_where(entry => entry.step == :answer)).sent
}

// The amounts that went with `last_response`. They follow a correction of the case's amount.
pub fn Dispute.ledger_at_last_response(self) -> Ledger? {
  claim (result is none) == every entry in @history { entry.step != :answer }
  claim every at, entry in @history {
    if entry.step == :answer and (every later in @history[at + 1..] { later.step != :answer }) {
      result is some(ledger)
        and ledger.disputed == @facts.amount
        and ledger.refunded.units == @history[..at].sum(it => it.step.cents_to(:refunded))
        and ledger.conceded.units == @history[..at].sum(it => it.step.cents_to(:conceded))
        and ledger.won == 0
        and ledger.lost == 0
    }
  }

  sent_at = try @history.find_last_where(entry => entry.step == :answer)
  proof earlier_steps_stand(@facts, @history, sent_at)
  (try replay(@facts, @history[..sent_at])).ledger
}

// No later step changes the checklist of a response that was sent. A reply has its own.
pub proof fn later_steps_keep_the_checklist(
  before: Dispute,
  after: Dispute,
  step: Step,
  day: Date,
  book: Rulebook,
) {
  require after.has_recorded(before, step, day, book) and step != :answer
  claim after.last_response() == before.last_response()
  claim after.ledger_at_last_response() == before.ledger_at_last_response()
}

// Removes the latest entry of the history, as if its step had never been taken.
pub fn Dispute.take_back(edit self) {
  claim succeeds
  claim @has_taken_back(old self)

  if @history.is_empty() { return }
  kept = @history.size - 1
  @standing = replay(@facts, @history[..kept]) else fail Refusal.history_conflict
  if @history[kept].step == :escalate {
    @reply_progress = Progress {}
    @reply_due = none
  }

  @history.truncate(kept)
}

pub spec fn Dispute.has_taken_back(self, before: Dispute) -> Bool {
  @history == before.history[..max(0, before.history.size - 1)]
    and @facts == before.facts
    and identical(@evidence, before.evidence)
    and @odds == before.odds
    and @notes == before.notes
    and @answer_progress == before.answer_progress
    and if before.history.last()?.step == Step.escalate {
      @reply_progress == Progress {} and @reply_due is none
    } else {
      @reply_progress == before.reply_progress and @reply_due == before.reply_due
    }
}

pub proof fn taking_back_undoes(
  before: Dispute,
  after: Dispute,
  undone: Dispute,
  step: Step,
  day: Date,
  book: Rulebook,
) {
  require after.has_recorded(before, step, day, book) and undone.has_taken_back(after)
  claim identical(undone, before)

  prove undone.history == before.history
  prove undone.standing == before.standing
  prove if step == :escalate { before.standing.phase == :answered }
  prove if step == :escalate {
    every entry in before.history { entry.step != :escalate }
  }

  prove undone.reply_progress == before.reply_progress
}

pub fn Dispute.correct(edit self, take facts: Facts, today: Date) {
  // Otherwise a case could be answered under an easy reason, and then be given its real one.
  claim if follows_an_answer(@standing) { @facts.reason == old @facts.reason }
  claim succeeds == (old self).may_correct(old facts, today)
  claim if succeeds { @has_corrected(old self, old facts) }
  claim if fails { identical(self, old self) }

  if facts.received > today { fail Refusal.in_the_future }
  changes_terms = facts.reason != @facts.reason or facts.received != @facts.received
  if changes_terms and @has_sent(:answer) { fail Refusal.already_answered }
  if facts.answer_due != @facts.answer_due and @has_sent(:answer) { fail Refusal.already_sent }
  if not may_be_due(facts.answer_due, facts.received) { fail Refusal.bad_due_date }
  @standing = replay(facts, @history) else fail Refusal.history_conflict
  @facts = facts
}

pub spec fn Dispute.may_correct(self, facts: Facts, today: Date) -> Bool {
  keeps_terms = facts.reason == @facts.reason
    and facts.received == @facts.received
    and facts.answer_due == @facts.answer_due
  facts.received <= today
    and may_be_due(facts.answer_due, facts.received)
    and (keeps_terms or every entry in @history { entry.sent is none })
    and standing_after(facts, @history) is not none
}

// A new amount changes only what's open or lost.
pub spec fn Dispute.has_corrected(self, before: Dispute, facts: Facts) -> Bool {
  @facts == facts
    and @history == before.history
    and @standing.ledger.refunded == before.standing.ledger.refunded
    and @standing.ledger.conceded == before.standing.ledger.conceded
    and @standing.ledger.won == before.standing.ledger.won
    and @keeps_work_exactly(before)
    and @reply_due == before.reply_due
}

// Returns where these steps lead, or none if one of them can't be taken.
fn replay(facts: Facts, history: [Entry]) -> Standing? {
  claim result == standing_after(facts, history)

  var standing = Standing(facts.amount, facts.received) catch _ { return none }
  for at, entry in history {
    invariant standing_after(facts, history[..at]) == standing

    standing = standing.after(entry.step, entry.day) catch _ { return none }
  }

  standing
}

spec fn standing_after(facts: Facts, history: [Entry]) -> Standing? {
  claim if result is some(standing) { standing.ledger.disputed == facts.amount }
  claim if result is some(standing) and follows_an_answer(standing) {
    any entry in history { entry.step == :answer }
  }

  claim if result is some(standing) { agrees_with(standing, history) }
  claim if result is some(standing) and standing.phase != :decided {
    standing.ledger.won == 0 and standing.ledger.lost == 0
  }

  claim if result is some(standing) and standing.phase is :received | :gathering {
    standing.since == facts.received
  }

  claim if result is some(standing) {
    every entry in history { entry.step != :answer or entry.day <= standing.since }
  }

  claim if result is some(standing) and standing.phase == :escalated {
    every entry in history { entry.step != :escalate or entry.day == standing.since }
  }

  last = history.last() else return (Standing(facts.amount, facts.received) catch _ { return none })
  before = try standing_after(facts, history[..history.size - 1])
  before.after(last.step, last.day) catch _ { return none }
}

// This says what a history means without `Standing.after`, so that a slip there can't hide here.
spec fn agrees_with(standing: Standing, history: [Entry]) -> Bool {
  ledger = standing.ledger
  answers = history.count(entry => entry.step == :answer)
  escalations = history.count(entry => entry.step == :escalate)
  ledger.refunded.units == history.sum(entry => entry.step.cents_to(:refunded))
    and ledger.conceded.units == history.sum(entry => entry.step.cents_to(:conceded))
    and ledger.won.units == history.sum(entry => entry.step.cents_to(:won))
    and (ledger.lost == 0 or any entry in history { entry.step is :decide(_) })
    and match standing.phase {
      :received | :gathering => answers == 0 and escalations == 0
      :answered => answers == 1 and escalations == 0
      :escalated => answers == 1 and escalations == 1
      :in_arbitration => answers == 2 and escalations == 1
      :decided => ledger.open == 0
    }
}

// The steps before any entry lead somewhere, and nothing has been won or lost by then.
proof fn earlier_steps_stand(facts: Facts, history: [Entry], at: Int) {
  require 0 <= at < history.size and standing_after(facts, history) is not none
  claim standing_after(facts, history[..at]) is some(standing) and standing.phase != :decided

  if at < history.size - 1 { earlier_steps_stand(facts, history[..history.size - 1], at) }
}

// Any case's stage and amounts are those that its history records, however the case was made.
pub proof fn history_accounts_for(dispute: Dispute) {
  claim agrees_with(dispute.standing, dispute.history)
}
