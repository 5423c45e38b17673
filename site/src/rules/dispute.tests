import ./helpers {
  facts_of, holding, march, not_received, receipt, signature, small_book, tracking,
}

// It's due on March 11.
fn fresh() -> Dispute { Dispute(facts_of(100.00, march(1)), 50, march(1)) }

fn ready() -> Dispute {
  var dispute = fresh()
  dispute.evidence = holding([receipt, tracking])
  dispute
}

fn take_step(edit dispute: Dispute, step: Step, day: Int) {
  dispute.record(step, march(day), small_book(), Hours {}, march(30))
}

fn state_on(dispute: Dispute, day: Int) -> (Turn, Date?) {
  book = small_book()
  reason = book.reason(not_received)
  (dispute.turn(reason, Hours {}, march(day)), dispute.deadline(reason))
}

test "the turn and the deadline follow the case" {
  var dispute = ready()
  expect state_on(dispute, 1) == (:analyst, some(march(11)))
  take_step(edit dispute, :answer, 3)
  expect state_on(dispute, 3) == (:issuer, some(march(18)))
  expect state_on(dispute, 30).0 == :issuer
  take_step(edit dispute, :escalate, 7)
  expect state_on(dispute, 7) == (:analyst, some(march(12)))
  take_step(edit dispute, :answer, 12)
  expect state_on(dispute, 12) == (:network, some(march(27)))
  take_step(edit dispute, :decide(0), 20)
  expect state_on(dispute, 20) == (:nobody, none)
}

test "a case awaits its answer and then its reply, and each has its own day, even once it's closed" {
  var dispute = ready(), awaited: List<Round?> = [dispute.awaited()]
  for day, step in [Step.gather, :answer, :escalate, :answer, :decide(0)] {
    take_step(edit dispute, step, day + 1)
    awaited.push(dispute.awaited())
  }

  expect awaited == [some(Round.answer), :answer, none, :reply, none, none]
  expect Round.all.map(round => dispute.sent_on(round)) == [some(march(2)), march(4)]
  reason = copy small_book().reason(not_received)
  expect Round.all.map(round => dispute.term(round, reason)?.deadline())
    == [some(march(11)), march(8)]
}

test "an answer needs its evidence, and a date from receipt to the deadline" {
  var bare = fresh(), dispute = ready()
  expect take_step(edit bare, :answer, 2) fails Refusal.evidence_incomplete
  expect take_step(edit dispute, :answer, 12) fails Refusal.past_deadline
  expect take_step(edit dispute, :answer, 31) fails Refusal.in_the_future
  take_step(edit dispute, :answer, 11)
  expect dispute.last_response()?.exhibits.size == 2
}

test "a case comes back from the merchant on the day to chase, its last day, or with its evidence" {
  var dispute = fresh()
  take_step(edit dispute, :ask_merchant(march(5)), 1)
  expect (state_on(dispute, 4).0, state_on(dispute, 5).0) == (:merchant, :analyst)
  take_step(edit dispute, :ask_merchant(march(11)), 5)
  expect (state_on(dispute, 10).0, state_on(dispute, 11).0) == (:merchant, :analyst)
  dispute.evidence = ready().evidence
  expect state_on(dispute, 6).0 == :analyst
}

test "the day to chase is from tomorrow to the last working day before the deadline" {
  // It's due on Sunday the 14th.
  var dispute = Dispute(facts_of(100.00, march(4)), 50, march(4))
  expect take_step(
    edit dispute,
    :ask_merchant(march(each(3, 4, 13, 14, 25))),
    4,
  ) fails Refusal.bad_chase_date
  expect take_step(edit dispute, :ask_merchant(march(13)), 12) fails Refusal.bad_chase_date
  expect take_step(edit dispute, :ask_merchant(march(each(5, 6, 12))), 4) succeeds
}

test "taking a step back leaves the case as it was" (steps: List<Step>) {
  var dispute = ready()
  for at, step in steps {
    before = copy dispute
    take_step(edit dispute, step, min(at + 1, 30)) catch _ { continue }
    var undone = copy dispute
    undone.take_back()
    expect undone == before
  }
}

test "a correction has to fit what has already happened" {
  var dispute = ready()
  take_step(edit dispute, :refund(40.00), 2)
  expect dispute.correct(facts_of(39.99, march(1)), march(9)) fails Refusal.history_conflict
  dispute.correct(facts_of(70.00, march(2)), march(9))
  expect dispute.standing.ledger.open == 30.00 and state_on(dispute, 9).1 == march(12)

  take_step(edit dispute, :answer, 9)
  expect dispute.correct(
    Facts { ..copy dispute.facts, reason: 8 },
    march(9),
  ) fails Refusal.already_answered
}

test "a corrected amount changes what was lost, and not what was refunded, conceded or won" {
  var dispute = ready()
  for step in [Step.refund(10.00), :concede(20.00), :answer, :decide(30.00)] {
    take_step(edit dispute, step, 2)
  }

  dispute.correct(facts_of(65.00, march(1)), march(9))
  ledger = copy dispute.standing.ledger
  expect [ledger.refunded, ledger.conceded, ledger.won, ledger.lost] == [10.00, 20.00, 30.00, 5.00]
  expect dispute.correct(facts_of(59.99, march(1)), march(9)) fails Refusal.history_conflict
  expect dispute.correct(facts_of(65.00, march(2)), march(9)) fails Refusal.already_answered
}

test "an answer and a reply each keep the evidence that they were sent with" {
  var dispute = ready()
  for step in [Step.answer, :escalate] { take_step(edit dispute, step, 2) }
  dispute.evidence.set_status(tracking, :missing)
  dispute.evidence.set_status(signature, :in_hand(march(3)))
  take_step(edit dispute, :answer, 3)
  sent = dispute.history.filter_map(entry => entry.sent)
  expect sent.map(it => it.exhibits.map(exhibit => exhibit.name).join(" "))
    == ["Receipt Tracking", "Receipt Signature"]
  expect dispute.last_response() == sent[1]
}

fn due_on(due: Date?, received: Int = 1) -> Facts {
  Facts { ..facts_of(100.00, march(received)), answer_due: due }
}

test "a due date is 0 to 999 days after the case came, even when that day is corrected" {
  for days in [0, 999] {
    due = march(1).plus_days(days)
    expect state_on(Dispute(due_on(due), 50, march(1)), 1).1 == due
  }

  expect Dispute(
    due_on(march(1).plus_days(each(-1, 1_000))),
    50,
    march(1),
  ) fails Refusal.bad_due_date
  var dispute = Dispute(due_on(march(2)), 50, march(1))
  expect dispute.correct(due_on(march(2), received: 3), march(9)) fails Refusal.bad_due_date
  dispute.correct(due_on(march(4), received: 3), march(9))
  expect state_on(dispute, 3).1 == march(4)
}

test "the answer's due date is its deadline, and is fixed until the answer is taken back" {
  var dispute = ready()
  dispute.correct(due_on(march(15)), march(1))
  expect take_step(edit dispute, :answer, 16) fails Refusal.past_deadline
  take_step(edit dispute, :answer, 15)
  expect state_on(dispute, 15).1 == march(30)
  expect dispute.correct(due_on(each(some(march(16)), none)), march(20)) fails Refusal.already_sent
  dispute.take_back()
  dispute.correct(due_on(none), march(20))
  expect state_on(dispute, 20).1 == march(11)
}

test "the reply's due date counts from the escalation, is fixed by the reply, and goes with the step" {
  var dispute = ready()
  take_step(edit dispute, :answer, 2)
  expect dispute.set_reply_due(march(9)) fails Refusal.wrong_stage
  take_step(edit dispute, :escalate, 5)
  expect dispute.set_reply_due(march(5).plus_days(each(-1, 1_000))) fails Refusal.bad_due_date
  dispute.set_reply_due(march(6))
  expect take_step(edit dispute, :answer, 7) fails Refusal.past_deadline
  take_step(edit dispute, :answer, 6)
  expect dispute.set_reply_due(none) fails Refusal.already_sent
  dispute.take_back()
  expect state_on(dispute, 7).1 == march(6)
  dispute.take_back()
  take_step(edit dispute, :escalate, 5)
  expect state_on(dispute, 7).1 == march(10)
}
