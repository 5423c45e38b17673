import ./helpers { march }

test "a case goes through every stage, and its clock restarts when it changes hands" {
  var standing = Standing(100.00, march(1))
  steps: List<(Step, Int, Phase, Int)> = [
    (:gather, 2, :gathering, 1),
    (:refund(10.00), 3, :gathering, 1),
    (:answer, 4, :answered, 4),
    (:escalate, 9, :escalated, 9),
    (:concede(5.00), 10, :escalated, 9),
    (:answer, 11, :in_arbitration, 11),
    (:decide(60.00), 20, :decided, 20),
  ]
  for (step, day, phase, since) in steps {
    standing = standing.after(step, march(day))
    expect (standing.phase, standing.since) == (phase, march(since))
  }

  expect standing.ledger.won == 60.00 and standing.ledger.lost == 25.00
}

test "refunding or conceding all that's open closes the case for good" {
  closed =
    Standing(100.00, march(1)).after(each(Step.refund(100.00), Step.concede(100.00)), march(2))
  expect closed.phase == :decided and closed.since == march(2)
  expect closed.after(:decide(0), march(3)) fails Refusal.wrong_stage
}

test "steps that make no sense are refused" {
  fresh = Standing(100.00, march(5))
  expect Standing(0, march(5)) fails Refusal.no_amount
  expect fresh.after(:escalate, march(5)) fails Refusal.wrong_stage
  expect fresh.after(:answer, march(5)).after(:answer, march(5)) fails Refusal.wrong_stage
  expect fresh.after(:answer, march(4)) fails Refusal.too_early
  expect fresh.after(:refund(0), march(5)) fails Refusal.no_amount
  expect fresh.after(:concede(100.01), march(5)) fails Refusal.more_than_open
  expect fresh.after(:decide(100.01), march(5)) fails Refusal.more_than_open
}
