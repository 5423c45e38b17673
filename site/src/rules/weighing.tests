import ./desk { Desk }
import ./helpers { facts_of, march, receipt, small_book, tracking }

pub fn weigh(desk: Desk) -> (Stakes, Work?) {
  dispute = desk.disputes.get(1001) else panic("the test adds it")
  (stakes_of(dispute, desk.reason_for(dispute)), work_for(dispute, desk.book))
}

test "an answer's fee is certain, and an arbitration's is weighed by the odds of losing" {
  var desk = Desk(small_book())
  id = desk.add(facts_of(1_000.01, march(1)), 70, 200.00, march(1))
  expect weigh(desk).0 == Stakes { recovery: 560.01, fee: 15.00 }
  expect weigh(desk).1 == Work { to_gather: [receipt, tracking], minutes: 60 }

  desk.change(id, :set_status(receipt, :in_hand(march(1))), march(1))
  expect weigh(desk).1 == Work { to_gather: [tracking], minutes: 50 }
  desk.change(id, :set_status(tracking, :in_hand(march(2))), march(2))
  desk.change(id, :record(:answer, march(2)), march(2))
  expect [1, 2, 3].map(day => desk.minutes_spent(march(day))) == [10, 50, 0]

  desk.change(id, :record(:escalate, march(3)), march(3))
  desk.change(id, :record(:concede(300.01), march(3)), march(3))
  expect weigh(desk).0 == Stakes { recovery: 350.00, fee: 60.00 }
}
