import ./dispute { Facts }
import ./helpers {
  days_ago, facts_of, gather_a_set, march, not_received, receipt, small_book, tracking,
}
import ./hours { Hours }
import ./ledger { Amount }
import ./rulebook { Reason }

// Today is Friday the 12th. A case takes an hour, which is all that a weekday has, and is due ten
// days after it came.
fn desk_with_deadlines(cases: [(Amount, Int)]) -> Desk {
  var desk = Desk(small_book())
  desk.hours = Hours { usual: [60, 60, 60, 60, 60, 0, 0] }
  for (amount, due) in cases {
    desk.add(facts_of(amount, march(due - 10)), 50, 0, march(12))
  }

  desk
}

fn planned(desk: Desk) -> List<DisputeId> { make_plan(desk, march(12)).tasks.map(task => task.id) }

fn obstacles(desk: Desk) -> List<(DisputeId, Obstacle)> {
  make_plan(desk, march(12)).left_out.map(it => (it.id, it.obstacle))
}

expect planned(desk_with_deadlines([])).is_empty()

test "a case that's due over the weekend competes for Friday" {
  desk = desk_with_deadlines([(900.00, 15), (100.00, 12), (200.00, 14)])
  expect planned(desk) == [1003, 1001]
  expect obstacles(desk) == [(1002, :no_time)]
}

test "of two cases with one deadline, the one that gains more goes first" {
  expect planned(desk_with_deadlines([(100.00, 20), (900.00, 20)])) == [1002, 1001]
}

test "each case that's left out has its reason" {
  var desk = desk_with_deadlines([(900.00, 11), (30.00, 20), (30.02, 20), (900.00, 20)])
  desk.change(1004, :set_status(receipt, :unavailable), march(12))
  expect planned(desk) == [1003]
  expect obstacles(desk) == [(1001, :past_deadline), (1002, :not_worth_it), (1004, :no_evidence)]
}

test "a case that's with the merchant gives up its place" {
  var desk = desk_with_deadlines([(900.00, 14), (100.00, 14)])
  desk.hours.usual[5] = 30  // With no time on Saturday, it couldn't be left until then.
  expect planned(desk) == [1001]
  desk.change(1001, :record(:ask_merchant(march(13)), march(12)), march(12))
  expect planned(desk) == [1002] and obstacles(desk).is_empty()
}

test "the hour that an answer took today isn't planned again" {
  var desk = desk_with_deadlines([(900.00, 12), (100.00, 12)])
  gather_a_set(edit desk, 1001, march(12))
  expect planned(desk) == [1001]
  desk.change(1001, :record(:answer, march(12)), march(12))
  expect planned(desk).is_empty() and obstacles(desk) == [(1002, :no_time)]
  desk.hours.exception = (march(12), 120)
  expect planned(desk) == [1002]
}

type Upset = shorter_deadline | earlier_receipt | monday_off

test "a case is back from the merchant on Friday, if that has become its last working day" {
  var desk = desk_with_deadlines([(900.00, 15)])
  desk.change(1001, :record(:ask_merchant(march(15)), march(8)), march(8))
  expect planned(desk).is_empty()
  match each(Upset.shorter_deadline, :earlier_receipt, :monday_off) {
    :shorter_deadline => desk.save_reason(not_received, Reason {
      ..copy desk.book.reason(not_received),
      days_to_answer: 9,
    })
    :earlier_receipt => desk.change(1001, :correct(facts_of(900.00, march(4))), march(12))
    :monday_off => desk.hours.usual[0] = 0
  }

  expect planned(desk) == [1001]
}

test "the case that's put first leads, and the others are chosen for the time that's left" {
  var desk = desk_with_deadlines([(900.00, 15), (100.00, 12), (200.00, 16), (40.00, 22)])
  expect planned(desk) == [1002, 1001, 1003, 1004]
  desk.put_first(1004)
  expect planned(desk) == [1004, 1001, 1003] and obstacles(desk) == [(1002, :no_time)]
}

test "the case that's put first is planned even for nothing, or for a loss" {
  var desk = desk_with_deadlines([(900.00, 15), (each(30.00, 20.00), 20)])
  desk.put_first(1002)
  expect planned(desk) == [1002, 1001] and obstacles(desk).is_empty()
}

test "a case that's due before the first one is finished is left out" {
  var desk = desk_with_deadlines([(900.00, 12), (100.00, 20)])
  desk.change(1002, :set_status(tracking, :unavailable), march(12))
  desk.put_first(1002)
  expect planned(desk) == [1002] and obstacles(desk) == [(1001, :no_time)]
}

test "a case that's put first is left out for the first reason that fits, and never for its fee" {
  (due, has_receipt, obstacle) = each(
    (11, false, Obstacle.past_deadline),
    (14, false, Obstacle.no_evidence),
    (14, true, Obstacle.no_time),
  )
  var desk = desk_with_deadlines([(20.00, due), (900.00, 15)])
  desk.hours.exception = (march(12), 59)
  if not has_receipt {
    desk.change(1001, :set_status(receipt, :unavailable), march(12))
  }

  desk.put_first(1001)
  expect planned(desk) == [1002] and obstacles(desk) == [(1001, obstacle)]
}

test "a case that's put first gets no time while it's with others, and leads when it's back" {
  var desk = desk_with_deadlines([(900.00, 16), (100.00, 20)])
  desk.put_first(1002)
  desk.change(1002, :record(:ask_merchant(march(15)), march(12)), march(12))
  expect planned(desk) == [1001] and obstacles(desk).is_empty()
  gather_a_set(edit desk, 1002, march(12))
  expect planned(desk) == [1002, 1001]
  desk.change(1002, :record(:answer, march(12)), march(12))
  expect planned(desk) == [1001] and obstacles(desk).is_empty()
  desk.change(1002, :record(:escalate, march(12)), march(12))
  expect planned(desk) == [1002, 1001]
}

// Each case takes a whole day, so that few are needed. One fewer could be planned.
test "a desk that's too large is refused, even if putting a case first leaves few enough others" {
  var desk = Desk(small_book())
  desk.hours = Hours { usual: [1440; 7] }
  desk.save_reason(not_received, Reason {
    ..copy desk.book.reason(not_received),
    writing_minutes: 1410,
  })

  facts = Facts { ..facts_of(500.00, march(1)), answer_due: days_ago(-999) }
  for _ in 0..1_042 { desk.add(facts, 50, 0, march(1)) }
  if each(false, true) { desk.put_first(1001) }
  expect make_plan(desk, march(1)) fails TooLarge {}
}
