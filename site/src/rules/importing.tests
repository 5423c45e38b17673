import ./desk { CaseChange }
import ./helpers {
  code, days_ago, facts_of, first_file, march, photo, receipt, signature, small_book, tracking,
  with_header,
}
import ./ledger { Amount }
import ./notice_file { read_rows }
import ./weighing { minutes_spent }

// Returns the effects in the file's order.
fn import_rows(edit desk: Desk, lines: Str) -> List<Effect> {
  rows = read_rows(with_header(lines))
  shown = preview(desk, rows, march(1))
  confirm(edit desk, rows, shown, march(1))
  shown.sorted_by(outcome => outcome.line).map(outcome => outcome.effect)
}

fn forbidden(refusal: Refusal) -> Effect { :refused(:forbidden(refusal)) }

// Case 1001 is for $700, came on February 10, and has the reference H-7.
fn entered_by_hand() -> Desk {
  var desk = Desk(small_book())
  desk.add(Facts { ..facts_of(700.00, days_ago(19)), reference: code("H-7") }, 70, 0, march(1))
  desk
}

// It was answered on February 15.
fn answered() -> Desk {
  var desk = entered_by_hand()
  for kind in [receipt, tracking] {
    desk.change(1001, :mark(kind, :in_hand(days_ago(14))), days_ago(14))
  }

  desk.change(1001, :record(:answer, days_ago(14)), march(1))
  desk
}

test "new rows go first, and the others by date, then by type, then as they came" {
  rows = read_rows(with_header("""
    A,H-7,refund,someday,1,,,,
    B,H-7,decided,2027-02-20,1,,,,
    C,H-7,escalated,2027-02-20,,,,,
    D,H-7,refund,2027-02-20,2,,,,
    E,H-7,refund,2027-02-20,1,,,,
    F,R-1,new,2027-03-01,5,Toys,Cy,13.1,
    G,H-7,refund,2027-02-19,1,,,,
    H,R-2,new,2027-02-01,5,Toys,Cy,13.1,
    """))
  outcomes = preview(answered(), rows, march(1))
  expect outcomes.map(outcome => outcome.number).join("") == "FHGDECBA"
  expect outcomes.count(outcome => outcome.effect is :refused(_)) == 1
}

test "a number that the desk has is already imported, whatever else its row says" {
  var desk = entered_by_hand()
  effects = import_rows(edit desk, """
    n1,,junk,,,,,,
    N1,H-7,refund,2027-03-01,5,,,,
    ,H-7,refund,2027-03-01,5,,,,
    """)
  expect effects[0] == :already_imported and effects[2] == :refused(:blank(:notice))
  again = preview(desk, read_rows(with_header("N1,R-9,new,2027-03-01,5,Toys,Cy,13.1,")), march(1))
  expect again == [
    Outcome {
      line: 2,
      number: "N1",
      notice_type: "new",
      reference: "H-7",
      merchant: "Acme",
      effect: :already_imported,
    },
  ]
}

test "each refund that was entered by hand is matched once, from the earliest, even on a closed case" {
  var desk = entered_by_hand()
  for (amount, age) in [(Amount(50.00), 9), (600.00, 8), (50.00, 7)] {
    desk.change(1001, :record(:refund(amount), days_ago(age)), march(1))
  }

  before = copy desk.disputes
  expect import_rows(edit desk, """
    N1,H-7,refund,2027-03-01,50,,,,
    N2,H-7,refund,2027-03-01,50,,,,
    N3,H-7,refund,2027-03-01,50,,,,
    """)
    == [:matched(days_ago(9), none), :matched(days_ago(7), none), forbidden(:wrong_stage)]
  expect desk.disputes == before
}

test "a case is matched once, and not by a row that has a bad cell" {
  var desk = entered_by_hand()
  expect import_rows(edit desk, """
    N1,H-7,new,2027-02-09,700,Inn,Di,99.9,
    N2,h-7,new,2027-02-09,700,Inn,Di,13.1,
    N3,H-7,new,2027-02-09,700,Inn,Di,13.1,
    """)
    == [:refused(:no_reason_fits), :matched(days_ago(19), none), forbidden(:reference_in_use)]
  expect desk.disputes == entered_by_hand().disputes
}

type Obstacle = nothing | has_one | is_sent | is_too_early

test "a match fills in the answer's due date only if it's missing, and could still be entered" {
  obstacle = each(Obstacle.nothing, :has_one, :is_sent, :is_too_early)
  var desk = if obstacle == :is_sent { answered() } else { entered_by_hand() }
  facts = copy case_of(desk, 1001).facts
  if obstacle == :has_one {
    desk.change(1001, :correct(Facts { ..facts, answer_due: march(9) }), march(1))
  }

  due = if obstacle == :is_too_early { days_ago(20) } else { march(4) }
  filled_in: Date? = if obstacle == :nothing { due } else { none }
  expect import_rows(edit desk, "N1,H-7,new,2027-02-01,700,Inn,Di,13.1,{due}")
    == [:matched(days_ago(19), filled_in)]
  expect case_of(desk, 1001).facts
    == Facts { ..facts, answer_due: if obstacle == :has_one { march(9) } else { filled_in } }
}

test "a match fills in the reply's due date in the same way" {
  obstacle = each(Obstacle.nothing, :has_one, :is_sent, :is_too_early)
  var desk = answered()
  desk.change(1001, :record(:escalate, days_ago(2)), march(1))
  if obstacle == :has_one { desk.change(1001, :set_reply_due(march(9)), march(1)) }
  if obstacle == :is_sent { desk.change(1001, :record(:answer, march(1)), march(1)) }
  due = if obstacle == :is_too_early { days_ago(3) } else { march(4) }
  filled_in: Date? = if obstacle == :nothing { due } else { none }
  expect import_rows(edit desk, "N1,H-7,escalated,2027-02-20,9,,,,{due}")
    == [:matched(days_ago(2), filled_in)]
  expect case_of(desk, 1001).reply_due
    == if obstacle == :has_one { some(march(9)) } else { filled_in }
}

test "a decision is matched only by the same amount won" {
  var desk = answered()
  desk.change(1001, :record(:decide(450.00), march(1)), march(1))
  expect import_rows(
    edit desk,
    "N1,H-7,decided,2027-02-20,449,,,,\nN2,H-7,decided,2027-02-20,450,,,,",
  ) == [forbidden(:wrong_stage), :matched(march(1), none)]
}

test "a row that the desk's rules forbid changes nothing" {
  (line, refusal) = each(
    ("N,R-1,new,2027-03-01,0,Toys,Cy,13.1,", Refusal.no_amount),
    ("N,R-1,new,2027-03-01,5,Toys,Cy,13.1,2027-02-28", :bad_due_date),
    ("N,H-7,escalated,2027-03-01,,,,,2027-02-28", :bad_due_date),
    ("N,H-7,escalated,2027-02-14,,,,,", :too_early),
    ("N,H-7,decided,2027-02-14,5,,,,", :too_early),
    ("N,H-7,decided,2027-03-01,700.01,,,,", :more_than_open),
    ("N,H-7,refund,2027-03-01,0,,,,", :no_amount),
  )
  var desk = answered()
  expect import_rows(edit desk, line) == [forbidden(refusal)] and desk == answered()
}

test "an early refund takes the day of a reply, so that what was sent stays as it was" {
  var desk = answered()
  desk.change(1001, :record(:escalate, days_ago(4)), march(1))
  desk.change(1001, :record(:answer, days_ago(2)), march(1))
  expect import_rows(edit desk, "N1,H-7,refund,2027-02-01,100,,,,")
    == [:recorded(StepNotice { step: :refund(100.00), day: days_ago(2) })]
  expect case_of(desk, 1001).ledger_at_last_response()?.open == 700.00
}

test "confirming is refused if a row would now do anything else, but not for another change" {
  var desk = entered_by_hand()
  rows = read_rows("{first_file}\nN4,H-7,refund,2027-02-12,100,,,,")
  shown = preview(desk, rows, march(1))
  desk.add(facts_of(5.00, march(1)), 50, 0, march(1))
  var answered_meanwhile = answered()
  expect confirm(edit answered_meanwhile, rows, shown, march(1)) fails Refusal.results_changed
  expect answered_meanwhile == answered()
  confirm(edit desk, rows, shown, march(1))
  expect desk.disputes.size == 4
}

test "a notice that ends a wait doesn't charge today for work that was free until then" {
  var desk = entered_by_hand()
  for change in [
    CaseChange.mark(receipt, :in_hand(march(1))),
    :mark(tracking, :in_hand(march(1))),
    :mark(photo, :in_hand(march(1))),
    :enter_gathering_minutes(signature, 7),
    :enter_writing_minutes(15),
    :record(:answer, days_ago(14)),
  ] {
    desk.change(1001, change, march(1))
  }

  expect minutes_spent(desk, march(1)) == 0
  notice_type = each("escalated", "decided", "refund")
  expect import_rows(edit desk, "N1,H-7,{notice_type},2027-03-01,700,,,,")[0] is :recorded(_)
  expect minutes_spent(desk, march(1)) == 0
  if notice_type == "escalated" {
    desk.change(1001, :enter_gathering_minutes(signature, 10), march(1))
    expect minutes_spent(desk, march(1)) == 3
  }
}
