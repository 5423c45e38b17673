import ./case_change { CaseChange }
import ./helpers {
  code, days_ago, facts_of, first_file, gather_and_answer, march, photo, receipt, signature,
  small_book, tracking, with_header,
}
import ./ledger { Amount }
import ./notice_file { read_rows }

// Returns the effects in the file's order.
pub fn import_rows(edit desk: Desk, lines: Str) -> List<Effect> {
  rows = read_rows(with_header(lines))
  shown = preview(desk, rows, march(1))
  confirm(edit desk, rows, shown, march(1))
  shown.sorted_by(outcome => outcome.line).map(outcome => outcome.effect)
}

fn forbidden(refusal: Refusal) -> Effect { :refused(:forbidden(refusal)) }

// Case 1001 is for $700, came on February 10, and has the reference H-7.
fn entered_by_hand() -> Desk {
  var desk = Desk(small_book())
  desk.add(Facts { ..facts_of(700.00, days_ago(19)), reference: code("H-7") }, 70, 0, march(1))
  desk
}

// It was answered on February 15.
fn answered() -> Desk {
  var desk = entered_by_hand()
  gather_and_answer(edit desk, 1001, days_ago(14))
  desk
}

test "new rows go first, and the others by date, then by type, then as they came" {
  rows = read_rows(with_header("""
    A,H-7,refund,someday,1,,,,
    B,H-7,decided,2027-02-20,1,,,,
    C,H-7,escalated,2027-02-20,,,,,
    D,H-7,refund,2027-02-20,2,,,,
    E,H-7,refund,2027-02-20,1,,,,
    F,R-1,new,2027-03-01,5,Toys,Cy,13.1,
    G,H-7,refund,2027-02-19,1,,,,
    H,R-2,new,2027-02-01,5,Toys,Cy,13.1,
    """))
  outcomes = preview(answered(), rows, march(1))
  expect outcomes.map(outcome => outcome.number).join("") == "FHGDECBA"
  expect outcomes.count(outcome => outcome.effect is :refused(_)) == 1
}

fn number_in_use(reference: Code?) -> Effect { :refused(:number_in_use("Acme", reference)) }

test "a number that the desk has is already imported if its reference, type and amount agree" {
  var desk = answered()
  _ = import_rows(edit desk, """
    N1,H-7,new,2027-02-10,700,Inn,Di,13.1,
    N2,H-7,refund,2027-03-01,5,,,,
    N3,H-7,escalated,2027-03-01,695,,,,
    N4,H-7,decided,2027-03-01,5,,,,
    """)
  expect import_rows(edit desk, """
    n1,h-7,NEW,someday,700.00,,,99.9,never
    N2,H-7,refund,2027-03-09,5.0,,,,
    N3,H-7,escalated,,junk,,,,
    N4,H-7,decided,2027-02-01,5,,,,
    """)
    .all(effect => effect == :already_imported)
  expect import_rows(edit desk, """
    n1,,junk,,,,,,
    N1,H-7,new,2027-02-10,,Inn,Di,13.1,
    N2,H-7,decided,2027-03-01,5,,,,
    N3,H-8,escalated,2027-03-01,,,,,
    N4,H-7,decided,2027-03-01,6,,,,
    """)
    .all(effect => effect == number_in_use(code("H-7")))
  expect import_rows(edit desk, ",H-7,refund,2027-03-01,5,,,,") == [:refused(:blank(:notice))]
}

test "a row is compared with its case as that now stands" {
  var desk = entered_by_hand()
  row = "N1,H-7,new,2027-02-11,700,Inn,Di,13.1,"
  _ = import_rows(edit desk, row)
  (reference, amount) =
    each<(Code?, Amount)>((code("H-7"), 750.00), (code("H-8"), 700.00), (none, 700.00))
  desk.change(
    1001,
    :correct(Facts { ..copy case_of(desk, 1001).facts, reference, amount }),
    march(1),
  )
  expect import_rows(edit desk, row) == [number_in_use(reference)]
  if reference is some(now) {
    expect import_rows(edit desk, "N1,{now.written},new,2027-02-11,{amount},Inn,Di,13.1,")
      == [:already_imported]
  }
}

test "each refund that was entered by hand is matched once, from the earliest, even on a closed case" {
  var desk = entered_by_hand()
  for (amount, age) in [(Amount(50.00), 9), (600.00, 8), (50.00, 7)] {
    desk.change(1001, :record(:refund(amount), days_ago(age)), march(1))
  }

  before = copy desk.disputes
  expect import_rows(edit desk, """
    N1,H-7,refund,2027-03-01,50,,,,
    N2,H-7,refund,2027-03-01,50,,,,
    N3,H-7,refund,2027-03-01,50,,,,
    """)
    == [:matched(days_ago(9), none), :matched(days_ago(7), none), forbidden(:wrong_stage)]
  expect desk.disputes == before
}

test "a case is matched once, and not by a row that has a bad cell" {
  var desk = entered_by_hand()
  expect import_rows(edit desk, """
    N1,H-7,new,2027-02-09,700,Inn,Di,99.9,
    N2,h-7,new,2027-02-11,700,Inn,Di,13.1,
    N3,H-7,new,2027-02-09,700,Inn,Di,13.1,
    """)
    == [:refused(:no_reason_fits), :matched(days_ago(19), none), forbidden(:reference_in_use)]
  expect desk.disputes == entered_by_hand().disputes
}

type Entered = no_due_date | due_earlier | due_later | sent | closed

// Without a due date, the answer is due on February 20.
test "a match gives the answer the earlier due date, or one that was missing, until it's sent" {
  (entered, given, was, now) = each<(Entered, Date, Date?, Date)>(
    (:no_due_date, march(4), days_ago(9), march(4)),
    (:no_due_date, days_ago(20), days_ago(9), days_ago(19)),
    (:no_due_date, days_ago(-980), days_ago(9), days_ago(-980)),
    (:no_due_date, days_ago(-981), none, march(1)),
    (:due_earlier, march(4), none, march(1)),
    (:due_later, march(9), none, march(1)),
    (:due_later, march(4), march(9), march(4)),
    (:sent, days_ago(12), none, march(1)),
    (:closed, days_ago(12), days_ago(9), days_ago(12)),
  )
  var desk = if entered == :sent { answered() } else { entered_by_hand() }
  var facts = copy case_of(desk, 1001).facts
  if entered == :due_earlier { facts.answer_due = march(2) }
  if entered == :due_later { facts.answer_due = march(9) }
  desk.change(1001, :correct(facts), march(1))
  if entered == :closed {
    desk.change(1001, :record(:concede(700.00), march(1)), march(1))
  }

  expect import_rows(edit desk, "N1,H-7,new,2027-02-01,700,Inn,Di,13.1,{given}")
    == [:matched(days_ago(19), was.map(day => Redating { was: day, now, given }))]
  if was is not none { facts.answer_due = now }
  expect case_of(desk, 1001).facts == facts
}

// Without a due date, the reply is due on March 4.
test "a match changes the reply's due date in the same way" {
  (entered, given, was, now) = each<(Entered, Date, Date?, Date)>(
    (:no_due_date, march(4), march(4), march(4)),
    (:no_due_date, days_ago(3), march(4), days_ago(2)),
    (:due_earlier, march(4), none, march(1)),
    (:due_later, march(4), march(9), march(4)),
    (:sent, march(2), none, march(1)),
    (:closed, march(2), march(4), march(2)),
  )
  var desk = answered()
  desk.change(1001, :record(:escalate, days_ago(2)), march(1))
  match entered {
    :no_due_date => {}
    :due_earlier => desk.change(1001, :set_reply_due(march(2)), march(1))
    :due_later => desk.change(1001, :set_reply_due(march(9)), march(1))
    :sent => desk.change(1001, :record(:answer, march(1)), march(1))
    :closed => desk.change(1001, :record(:concede(700.00), march(1)), march(1))
  }

  before = case_of(desk, 1001).reply_due
  expect import_rows(edit desk, "N1,H-7,escalated,2027-02-20,9,,,,{given}")
    == [:matched(days_ago(2), was.map(day => Redating { was: day, now, given }))]
  expect case_of(desk, 1001).reply_due == if was is none { before } else { some(now) }
}

test "a case that's dated tomorrow, by a clock that was ahead, still takes an earlier deadline" {
  var desk = Desk(small_book())
  desk.add(Facts { ..facts_of(700.00, march(2)), reference: code("H-7") }, 70, 0, march(2))
  expect import_rows(edit desk, "N1,H-7,new,2027-02-25,700,Inn,Di,13.1,")
    == [:matched(march(2), Redating { was: march(12), now: march(7), given: march(7) })]
}

test "a decision is matched only by the same amount won" {
  var desk = answered()
  desk.change(1001, :record(:decide(450.00), march(1)), march(1))
  expect import_rows(
    edit desk,
    "N1,H-7,decided,2027-02-20,449,,,,\nN2,H-7,decided,2027-02-20,450,,,,",
  ) == [forbidden(:wrong_stage), :matched(march(1), none)]
}

test "a row that the desk's rules forbid changes nothing" {
  (line, refusal) = each(
    ("N,R-1,new,2027-03-01,0,Toys,Cy,13.1,", Refusal.no_amount),
    ("N,R-1,new,2027-03-01,5,Toys,Cy,13.1,2027-02-28", :bad_due_date),
    ("N,H-7,escalated,2027-03-01,,,,,2027-02-28", :bad_due_date),
    ("N,H-7,escalated,2027-02-14,,,,,", :too_early),
    ("N,H-7,decided,2027-02-14,5,,,,", :too_early),
    ("N,H-7,decided,2027-03-01,700.01,,,,", :more_than_open),
    ("N,H-7,refund,2027-03-01,0,,,,", :no_amount),
  )
  var desk = answered()
  expect import_rows(edit desk, line) == [forbidden(refusal)] and desk == answered()
}

test "an early refund takes the day of a reply, so that what was sent stays as it was" {
  var desk = answered()
  desk.change(1001, :record(:escalate, days_ago(4)), march(1))
  desk.change(1001, :record(:answer, days_ago(2)), march(1))
  expect import_rows(edit desk, "N1,H-7,refund,2027-02-01,100,,,,")
    == [:recorded(StepNotice { step: :refund(100.00), day: days_ago(2) })]
  expect case_of(desk, 1001).ledger_at_last_response()?.open == 700.00
}

test "confirming is refused if a row would now do anything else, but not for another change" {
  var desk = entered_by_hand()
  rows = read_rows("{first_file}\nN4,H-7,refund,2027-02-12,100,,,,")
  shown = preview(desk, rows, march(1))
  desk.add(facts_of(5.00, march(1)), 50, 0, march(1))
  var answered_meanwhile = answered()
  expect confirm(edit answered_meanwhile, rows, shown, march(1)) fails Refusal.results_changed
  expect answered_meanwhile == answered()
  confirm(edit desk, rows, shown, march(1))
  expect desk.disputes.size == 4
}

test "an import leaves the mark where it is, even on a case that it closes" {
  var desk = answered()
  desk.put_first(1001)
  effects = import_rows(edit desk, """
    A,R-1,new,2027-02-26,300,Rugs,Bo,13.1,
    B,H-7,escalated,2027-02-27,,,,,
    C,H-7,decided,2027-02-28,700,,,,
    """)
  expect effects is [:added(_), :recorded(_), :recorded(_)] and desk.first == 1001
}

test "a notice that ends a wait doesn't charge today for work that was free until then" {
  var desk = entered_by_hand()
  for change in [
    CaseChange.set_status(receipt, :in_hand(march(1))),
    :set_status(tracking, :in_hand(march(1))),
    :set_status(photo, :in_hand(march(1))),
    :enter_gathering_minutes(signature, 7),
    :enter_writing_minutes(15),
    :record(:answer, days_ago(14)),
  ] {
    desk.change(1001, change, march(1))
  }

  expect desk.minutes_spent(march(1)) == 0
  notice_type = each("escalated", "decided", "refund")
  expect import_rows(edit desk, "N1,H-7,{notice_type},2027-03-01,700,,,,")[0] is :recorded(_)
  expect desk.minutes_spent(march(1)) == 0
  if notice_type == "escalated" {
    desk.change(1001, :enter_gathering_minutes(signature, 10), march(1))
    expect desk.minutes_spent(march(1)) == 3
  }
}
