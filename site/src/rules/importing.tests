import json
import ./desk { CaseChange }
import ./helpers {
  code, days_ago, facts_of, first_file, gather_a_set, gather_and_answer, march, not_received, photo,
  receipt, signature, small_book, tracking, with_header,
}
import ./ledger { Amount, Usd }
import ./notice_file { read_rows }
import ./rulebook { Reason }
import ./standing { Step }
import ./weighing { minutes_spent }

// Returns the effects in the file's order.
fn import_rows(edit desk: Desk, lines: Str) -> List<Effect> {
  rows = read_rows(with_header(lines))
  shown = preview(desk, rows, march(1))
  confirm(edit desk, rows, shown, march(1))
  shown.sorted_by(outcome => outcome.line).map(outcome => outcome.effect)
}

fn forbidden(refusal: Refusal) -> Effect { :refused(:forbidden(refusal)) }

// Case 1001 is for $700, came on February 10, and has the reference H-7.
fn entered_by_hand() -> Desk {
  var desk = Desk(small_book())
  desk.add(Facts { ..facts_of(700.00, days_ago(19)), reference: code("H-7") }, 70, 0, march(1))
  desk
}

// It was answered on February 15.
fn answered() -> Desk {
  var desk = entered_by_hand()
  gather_and_answer(edit desk, 1001, days_ago(14))
  desk
}

test "new rows go first, and the others by date, then by type, then as they came" {
  rows = read_rows(with_header("""
    A,H-7,refund,someday,1,,,,
    B,H-7,decided,2027-02-20,1,,,,
    C,H-7,escalated,2027-02-20,,,,,
    D,H-7,refund,2027-02-20,2,,,,
    E,H-7,refund,2027-02-20,1,,,,
    F,R-1,new,2027-03-01,5,Toys,Cy,13.1,
    G,H-7,refund,2027-02-19,1,,,,
    H,R-2,new,2027-02-01,5,Toys,Cy,13.1,
    """))
  outcomes = preview(answered(), rows, march(1))
  expect outcomes.map(outcome => outcome.number).join("") == "FHGDECBA"
  expect outcomes.count(outcome => outcome.effect is :refused(_)) == 1
}

fn number_in_use(reference: Code?) -> Effect { :refused(:number_in_use("Acme", reference)) }

test "a number that the desk has is already imported if its reference, type and amount agree" {
  var desk = answered()
  _ = import_rows(edit desk, """
    N1,H-7,new,2027-02-10,700,Inn,Di,13.1,
    N2,H-7,refund,2027-03-01,5,,,,
    N3,H-7,escalated,2027-03-01,695,,,,
    N4,H-7,decided,2027-03-01,5,,,,
    """)
  expect import_rows(edit desk, """
    n1,h-7,NEW,someday,700.00,,,99.9,never
    N2,H-7,refund,2027-03-09,5.0,,,,
    N3,H-7,escalated,,junk,,,,
    N4,H-7,decided,2027-02-01,5,,,,
    """)
    .all(effect => effect == :already_imported)
  expect import_rows(edit desk, """
    n1,,junk,,,,,,
    N1,H-7,new,2027-02-10,,Inn,Di,13.1,
    N2,H-7,decided,2027-03-01,5,,,,
    N3,H-8,escalated,2027-03-01,,,,,
    N4,H-7,decided,2027-03-01,6,,,,
    """)
    .all(effect => effect == number_in_use(code("H-7")))
  expect import_rows(edit desk, ",H-7,refund,2027-03-01,5,,,,") == [:refused(:blank(:notice))]
}

test "a row is compared with its case as that now stands" {
  var desk = entered_by_hand()
  row = "N1,H-7,new,2027-02-11,700,Inn,Di,13.1,"
  _ = import_rows(edit desk, row)
  (reference, amount) =
    each<(Code?, Amount)>((code("H-7"), 750.00), (code("H-8"), 700.00), (none, 700.00))
  desk.change(
    1001,
    :correct(Facts { ..copy case_of(desk, 1001).facts, reference, amount }),
    march(1),
  )
  expect import_rows(edit desk, row) == [number_in_use(reference)]
  if reference is some(now) {
    expect import_rows(edit desk, "N1,{now.written},new,2027-02-11,{amount},Inn,Di,13.1,")
      == [:already_imported]
  }
}

test "each refund that was entered by hand is matched once, from the earliest, even on a closed case" {
  var desk = entered_by_hand()
  for (amount, age) in [(Amount(50.00), 9), (600.00, 8), (50.00, 7)] {
    desk.change(1001, :record(:refund(amount), days_ago(age)), march(1))
  }

  before = copy desk.disputes
  expect import_rows(edit desk, """
    N1,H-7,refund,2027-03-01,50,,,,
    N2,H-7,refund,2027-03-01,50,,,,
    N3,H-7,refund,2027-03-01,50,,,,
    """)
    == [:matched(days_ago(9), none), :matched(days_ago(7), none), forbidden(:wrong_stage)]
  expect desk.disputes == before
}

test "a case is matched once, and not by a row that has a bad cell" {
  var desk = entered_by_hand()
  expect import_rows(edit desk, """
    N1,H-7,new,2027-02-09,700,Inn,Di,99.9,
    N2,h-7,new,2027-02-11,700,Inn,Di,13.1,
    N3,H-7,new,2027-02-09,700,Inn,Di,13.1,
    """)
    == [:refused(:no_reason_fits), :matched(days_ago(19), none), forbidden(:reference_in_use)]
  expect desk.disputes == entered_by_hand().disputes
}

type Entered = no_due_date | due_earlier | due_later | sent | closed

// Without a due date, the answer is due on February 20.
test "a match gives the answer the earlier due date, or one that was missing, until it's sent" {
  (entered, given, was, now) = each<(Entered, Date, Date?, Date)>(
    (:no_due_date, march(4), days_ago(9), march(4)),
    (:no_due_date, days_ago(20), days_ago(9), days_ago(19)),
    (:no_due_date, days_ago(-980), days_ago(9), days_ago(-980)),
    (:no_due_date, days_ago(-981), none, march(1)),
    (:due_earlier, march(4), none, march(1)),
    (:due_later, march(9), none, march(1)),
    (:due_later, march(4), march(9), march(4)),
    (:sent, days_ago(12), none, march(1)),
    (:closed, days_ago(12), days_ago(9), days_ago(12)),
  )
  var desk = if entered == :sent { answered() } else { entered_by_hand() }
  var facts = copy case_of(desk, 1001).facts
  if entered == :due_earlier { facts.answer_due = march(2) }
  if entered == :due_later { facts.answer_due = march(9) }
  desk.change(1001, :correct(facts), march(1))
  if entered == :closed {
    desk.change(1001, :record(:concede(700.00), march(1)), march(1))
  }

  expect import_rows(edit desk, "N1,H-7,new,2027-02-01,700,Inn,Di,13.1,{given}")
    == [:matched(days_ago(19), was.map(day => Redating { was: day, now, given }))]
  if was is not none { facts.answer_due = now }
  expect case_of(desk, 1001).facts == facts
}

// Without a due date, the reply is due on March 4.
test "a match changes the reply's due date in the same way" {
  (entered, given, was, now) = each<(Entered, Date, Date?, Date)>(
    (:no_due_date, march(4), march(4), march(4)),
    (:no_due_date, days_ago(3), march(4), days_ago(2)),
    (:due_earlier, march(4), none, march(1)),
    (:due_later, march(4), march(9), march(4)),
    (:sent, march(2), none, march(1)),
    (:closed, march(2), march(4), march(2)),
  )
  var desk = answered()
  desk.change(1001, :record(:escalate, days_ago(2)), march(1))
  match entered {
    :no_due_date => {}
    :due_earlier => desk.change(1001, :set_reply_due(march(2)), march(1))
    :due_later => desk.change(1001, :set_reply_due(march(9)), march(1))
    :sent => desk.change(1001, :record(:answer, march(1)), march(1))
    :closed => desk.change(1001, :record(:concede(700.00), march(1)), march(1))
  }

  before = case_of(desk, 1001).reply_due
  expect import_rows(edit desk, "N1,H-7,escalated,2027-02-20,9,,,,{given}")
    == [:matched(days_ago(2), was.map(day => Redating { was: day, now, given }))]
  expect case_of(desk, 1001).reply_due == if was is none { before } else { some(now) }
}

test "a case that's dated tomorrow, by a clock that was ahead, still takes an earlier deadline" {
  var desk = Desk(small_book())
  desk.add(Facts { ..facts_of(700.00, march(2)), reference: code("H-7") }, 70, 0, march(2))
  expect import_rows(edit desk, "N1,H-7,new,2027-02-25,700,Inn,Di,13.1,")
    == [:matched(march(2), Redating { was: march(12), now: march(7), given: march(7) })]
}

test "a decision is matched only by the same amount won" {
  var desk = answered()
  desk.change(1001, :record(:decide(450.00), march(1)), march(1))
  expect import_rows(
    edit desk,
    "N1,H-7,decided,2027-02-20,449,,,,\nN2,H-7,decided,2027-02-20,450,,,,",
  ) == [forbidden(:wrong_stage), :matched(march(1), none)]
}

test "a row that the desk's rules forbid changes nothing" {
  (line, refusal) = each(
    ("N,R-1,new,2027-03-01,0,Toys,Cy,13.1,", Refusal.no_amount),
    ("N,R-1,new,2027-03-01,5,Toys,Cy,13.1,2027-02-28", :bad_due_date),
    ("N,H-7,escalated,2027-03-01,,,,,2027-02-28", :bad_due_date),
    ("N,H-7,escalated,2027-02-14,,,,,", :too_early),
    ("N,H-7,decided,2027-02-14,5,,,,", :too_early),
    ("N,H-7,decided,2027-03-01,700.01,,,,", :more_than_open),
    ("N,H-7,refund,2027-03-01,0,,,,", :no_amount),
  )
  var desk = answered()
  expect import_rows(edit desk, line) == [forbidden(refusal)] and desk == answered()
}

test "an early refund takes the day of a reply, so that what was sent stays as it was" {
  var desk = answered()
  desk.change(1001, :record(:escalate, days_ago(4)), march(1))
  desk.change(1001, :record(:answer, days_ago(2)), march(1))
  expect import_rows(edit desk, "N1,H-7,refund,2027-02-01,100,,,,")
    == [:recorded(StepNotice { step: :refund(100.00), day: days_ago(2) })]
  expect case_of(desk, 1001).ledger_at_last_response()?.open == 700.00
}

test "confirming is refused if a row would now do anything else, but not for another change" {
  var desk = entered_by_hand()
  rows = read_rows("{first_file}\nN4,H-7,refund,2027-02-12,100,,,,")
  shown = preview(desk, rows, march(1))
  desk.add(facts_of(5.00, march(1)), 50, 0, march(1))
  var answered_meanwhile = answered()
  expect confirm(edit answered_meanwhile, rows, shown, march(1)) fails Refusal.results_changed
  expect answered_meanwhile == answered()
  confirm(edit desk, rows, shown, march(1))
  expect desk.disputes.size == 4
}

test "an import leaves the mark where it is, even on a case that it closes" {
  var desk = answered()
  desk.put_first(1001)
  effects = import_rows(edit desk, """
    A,R-1,new,2027-02-26,300,Rugs,Bo,13.1,
    B,H-7,escalated,2027-02-27,,,,,
    C,H-7,decided,2027-02-28,700,,,,
    """)
  expect effects is [:added(_), :recorded(_), :recorded(_)] and desk.first == 1001
}

test "a notice that ends a wait doesn't charge today for work that was free until then" {
  var desk = entered_by_hand()
  for change in [
    CaseChange.mark(receipt, :in_hand(march(1))),
    :mark(tracking, :in_hand(march(1))),
    :mark(photo, :in_hand(march(1))),
    :enter_gathering_minutes(signature, 7),
    :enter_writing_minutes(15),
    :record(:answer, days_ago(14)),
  ] {
    desk.change(1001, change, march(1))
  }

  expect minutes_spent(desk, march(1)) == 0
  notice_type = each("escalated", "decided", "refund")
  expect import_rows(edit desk, "N1,H-7,{notice_type},2027-03-01,700,,,,")[0] is :recorded(_)
  expect minutes_spent(desk, march(1)) == 0
  if notice_type == "escalated" {
    desk.change(1001, :enter_gathering_minutes(signature, 10), march(1))
    expect minutes_spent(desk, march(1)) == 3
  }
}

// Here is a model of an import, written from README.md. Its days are counted from February 22, so
// today is day 7. There are few references, numbers and amounts, so that rows often meet.
type Reference = Int where 0 <= it <= 1
type Number = Int where 0 <= it <= 19
type Tens = Int where 0 <= it <= 4
type Day = Int where 0 <= it <= 8
type Happening = came | refund | escalation | decision

data Drawn {
  number: Number,
  reference: Reference,
  what: Happening,
  day: Day,
  tens: Tens,
  due: Day?,
  is_quick: Bool,  // Its reason has 3 days to answer and 2 to reply, in place of 10 and 5.
}

type Move = import_file([Drawn; 6]) | enter(Drawn) | respond(Reference, Day) | take_back(Reference)

// A case is a list of these, which starts with its arrival. A response has no `what`.
data Event {
  what: Happening?,
  day: Int,
  dollars: Int,
  due: Int? = none,
  number: Int? = none,
  is_quick: Bool = false,
}

fn Drawn.dollars(self) -> Int {
  match @what {
    :came => @tens * 30
    :escalation => 0
    :refund | :decision => @tens * 10
  }
}

fn count_of(events: [Event], what: Happening?) -> Int { events.count(event => event.what == what) }

fn open_dollars(events: [Event]) -> Int {
  if count_of(events, :decision) > 0 { return 0 }
  events[0].dollars - events[1..].sum(event => event.dollars)
}

fn last_handover(events: [Event]) -> Int {
  events.filter(event => event.what != :refund).map(event => event.day).max() else 0
}

// Returns false if the desk's rules forbid it.
fn model_record(edit events: List<Event>, drawn: Drawn, number: Int?) -> Bool {
  var event = Event { what: drawn.what, day: drawn.day, dollars: drawn.dollars(), number }
  if drawn.what is :came | :escalation { event.due = drawn.due }
  if drawn.what == :came { event.is_quick = drawn.is_quick }
  if event.day > 7 or (event.due else 99) < event.day { return false }
  if events.is_empty() != (drawn.what == :came) { return false }
  if drawn.what is :came | :refund and event.dollars == 0 { return false }
  if drawn.what != :came {
    if drawn.what == :refund { event.day = max(event.day, last_handover(events)) }
    if event.day < last_handover(events) { return false }
    if open_dollars(events) == 0 or event.dollars > open_dollars(events) { return false }
    is_with_bank = count_of(events, none) == 1 and count_of(events, :escalation) == 0
    if drawn.what == :escalation and not is_with_bank { return false }
  }

  events.push(event)
  true
}

fn model_deadline(edit event: Event, its_days: Int, row: Drawn, rows_days: Int) {
  if row.due is none and event.due is not none { return }
  deadline: Int = row.due else (row.day + rows_days)
  if deadline < event.day {
    event.due = event.day
  } else if deadline < (event.due else (event.day + its_days)) {
    event.due = deadline
  } else if event.due is none {
    event.due = row.due
  }
}

fn model_row(edit cases: List<List<Event>>, drawn: Drawn) -> Str {
  for reference, events in cases {
    holder = events.first_where(event => event.number == drawn.number) else continue
    is_same =
      (reference, holder.what, holder.dollars) == (drawn.reference, drawn.what, drawn.dollars())
    return if is_same { "known" } else { "refused" }
  }

  if drawn.day > 7 { return "refused" }
  edit events = cases[drawn.reference]
  (responses, is_quick) = (count_of(events, none), events.first()?.is_quick == true)
  for edit event in events {
    if event.what != drawn.what or event.dollars != drawn.dollars() { continue }
    if event.number is not none { continue }
    event.number = drawn.number
    if drawn.what == :came and responses == 0 {
      model_deadline(
        edit event,
        if is_quick { 3 } else { 10 },
        drawn,
        if drawn.is_quick { 3 } else { 10 },
      )
    } else if drawn.what == :escalation and responses == 1 {
      days = if is_quick { 2 } else { 5 }
      model_deadline(edit event, days, drawn, days)
    }

    return "matched"
  }

  if model_record(edit events, drawn, drawn.number) { "taken" } else { "refused" }
}

fn model_file(edit cases: List<List<Event>>, rows: [Drawn]) -> List<Text> {
  var results = List.filled(rows.size, Text(""))
  for at, row in rows {
    if row.what == :came { results[at] = model_row(edit cases, row) }
  }

  for day in 0..=8 {
    for what in [Happening.refund, :escalation, :decision] {
      for at, row in rows {
        if row.day == day and row.what == what { results[at] = model_row(edit cases, row) }
      }
    }
  }

  results
}

// The rest of this file puts the same moves to a real desk, and reads it back as a model.
const quick = 6

fn desk_with_two_reasons() -> Desk {
  var desk = Desk(small_book())
  usual = copy desk.book.reason(not_received)
  desk.save_reason(none, Reason {
    ..usual,
    name: "Quick",
    days_to_answer: 3,
    days_to_reply: 2,
    codes: [],
  })

  desk
}

fn date_of(day: Int) -> Date { days_ago(7 - day) }

fn day_of(date: Date) -> Int { time.days_between(date_of(0), date) }

fn Drawn.line(self) -> Text {
  notice_type = ["new", "refund", "escalated", "decided"][Int(@what)]
  due = @due.map(day => "{date_of(day)}") else ""
  reason = if @is_quick { "Quick" } else { "13.1" }
  "N{@number},r{@reference},{notice_type},{date_of(@day)},{@dollars()},Toys,Cy,{reason},{due}"
}

fn id_of(desk: Desk, reference: Int) -> DisputeId? { desk.find_reference(code("R{reference}")) }

fn enter_by_hand(edit desk: Desk, reference: Int, event: Event) {
  (amount, day, due) = (Usd.units(event.dollars * 100), date_of(event.day), event.due.map(date_of))
  id = id_of(desk, reference) else {
    facts = Facts { ..facts_of(amount, day), reference: code("R{reference}"), answer_due: due }
    desk.add(if event.is_quick { Facts { ..facts, reason: quick } } else { facts }, 50, 0, march(1))
    return
  }

  step: Step = if event.what == :refund {
    :refund(amount)
  } else if event.what == :decision {
    :decide(amount)
  } else {
    :escalate
  }

  desk.change(id, :record(step, day), march(1))
  if due is not none { desk.change(id, :set_reply_due(due), march(1)) }
}

// The minutes are there to be charged by mistake.
fn respond(edit desk: Desk, id: DisputeId, day: Date) {
  var responded = copy desk
  gather_a_set(edit responded, id, march(1))
  responded.change(id, :enter_writing_minutes(5), march(1))
  responded.change(id, :record(:answer, day), march(1))
  desk = responded
}

fn events_of(desk: Desk, reference: Int) -> List<Event> {
  id = id_of(desk, reference) else return []
  dispute = case_of(desk, id)
  var events: List<Event> = [
    Event {
      what: :came,
      day: day_of(dispute.facts.received),
      dollars: dispute.facts.amount.units / 100,
      due: dispute.facts.answer_due.map(day_of),
      number: number_of(desk.notice_for(id, none)),
      is_quick: dispute.facts.reason == quick,
    },
  ]
  for at, entry in dispute.history {
    plain = Event {
      what: none,
      day: day_of(entry.day),
      dollars: 0,
      number: number_of(desk.notice_for(id, at)),
    }

    match entry.step {
      :refund(amount) => events.push(Event { ..plain, what: :refund, dollars: amount.units / 100 })
      :decide(won) => events.push(Event { ..plain, what: :decision, dollars: won.units / 100 })
      :escalate =>
        events.push(Event { ..plain, what: :escalation, due: dispute.reply_due.map(day_of) })
      :answer => events.push(plain)
      :gather | :ask_merchant(_) | :concede(_) => {}
    }
  }

  events
}

fn number_of(notice: Code?) -> Int? { (try notice).written[1..].to_int() }

table result_of(effect: Effect) -> Text {
  :already_imported         => "known"
  :refused(_)               => "refused"
  :matched(_, _)            => "matched"
  :added(_) or :recorded(_) => "taken"
}

test "imports agree with a plain model, use none of the day, and change nothing when repeated" (
  moves: [Move; 24],
) {
  var desk = desk_with_two_reasons(), cases: List<List<Event>> = [[], []]
  for move in moves {
    match move {
      :import_file(rows) => {
        (lines, spent) = (rows.map(row => row.line()).join("\n"), minutes_spent(desk, march(1)))
        for outcome in preview(desk, read_rows(with_header(lines)), march(1)) {
          expect code(outcome.reference).key == "r{rows[outcome.line - 2].reference}"
        }

        expect import_rows(edit desk, lines).map(result_of) == model_file(edit cases, rows)
        expect minutes_spent(desk, march(1)) == spent
        var again = copy desk
        expect import_rows(edit again, lines).map(result_of) == model_file(edit cases, rows)
        expect again == desk
      }
      :enter(drawn) => if model_record(edit cases[drawn.reference], drawn, none) {
        enter_by_hand(edit desk, drawn.reference, cases[drawn.reference].last() else continue)
      }
      :respond(reference, day) => {
        respond(edit desk, id_of(desk, reference) else continue, date_of(day)) catch _ { continue }
        cases[reference].push(Event { what: none, day, dollars: 0 })
      }
      :take_back(reference) => {
        id = id_of(desk, reference) else continue
        step = case_of(desk, id).history.last()?.step else continue
        desk.change(id, :take_back, march(1))
        if step != :gather { _ = cases[reference].pop() }
      }
    }

    expect [events_of(desk, 0), events_of(desk, 1)] == cases
  }

  expect json.try_decode<Desk>(json.encode(desk)) == desk
}
