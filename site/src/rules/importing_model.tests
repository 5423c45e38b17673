// A plain model of an import, written from README.md, and the test that compares the two.
import json
import time { Date }
import ./desk { Desk }
import ./dispute { DisputeId, Facts }
import ./helpers {
  code, days_ago, facts_of, gather_a_set, march, not_received, small_book, with_header,
}
import ./importing { Effect, import_rows, preview }
import ./ledger { Usd }
import ./notice_file { read_rows }
import ./rulebook { Reason }
import ./standing { Step }

// Days are counted from February 22, so today is day 7. There are few references, numbers and
// amounts, so that rows often meet.
type Reference = Int where 0 <= it <= 1
type Number = Int where 0 <= it <= 19
type Tens = Int where 0 <= it <= 4
type Day = Int where 0 <= it <= 8
type Happening = came | refund | escalation | decision

data Drawn {
  number: Number,
  reference: Reference,
  what: Happening,
  day: Day,
  tens: Tens,
  due: Day?,
  is_quick: Bool,  // Its reason has 3 days to answer and 2 to reply, in place of 10 and 5.
}

type Move = import_file([Drawn; 6]) | enter(Drawn) | respond(Reference, Day) | take_back(Reference)

// A case is a list of these, which starts with its arrival. A response has no `what`.
data Event {
  what: Happening?,
  day: Int,
  dollars: Int,
  due: Int? = none,
  number: Int? = none,
  is_quick: Bool = false,
}

fn Drawn.dollars(self) -> Int {
  match @what {
    :came => @tens * 30
    :escalation => 0
    :refund | :decision => @tens * 10
  }
}

fn count_of(events: [Event], what: Happening?) -> Int { events.count(event => event.what == what) }

fn open_dollars(events: [Event]) -> Int {
  if count_of(events, :decision) > 0 { return 0 }
  events[0].dollars - events[1..].sum(event => event.dollars)
}

fn last_handover(events: [Event]) -> Int {
  events.filter(event => event.what != :refund).map(event => event.day).max() else 0
}

// Returns false if the desk's rules forbid it.
fn model_record(edit events: List<Event>, drawn: Drawn, number: Int?) -> Bool {
  var event = Event { what: drawn.what, day: drawn.day, dollars: drawn.dollars(), number }
  if drawn.what is :came | :escalation { event.due = drawn.due }
  if drawn.what == :came { event.is_quick = drawn.is_quick }
  if event.day > 7 or (event.due else 99) < event.day { return false }
  if events.is_empty() != (drawn.what == :came) { return false }
  if drawn.what is :came | :refund and event.dollars == 0 { return false }
  if drawn.what != :came {
    if drawn.what == :refund { event.day = max(event.day, last_handover(events)) }
    if event.day < last_handover(events) { return false }
    if open_dollars(events) == 0 or event.dollars > open_dollars(events) { return false }
    is_with_bank = count_of(events, none) == 1 and count_of(events, :escalation) == 0
    if drawn.what == :escalation and not is_with_bank { return false }
  }

  events.push(event)
  true
}

fn model_deadline(edit event: Event, its_days: Int, row: Drawn, rows_days: Int) {
  if row.due is none and event.due is not none { return }
  deadline: Int = row.due else (row.day + rows_days)
  if deadline < event.day {
    event.due = event.day
  } else if deadline < (event.due else (event.day + its_days)) {
    event.due = deadline
  } else if event.due is none {
    event.due = row.due
  }
}

fn model_row(edit cases: List<List<Event>>, drawn: Drawn) -> Str {
  for reference, events in cases {
    holder = events.first_where(event => event.number == drawn.number) else continue
    is_same =
      (reference, holder.what, holder.dollars) == (drawn.reference, drawn.what, drawn.dollars())
    return if is_same { "known" } else { "refused" }
  }

  if drawn.day > 7 { return "refused" }
  edit events = cases[drawn.reference]
  (responses, is_quick) = (count_of(events, none), events.first()?.is_quick == true)
  for edit event in events {
    if event.what != drawn.what or event.dollars != drawn.dollars() { continue }
    if event.number is not none { continue }
    event.number = drawn.number
    if drawn.what == :came and responses == 0 {
      model_deadline(
        edit event,
        if is_quick { 3 } else { 10 },
        drawn,
        if drawn.is_quick { 3 } else { 10 },
      )
    } else if drawn.what == :escalation and responses == 1 {
      days = if is_quick { 2 } else { 5 }
      model_deadline(edit event, days, drawn, days)
    }

    return "matched"
  }

  if model_record(edit events, drawn, drawn.number) { "taken" } else { "refused" }
}

fn model_file(edit cases: List<List<Event>>, rows: [Drawn]) -> List<Text> {
  var results = List.filled(rows.size, Text(""))
  for at, row in rows {
    if row.what == :came { results[at] = model_row(edit cases, row) }
  }

  for day in 0..=8 {
    for what in [Happening.refund, :escalation, :decision] {
      for at, row in rows {
        if row.day == day and row.what == what { results[at] = model_row(edit cases, row) }
      }
    }
  }

  results
}

// The rest of this file puts the same moves to a real desk, and reads it back as a model.
const quick = 6

fn desk_with_two_reasons() -> Desk {
  var desk = Desk(small_book())
  usual = copy desk.book.reason(not_received)
  desk.save_reason(none, Reason {
    ..usual,
    name: "Quick",
    days_to_answer: 3,
    days_to_reply: 2,
    codes: [],
  })

  desk
}

fn date_of(day: Int) -> Date { days_ago(7 - day) }

fn day_of(date: Date) -> Int { time.days_between(date_of(0), date) }

fn Drawn.line(self) -> Text {
  notice_type = ["new", "refund", "escalated", "decided"][Int(@what)]
  due = @due.map(day => "{date_of(day)}") else ""
  reason = if @is_quick { "Quick" } else { "13.1" }
  "N{@number},r{@reference},{notice_type},{date_of(@day)},{@dollars()},Toys,Cy,{reason},{due}"
}

fn id_of(desk: Desk, reference: Int) -> DisputeId? { desk.find_reference(code("R{reference}")) }

fn enter_by_hand(edit desk: Desk, reference: Int, event: Event) {
  (amount, day, due) = (Usd.units(event.dollars * 100), date_of(event.day), event.due.map(date_of))
  id = id_of(desk, reference) else {
    facts = Facts { ..facts_of(amount, day), reference: code("R{reference}"), answer_due: due }
    desk.add(if event.is_quick { Facts { ..facts, reason: quick } } else { facts }, 50, 0, march(1))
    return
  }

  step: Step = if event.what == :refund {
    :refund(amount)
  } else if event.what == :decision {
    :decide(amount)
  } else {
    :escalate
  }

  desk.change(id, :record(step, day), march(1))
  if due is not none { desk.change(id, :set_reply_due(due), march(1)) }
}

// The minutes are there to be charged by mistake.
fn respond(edit desk: Desk, id: DisputeId, day: Date) {
  var responded = copy desk
  gather_a_set(edit responded, id, march(1))
  responded.change(id, :enter_writing_minutes(5), march(1))
  responded.change(id, :record(:answer, day), march(1))
  desk = responded
}

fn events_of(desk: Desk, reference: Int) -> List<Event> {
  id = id_of(desk, reference) else return []
  dispute = desk.disputes[id]
  var events: List<Event> = [
    Event {
      what: :came,
      day: day_of(dispute.facts.received),
      dollars: dispute.facts.amount.units / 100,
      due: dispute.facts.answer_due.map(day_of),
      number: number_of(desk, id, none),
      is_quick: dispute.facts.reason == quick,
    },
  ]
  for at, entry in dispute.history {
    plain = Event {
      what: none,
      day: day_of(entry.day),
      dollars: 0,
      number: number_of(desk, id, at),
    }

    match entry.step {
      :refund(amount) => events.push(Event { ..plain, what: :refund, dollars: amount.units / 100 })
      :decide(won) => events.push(Event { ..plain, what: :decision, dollars: won.units / 100 })
      :escalate =>
        events.push(Event { ..plain, what: :escalation, due: dispute.reply_due.map(day_of) })
      :answer => events.push(plain)
      :gather | :ask_merchant(_) | :concede(_) => {}
    }
  }

  events
}

fn number_of(desk: Desk, id: DisputeId, step: Size?) -> Int? {
  (try desk.notice_for(id, step)).written[1..].to_int()
}

table result_of(effect: Effect) -> Text {
  :already_imported         => "known"
  :refused(_)               => "refused"
  :matched(_, _)            => "matched"
  :added(_) or :recorded(_) => "taken"
}

test "imports agree with a plain model, use none of the day, and change nothing when repeated" (
  moves: [Move; 24],
) {
  var desk = desk_with_two_reasons(), cases: List<List<Event>> = [[], []]
  for move in moves {
    match move {
      :import_file(rows) => {
        (lines, spent) = (rows.map(row => row.line()).join("\n"), desk.minutes_spent(march(1)))
        for outcome in preview(desk, read_rows(with_header(lines)), march(1)) {
          expect code(outcome.reference).key == "r{rows[outcome.line - 2].reference}"
        }

        expect import_rows(edit desk, lines).map(result_of) == model_file(edit cases, rows)
        expect desk.minutes_spent(march(1)) == spent
        var again = copy desk
        expect import_rows(edit again, lines).map(result_of) == model_file(edit cases, rows)
        expect again == desk
      }
      :enter(drawn) => if model_record(edit cases[drawn.reference], drawn, none) {
        enter_by_hand(edit desk, drawn.reference, cases[drawn.reference].last() else continue)
      }
      :respond(reference, day) => {
        respond(edit desk, id_of(desk, reference) else continue, date_of(day)) catch _ { continue }
        cases[reference].push(Event { what: none, day, dollars: 0 })
      }
      :take_back(reference) => {
        id = id_of(desk, reference) else continue
        step = desk.disputes[id].history.last()?.step else continue
        desk.change(id, :take_back, march(1))
        if step != :gather { _ = cases[reference].pop() }
      }
    }

    expect [events_of(desk, 0), events_of(desk, 1)] == cases
  }

  expect json.try_decode<Desk>(json.encode(desk)) == desk
}
