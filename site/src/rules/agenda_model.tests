// A plain model of the plan, written from README.md and `small_book`'s figures, and the tests that
// use it. Today is Friday the 12th, and a case may be up to a day late.
import time { Date }
import ./agenda { Age, ShortDay, Sitting, desk_with_week, make_agenda }
import ./desk { Desk }
import ./dispute { DisputeId, Odds }
import ./helpers { facts_of, march, receipt, signature, tracking }
import ./ledger
import ./plan { LeftOut, make_plan, minutes_left }
import ./weighing { work_for }

type Holding = missing | from_before | from_today | unavailable
type Story = untouched | with_merchant | answered_today | answered_on_receipt | escalated

data Sketch {
  dollars: u8,
  odds: Odds,
  age: Age,
  is_half_refunded: Bool,
  holdings: [Holding; 3],
  story: Story,
}

type Sketches = List<Sketch> where it.size <= 6

data Wanted { minutes: Int, due: Int, cents: Int }

// These are for the receipt, the tracking and the signature.
const gathering_minutes = [10, 20, 45]

fn Sketch.cents(self) -> Int { 20_000 + Int(@dollars) * 200 }

fn Sketch.has_answer(self) -> Bool {
  @story is :answered_on_receipt | :escalated or (@story == :answered_today and @age <= 10)
}

// A case that's been escalated was answered on the day that it came.
fn Sketch.was_sent_today(self) -> Bool {
  @has_answer() and (@story == :answered_today or @age == 0)
}

// A case that's been answered has its receipt and its tracking.
fn Sketch.holding(self, at: Size) -> Holding {
  if @has_answer() and at < 2 and @holdings[at] != :from_today {
    :from_before
  } else {
    @holdings[at]
  }
}

fn Sketch.minutes_for(self, held: Holding, kinds: [Size]) -> Int {
  kinds.sum(at => if @holding(at) == held { gathering_minutes[at] } else { 0 })
}

// What went out on an earlier day wasn't gathered today, though it may have been ticked today.
// An escalated case's signature is ticked after its answer, and so didn't go out.
fn Sketch.spent(self) -> Int {
  if @was_sent_today() { return @minutes_for(:from_today, [0, 1, 2]) + 30 }
  match @story {
    :answered_on_receipt => 0
    :escalated => @minutes_for(:from_today, [2])
    :untouched | :with_merchant | :answered_today => @minutes_for(:from_today, [0, 1, 2])
  }
}

fn later_minutes(week: [ShortDay; 7], due: Int) -> Int {
  var minutes = 0
  for day in 13..=due { minutes += week[(day - 1) % 7] }
  minutes
}

fn Sketch.is_waiting(self, week: [ShortDay; 7]) -> Bool {
  @story == :with_merchant and later_minutes(week, 22 - @age) > 0
}

fn Sketch.wanted(self, week: [ShortDay; 7]) -> Wanted? {
  due = if @story == :escalated { 17 - @age / 2 } else { 22 - @age }
  if due < 12 or @story is :answered_today | :answered_on_receipt or @holding(0) == :unavailable {
    return none
  }

  seconds = [1, 2].filter(at => @holding(at) != :unavailable)
  gathering = try seconds.map(at => @minutes_for(:missing, [0, at])).min()
  if @is_waiting(week) and gathering > 0 { return none }
  open = if @is_half_refunded { @cents() / 2 } else { @cents() }
  fee = if @story == :escalated { 200 * (100 - @odds) } else { 1_500 }
  Wanted { minutes: gathering + 30, due, cents: open * @odds / 100 - fee }
}

// Tries every choice of cases in every order. `spare` is what's left of today, and may be
// overdrawn.
fn most_cents(wanted: [Wanted], spare: Int, week: [ShortDay; 7]) -> Int {
  var most = 0
  for at, next in wanted {
    if next.minutes > spare + later_minutes(week, next.due) { continue }
    most = max(
      most,
      next.cents + most_cents(wanted[..at] + wanted[at + 1..], spare - next.minutes, week),
    )
  }

  most
}

// The model ends here, and the rest of this file calls the rules.
fn tick(edit desk: Desk, id: DisputeId, kind: Int, holding: Holding) {
  match holding {
    :missing => {}
    :from_before => desk.change(id, :set_status(kind, :in_hand(march(1))), march(12))
    :from_today => desk.change(id, :set_status(kind, :in_hand(march(12))), march(12))
    :unavailable => desk.change(id, :set_status(kind, :unavailable), march(12))
  }
}

fn enter(edit desk: Desk, sketch: Sketch, week: [ShortDay; 7]) {
  (received, today) = (march(12 - sketch.age), march(12))
  refunded = ledger.Usd.units(if sketch.is_half_refunded { sketch.cents() / 2 } else { 0 })
  id = desk.add(facts_of(ledger.Usd.units(sketch.cents()), received), sketch.odds, refunded, today)
  tick(edit desk, id, receipt, sketch.holding(0))
  tick(edit desk, id, tracking, sketch.holding(1))
  if sketch.story == :escalated {
    desk.change(id, :record(:answer, received), today)
    desk.change(id, :record(:escalate, march(12 - sketch.age / 2)), today)
  }

  tick(edit desk, id, signature, sketch.holding(2))
  if sketch.story == :answered_on_receipt {
    desk.change(id, :record(:answer, received), today)
  } else if sketch.story == :answered_today and sketch.has_answer() {
    desk.change(id, :record(:answer, today), today)
  } else if sketch.is_waiting(week) {
    desk.change(id, :record(:ask_merchant(march(13)), today), today)
  }
}

test "the agenda gains as much as a model that tries every order" (
  sketches: Sketches,
  week: [ShortDay; 7],
  time_today: u8,
) {
  var desk = desk_with_week(week)
  desk.hours.exception = (march(12), Int(time_today))
  for sketch in sketches { enter(edit desk, sketch, week) }
  agenda = make_agenda(desk, march(12), 10)
  for task in agenda.tasks {
    expect sketches[task.id - 1001].wanted(week)
      == Wanted { minutes: task.work.minutes, due: task.deadline.day, cents: task.gain.units }
  }

  spare = max(0, Int(time_today) - sketches.sum(sketch => sketch.spent()))
  wanted = sketches.filter_map(sketch => sketch.wanted(week))
  expect agenda.today.available == spare
  expect agenda.tasks.sum(task => task.gain.units) == most_cents(wanted, spare, week)
}

type Sketched { marked: Sketch, before: Few, after: Few }
type Few = List<Sketch> where it.size <= 3

fn Sketched.enter_all(self, edit desk: Desk, week: [ShortDay; 7]) -> DisputeId {
  for sketch in @before + [@marked] + @after { enter(edit desk, sketch, week) }
  1001 + @before.size
}

test "with a case put first, the agenda is that case and then the model's best of the others" (
  sketched: Sketched,
  week: [ShortDay; 7],
  time_today: u8,
) {
  var desk = desk_with_week(week)
  desk.hours.exception = (march(12), Int(time_today))
  id = sketched.enter_all(edit desk, week)
  usual = make_agenda(desk, march(12), 10)
  desk.put_first(id)
  agenda = make_agenda(desk, march(12), 10)

  spare = usual.today.available
  first = sketched.marked.wanted(week)
  if first is some(it) and it.minutes <= spare + later_minutes(week, it.due) {
    others = (sketched.before + sketched.after).filter_map(sketch => sketch.wanted(week))
    gained = it.cents + most_cents(others, spare - it.minutes, week)
    expect agenda.tasks.sum(task => task.gain.units) == gained
    expect agenda.cost_of_first.units == most_cents(others + [it], spare, week) - gained
    expect agenda.cost_of_first >= 0
    expect agenda.tasks[1..] == agenda.tasks[1..].sorted_by(task => (task.deadline, -task.gain))

    sittings = ([agenda.today] + agenda.coming).flat_map(day => day.sittings)
    own = sittings.count(sitting => sitting.task.id == id)
    expect sittings[..own].all(sitting => sitting.task.id == id)
    expect sittings[..own].sum(sitting => sitting.minutes) == it.minutes
  } else {
    expect agenda.today == usual.today and agenda.coming == usual.coming
    expect agenda.cost_of_first == 0
    expect agenda.left_out.map(left => left.id) == usual.left_out.map(left => left.id)
    expect not agenda.left_out.has(LeftOut { id, obstacle: :not_worth_it })
  }
}

// Works through a sitting in the order that its card lists, and records it.
fn follow(edit desk: Desk, sitting: Sitting, today: Date) {
  id = sitting.task.id
  dispute = copy (desk.disputes.get(id) else panic("no case is removed"))
  var minutes = sitting.minutes
  for kind in sitting.task.work.to_gather {
    done = dispute.evidence.piece(kind).progress.done
    needed = desk.book.kind(kind).minutes - done
    if minutes < needed {
      return desk.change(id, :enter_gathering_minutes(kind, done + minutes), today)
    }

    desk.change(id, :set_status(kind, :in_hand(today)), today)
    minutes -= needed
  }

  if sitting.finishes { return desk.change(id, :record(:answer, today), today) }
  desk.change(id, :enter_writing_minutes(dispute.writing_progress().done + minutes), today)
}

// Follows each day's plan, and expects the rest of it to fit the next day. Returns what's gained.
fn follow_every_plan(edit desk: Desk, week: [ShortDay; 7]) -> ledger.Usd {
  var gained: ledger.Usd = 0
  for day in 12..=22 {
    agenda = make_agenda(desk, march(day), 0)
    for sitting in agenda.today.sittings {
      follow(edit desk, sitting, march(day))
      if sitting.finishes { gained += sitting.task.gain }
    }

    expect minutes_left(desk, march(day)) == agenda.today.available - agenda.today.planned()
    var rest = 0
    for task in agenda.tasks {
      dispute = desk.disputes.get(task.id) else panic("no case is removed")
      if not dispute.standing.phase.is_ours { continue }
      rest += work_for(dispute, desk.book)?.minutes else panic("its evidence can still be had")
      expect task.deadline > march(day)
      expect rest
        <= minutes_left(desk, march(day + 1))
          + later_minutes(week, task.deadline.day)
          - later_minutes(week, day + 1)
    }
  }

  gained
}

test "if each day's plan is followed and recorded, the rest of it still fits the next day" (
  sketches: Sketches,
  week: [ShortDay; 7],
) {
  var desk = desk_with_week(week)
  for sketch in sketches { enter(edit desk, sketch, week) }
  promised = make_plan(desk, march(12)).tasks.sum(task => task.gain)

  // It can be more, since a case may come back from the merchant.
  expect follow_every_plan(edit desk, week) >= promised
}

test "the rest of the plan still fits the next day when a case has been put first" (
  sketched: Sketched,
  week: [ShortDay; 7],
) {
  var desk = desk_with_week(week)
  id = sketched.enter_all(edit desk, week)
  desk.put_first(id)
  promised = make_plan(desk, march(12)).tasks.sum(task => task.gain)
  is_away = desk.turn_of(desk.disputes[id], march(12)) == :merchant
  gained = follow_every_plan(edit desk, week)

  // No time is held for a case that's away, and this one goes first when it's back.
  expect is_away or gained >= promised
}
