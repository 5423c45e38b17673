import ./dispute { Odds }
import ./helpers { facts_of, gather_a_set, march, small_book }
import ./hours { Hours }
import ./ledger
import ./standing { Step }

pub fn make_agenda(desk: Desk, today: Date, days_ahead: Size) -> Agenda {
  :planned(agenda) = outlook_for(desk, today, days_ahead) else panic("the tests' desks are small")
  agenda
}

fn describe(day: Day) -> Text {
  day.sittings.map(it => "{it.task.id}:{it.minutes}{if it.finishes { "" } else { "+" }}").join(" ")
}

test "a task that doesn't fit in Friday is finished on Monday" {
  var desk = Desk(small_book())
  desk.hours = Hours { usual: [80, 80, 80, 80, 100, 0, 0] }
  for _ in 0..4 { desk.add(facts_of(500.00, march(12)), 50, 0, march(12)) }
  agenda = make_agenda(desk, march(12), 5)
  expect describe(agenda.today) == "1001:60 1002:40+"
  expect agenda.coming.map(describe) == ["", "", "1002:20 1003:60", "1004:60", ""]
}

pub type Age = Int where 0 <= it <= 11
pub type ShortDay = Int where 0 <= it <= 100

data Drawn { dollars: u8, odds: Odds, age: Age, has_evidence: Bool, steps: [Step; 3] }

pub fn desk_with_week(week: [ShortDay; 7]) -> Desk {
  var desk = Desk(small_book())
  for day, minutes in week { desk.hours.usual[day] = minutes }
  desk
}

fn drawn_desk(cases: [Drawn], week: [ShortDay; 7]) -> Desk {
  var desk = desk_with_week(week)
  for drawn in cases {
    day = march(12 - drawn.age)
    id = desk.add(
      facts_of(ledger.Usd.units(5_000 + Int(drawn.dollars) * 100), day),
      drawn.odds,
      0,
      day,
    )
    if drawn.has_evidence { gather_a_set(edit desk, id, day) }

    for step in drawn.steps {
      desk.change(id, :record(step, day), day) catch _ { continue }
    }
  }

  desk
}

test "every task gets all its time by its deadline, and no case of ours is forgotten" (
  cases: List<Drawn>,
  week: [ShortDay; 7],
) {
  desk = drawn_desk(cases, week)
  agenda = make_agenda(desk, march(12), 10)
  for task in agenda.tasks {
    in_time = ([agenda.today] + agenda.coming).filter(day => day.date <= task.deadline)
    sittings = in_time.flat_map(day => day.sittings).filter(it => it.task.id == task.id)
    expect sittings.sum(it => it.minutes) == task.work.minutes
  }

  listed = agenda.tasks.map(it => it.id) + agenda.left_out.map(it => it.id)
  for id, dispute in desk.disputes {
    is_ours = desk.turn_of(dispute, march(12)) == :analyst
    expect listed.count(other => other == id) == if is_ours { 1 } else { 0 }
  }
}
