// Lays the plan's tasks out over the days, so that each day gets no more than it has time for.
import time { Date }
import ./desk { Desk }
import ./dispute { DisputeId }
import ./hours
import ./ledger { Usd }
import ./plan { LeftOut, Plan, Task, make_plan, minutes_left, minutes_until }

// One day's share of a task.
pub data Sitting { task: Task, minutes: Size, finishes: Bool }

pub type Day {
  pub readonly key date: Date,
  pub readonly available: Size,
  pub readonly sittings: List<Sitting>,
}
  claim @sittings.sum(sitting => sitting.minutes) <= @available

pub fn Day.planned(self) -> Int { @sittings.sum(sitting => sitting.minutes) }

spec fn Day.minutes_for(self, id: DisputeId) -> Int {
  @sittings.sum(sitting => if sitting.task.id == id { sitting.minutes } else { 0 })
}

spec fn Day.gives_way_to(self, task: Task, needed: Int) -> Bool {
  @minutes_for(task.id) == min(needed, @available)
    and every at, sitting in @sittings { sitting.task.id != task.id or at == 0 }
}

pub data Agenda {
  today: Day,
  coming: List<Day>,
  tasks: List<Task>,
  left_out: List<LeftOut>,
  cost_of_first: Usd,
}

// What the screens can say of the days ahead.
pub type Outlook = planned(Agenda) | too_large

pub fn outlook_for(desk: Desk, today: Date, days_ahead: Size) -> Outlook {
  claim (result == :too_large) == (make_plan(desk, today) fails)
  claim if result is :planned(agenda) {
    agenda == lay_out(make_plan(desk, today), desk, today, days_ahead)
  }

  proposal = make_plan(desk, today) catch _ { return :too_large }
  :planned(lay_out(proposal, desk, today, days_ahead))
}

fn lay_out(proposal: Plan, desk: Desk, today: Date, days_ahead: Size) -> Agenda {
  proved require proposal.is_workable(desk, today)
  proved require every at, task in proposal.tasks { task.id != desk.first or at == 0 }
  claim every sitting in result.today.sittings { plan.deserves_time(sitting.task, desk, today) }
  claim every day in result.coming {
    every sitting in day.sittings { plan.deserves_time(sitting.task, desk, today) }
  }

  claim result.today.planned() <= desk.hours.minutes_on(today)
  claim every day in result.coming { day.planned() <= desk.hours.minutes_on(day.date) }
  claim result.tasks == proposal.tasks and result.left_out == proposal.left_out
  claim result.cost_of_first == proposal.cost_of_first
  claim result.today.date == today
  claim every at, day in result.coming { today.plus_days(at + 1) == day.date }
  claim result.coming.size == days_ahead or today.plus_days(days_ahead) is none

  // Today is full, unless the work runs out.
  claim result.today.planned() == min(minutes_left(desk, today), minutes_of(result.tasks))

  // By its deadline, each task has had just the time that it needs, and it gets none afterward.
  claim every task in result.tasks {
    if task.deadline == today { result.today.minutes_for(task.id) == task.work.minutes }
  }

  claim meets_deadlines(result.tasks, result.today, result.coming)

  // The case that's put first has every minute until it's done, and heads each day that it's in.
  claim every task in result.tasks {
    if task.id == desk.first { goes_first(task, result.today, result.coming) }
  }

  proof listed_once(proposal.tasks)
  day_one = fill_day(proposal.tasks, today, 0, minutes_left(desk, today))
  var coming = List<Day>(), worked = day_one.available
  for passed in 0..days_ahead {
    invariant coming.size == passed
    invariant today.plus_days(coming.size) is some(last)
      and worked == minutes_until(last, desk, today)
    invariant every at, task in proposal.tasks {
      day_one.minutes_for(task.id) + coming.sum(day => day.minutes_for(task.id))
        == progress(proposal.tasks, at, worked)
    }

    // Each day so far has finished whatever was due by then.
    invariant meets_deadlines(proposal.tasks, day_one, coming)
    invariant if proposal.tasks.first() is some(task) { goes_first(task, day_one, coming) }

    date = today.plus_days(passed + 1) else break
    proof hours.adds_a_day(desk.hours, today, today.plus_days(passed) else today, date)
    spec earlier = coming
    coming.push(fill_day(proposal.tasks, date, worked, desk.hours.minutes_on(date)))
    worked += desk.hours.minutes_on(date)
    proof due_tasks_are_done(proposal.tasks, desk, today, date)
    prove worked == minutes_until(date, desk, today)
    prove every at, task in proposal.tasks {
      day_one.minutes_for(task.id) + coming.sum(day => day.minutes_for(task.id))
        == progress(proposal.tasks, at, worked)
    }

    prove finishes_what_is_due(proposal.tasks, day_one, coming, date)
    proof one_more_day(proposal.tasks, day_one, earlier, coming[passed])
    proof still_goes_first(proposal.tasks, day_one, earlier, coming[passed])
  }

  Agenda {
    today: day_one,
    coming,
    tasks: proposal.tasks,
    left_out: proposal.left_out,
    cost_of_first: proposal.cost_of_first,
  }
}

// The tasks are laid end to end, and the day takes the stretch that follows the first `worked`
// minutes.
fn fill_day(tasks: [Task], date: Date, worked: Size, available: Size) -> Day {
  proved require are_distinct(tasks)
  claim result.date == date and result.available == available
  claim every sitting in result.sittings { tasks.has(sitting.task) }
  claim result.planned() == max(0, min(available, minutes_of(tasks) - worked))
  claim every at, task in tasks {
    result.minutes_for(task.id)
      == progress(tasks, at, worked + available) - progress(tasks, at, worked)
  }

  claim if tasks.first() is some(task) {
    result.gives_way_to(task, task.work.minutes - progress(tasks, 0, worked))
  }

  day_end = worked + available
  var sittings = List<Sitting>(), start = 0
  for done, task in tasks {
    invariant start == minutes_of(tasks[..done])
    invariant every at, other in tasks {
      sittings.sum(sitting => if sitting.task.id == other.id { sitting.minutes } else { 0 })
        == if at < done { progress(tasks, at, day_end) - progress(tasks, at, worked) } else { 0 }
    }

    invariant sittings.sum(sitting => sitting.minutes) == max(0, min(start, day_end) - worked)
    invariant sittings.size <= done

    end = start + task.work.minutes
    minutes = min(end, day_end) - max(start, worked)
    if minutes > 0 {
      sittings.push(Sitting { task, minutes, finishes: end <= day_end })
    }

    start = end
  }

  Day { date, available, sittings }
}

spec fn minutes_of(tasks: [Task]) -> Int { tasks.sum(task => task.work.minutes) }

spec fn meets_deadlines(tasks: [Task], day_one: Day, later: [Day]) -> Bool {
  opaque
  every at, day in later {
    finishes_what_is_due(tasks, day_one, later[..at + 1], day.date)
  }
}

spec fn finishes_what_is_due(tasks: [Task], day_one: Day, later: [Day], date: Date) -> Bool {
  every task in tasks {
    task.deadline > date
      or day_one.minutes_for(task.id) + later.sum(day => day.minutes_for(task.id))
        == task.work.minutes
  }
}

spec fn goes_first(task: Task, day_one: Day, later: [Day]) -> Bool {
  opaque
  day_one.gives_way_to(task, task.work.minutes) and every at, day in later {
    day.gives_way_to(task, still_needed(task, day_one, later[..at]))
  }
}

spec fn still_needed(task: Task, day_one: Day, later: [Day]) -> Int {
  task.work.minutes - day_one.minutes_for(task.id) - later.sum(day => day.minutes_for(task.id))
}

// How much of the task at `at` is done after the first `worked` minutes.
spec fn progress(tasks: [Task], at: Int, worked: Int) -> Int {
  require 0 <= at < tasks.size

  max(0, min(tasks[at].work.minutes, worked - minutes_of(tasks[..at])))
}

spec fn are_distinct(tasks: [Task]) -> Bool {
  every later in 0..tasks.size {
    every earlier in 0..later { tasks[earlier].id != tasks[later].id }
  }
}

proof fn listed_once(tasks: [Task]) {
  require every id: DisputeId { tasks.count(task => task.id == id) <= 1 }
  claim are_distinct(tasks)

  last = tasks.last() else return
  prove tasks[..tasks.size - 1].count(task => task.id == last.id) == 0
  listed_once(tasks[..tasks.size - 1])
}

proof fn due_tasks_are_done(tasks: [Task], desk: Desk, today: Date, date: Date) {
  require plan.is_in_time(tasks, 0, desk, today)
  claim every at, task in tasks {
    if task.deadline <= date and minutes_left(desk, today) returns _ {
      progress(tasks, at, minutes_until(date, desk, today)) == task.work.minutes
    }
  } by {
    hours.more_days_have_more_time(desk.hours, today, task.deadline, date)
  }
}

proof fn one_more_day(tasks: [Task], day_one: Day, later: [Day], next: Day) {
  require meets_deadlines(tasks, day_one, later)
  require finishes_what_is_due(tasks, day_one, later + [next], next.date)
  claim meets_deadlines(tasks, day_one, later + [next])
}

proof fn still_goes_first(tasks: [Task], day_one: Day, later: [Day], next: Day) {
  require if tasks.first() is some(task) {
    goes_first(task, day_one, later) and next.gives_way_to(task, still_needed(task, day_one, later))
  }

  claim if tasks.first() is some(task) { goes_first(task, day_one, later + [next]) }
}
