// Lays the plan's tasks out over the days, so that each day gets no more than it has time for.
import time { Date }
import ./desk { Desk }
import ./plan { LeftOut, Task, make_plan, minutes_left }

// One day's share of a task.
pub data Sitting { task: Task, minutes: Size, finishes: Bool }

pub type Day {
  pub readonly key date: Date,
  pub readonly available: Size,
  pub readonly sittings: List<Sitting>,
}
  claim @sittings.sum(sitting => sitting.minutes) <= @available

pub fn Day.planned(self) -> Int { @sittings.sum(sitting => sitting.minutes) }

pub data Agenda { today: Day, coming: List<Day>, tasks: List<Task>, left_out: List<LeftOut> }

pub fn make_agenda(desk: Desk, today: Date, days_ahead: Size) -> Agenda {
  claim every sitting in result.today.sittings { plan.deserves_time(sitting.task, desk, today) }
  claim every day in result.coming {
    every sitting in day.sittings { plan.deserves_time(sitting.task, desk, today) }
  }

  claim result.today.planned() <= desk.hours.minutes_on(today)
  claim every day in result.coming { day.planned() <= desk.hours.minutes_on(day.date) }

  proposal = make_plan(desk, today)
  first = fill_day(proposal.tasks, today, 0, minutes_left(desk, today))
  var coming = List<Day>(), worked = first.available
  for ahead in 1..=days_ahead {
    date = today.plus_days(ahead) else break
    coming.push(fill_day(proposal.tasks, date, worked, desk.hours.minutes_on(date)))
    worked += desk.hours.minutes_on(date)
  }

  Agenda { today: first, coming, tasks: proposal.tasks, left_out: proposal.left_out }
}

// The tasks are laid end to end, and the day takes the stretch that follows the first `worked`
// minutes.
fn fill_day(tasks: [Task], date: Date, worked: Size, available: Size) -> Day {
  claim result.date == date and result.available == available
  claim every sitting in result.sittings { tasks.has(sitting.task) }

  day_end = worked + available
  var sittings = List<Sitting>(), start = 0
  for task in tasks {
    invariant sittings.sum(sitting => sitting.minutes) == max(0, min(start, day_end) - worked)

    end = start + task.work.minutes
    minutes = min(end, day_end) - max(start, worked)
    if minutes > 0 {
      sittings.push(Sitting { task, minutes, finishes: end <= day_end })
    }

    start = end
  }

  Day { date, available, sittings }
}
