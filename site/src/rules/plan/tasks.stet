// Turns cases into tasks, and works out the time that there is for them.
part of plan

// Returns the plan that there would be if time were no limit, and no case were put first. The
// nearest deadline comes first, and then the larger gain.
fn plan_everything(desk: Desk, today: Date) -> Plan {
  claim every task in result.tasks { deserves_time(task, desk, today) and task.gain > 0 }
  claim result.accounts_for(desk, today) and is_by_deadline(result.tasks)
  claim every left in result.left_out { left.obstacle != :no_time }

  var tasks = List<Task>(), left_out = List<LeftOut>()
  for id, dispute in desk.disputes {
    invariant every task in tasks { task.is_true_of(desk) }
    invariant every left in left_out { left.is_true_of(desk, today) }

    if desk.turn_of(dispute, today) != :analyst { continue }
    tasks.push(task_for(id, desk, today)) catch obstacle { left_out.push(LeftOut { id, obstacle }) }
  }

  tasks.sort_by(task => (task.deadline, -task.gain.units))
  Plan { tasks, left_out }
}

// A case that's taken as the first is planned whatever it gains, and has all the time to itself.
fn task_for(id: DisputeId, desk: Desk, today: Date, as_first: Bool = false) -> Task {
  proved require desk.disputes.has(id)
  claim if succeeds {
    result.id == id and result.is_true_of(desk) and result.deadline >= today
  }

  claim if as_first { succeeds == (obstacle_to_first(id, desk, today) is none) }
  claim if as_first and fails obstacle { obstacle_to_first(id, desk, today) == obstacle }
  claim if not as_first and succeeds { result.gain > 0 }
  claim if not as_first and fails obstacle {
    obstacle != :no_time and LeftOut { id, obstacle }.is_true_of(desk, today)
  }

  dispute = desk.disputes[id]
  reason = desk.reason_for(dispute)
  deadline = dispute.deadline(reason) else fail Obstacle.past_deadline
  if deadline < today { fail Obstacle.past_deadline }
  gain = stakes_of(dispute, reason).gain()
  if gain <= 0 and not as_first { fail Obstacle.not_worth_it }
  work = work_for(dispute, desk.book) else fail Obstacle.no_evidence
  if as_first and work.minutes > free_time(desk, today).until(deadline) { fail Obstacle.no_time }
  Task { id, deadline, gain, work }
}

fn jobs_for(tasks: [Task], taken: Size, desk: Desk, today: Date) -> List<Job> {
  claim are_jobs_for(result, tasks, taken, desk, today)

  free = free_time(desk, today)
  tasks.map(task => Job {
    minutes: task.work.minutes,
    limit: free.until(task.deadline) - taken,
    gain: task.gain.units,
  })
}

// What's left of today is kept here, since finding it goes through every case.
data FreeTime { today: Date, left_today: Size, hours: Hours }

fn free_time(desk: Desk, today: Date) -> FreeTime {
  FreeTime { today, left_today: minutes_left(desk, today), hours: desk.hours }
}

fn FreeTime.until(self, deadline: Date) -> Int {
  @left_today + @hours.minutes_after(@today, deadline)
}

pub fn minutes_left(desk: Desk, today: Date) -> Size {
  max(0, desk.hours.minutes_on(today) - desk.minutes_spent(today))
}
