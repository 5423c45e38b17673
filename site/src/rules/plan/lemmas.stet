// The steps that the plan's proofs need. A reader who wants only the rules can skip them.
part of plan

// A case that can't be planned even by itself isn't in any workable plan.
proof fn is_left_out(id: DisputeId, plan: Plan, desk: Desk, today: Date) {
  require plan.is_workable(desk, today) and is_analysts_turn(desk, id, today)
  require obstacle_to_first(id, desk, today) is not none
  claim every task in plan.tasks { task.id != id }
  claim plan.left_out.any(left => left.id == id)

  prove every task in plan.tasks { task.id != id } by { each_fits_alone(plan.tasks, desk, today) }
}

proof fn each_fits_alone(tasks: [Task], desk: Desk, today: Date) {
  require is_in_time(tasks, 0, desk, today)
  claim every at, task in tasks {
    task.work.minutes <= minutes_until(task.deadline, desk, today)
  } by {
    prove tasks[..at].sum(it => it.work.minutes) >= 0
  }
}

proof fn goes_ahead(first: Task, others: [Task], desk: Desk, today: Date) {
  require first.work.minutes <= minutes_until(first.deadline, desk, today)
  require is_in_time(others, first.work.minutes, desk, today)
  claim is_in_time([first] + others, 0, desk, today)
}

proof fn still_accounts_for(first: Task, rest: Plan, whole: Plan, desk: Desk, today: Date) {
  require deserves_time(first, desk, today) and first.is_true_of(desk)
  require whole.accounts_for(desk, today) and rest.is_cut_from(whole.without(first.id))
  require every task in whole.tasks { deserves_time(task, desk, today) and task.gain > 0 }
  claim every id: DisputeId {
    rest.mentions(id) == if id != first.id and is_analysts_turn(desk, id, today) { 1 } else { 0 }
  }

  claim every task in rest.tasks {
    task.id != first.id and task.is_true_of(desk) and deserves_time(task, desk, today)
  }

  claim every left in rest.left_out { left.is_true_of(desk, today) }
}

// The rest of this file carries what's proved of `choose` over to the plan.

spec fn are_jobs_for(jobs: [Job], tasks: [Task], taken: Int, desk: Desk, today: Date) -> Bool {
  jobs.size == tasks.size and every at, task in tasks {
    jobs[at].minutes == task.work.minutes
      and jobs[at].limit == minutes_until(task.deadline, desk, today) - taken
      and jobs[at].gain == task.gain.units
  }
}

spec fn is_by_deadline(tasks: [Task]) -> Bool {
  every later in 0..tasks.size {
    every earlier in 0..=later { tasks[earlier].deadline <= tasks[later].deadline }
  }
}

spec fn picked(tasks: [Task], picks: [Bool]) -> [Task] {
  require picks.size <= tasks.size
  claim every task in result { tasks.has(task) }

  if picks.is_empty() { return [] }
  last = picks.size - 1
  if picks[last] {
    picked(tasks, picks[..last]) + [tasks[last]]
  } else {
    picked(tasks, picks[..last])
  }
}

proof fn picks_carry_over(
  tasks: [Task],
  jobs: [Job],
  picks: [Bool],
  taken: Int,
  desk: Desk,
  today: Date,
) {
  require picks.size <= tasks.size and are_jobs_for(jobs, tasks, taken, desk, today)
  claim picked(tasks, picks).sum(task => task.work.minutes) == choosing.minutes_of(jobs, picks)
  claim picked(tasks, picks).sum(task => task.gain.units) == choosing.gain_of(jobs, picks)
  claim if choosing.is_on_time(jobs, picks) { is_in_time(picked(tasks, picks), taken, desk, today) }

  if not picks.is_empty() {
    picks_carry_over(tasks, jobs, picks[..picks.size - 1], taken, desk, today)
  }
}

// Cases that could be in time in some order are in time in that of their deadlines.
proof fn deadline_order_will_do(
  tasks: [Task],
  jobs: [Job],
  picks: [Bool],
  ids: [DisputeId],
  taken: Int,
  desk: Desk,
  today: Date,
) {
  require picks.size <= tasks.size
    and are_jobs_for(jobs, tasks, taken, desk, today)
    and is_by_deadline(tasks)
  require every at, is_picked in picks { is_picked == ids.has(tasks[at].id) }
  require every task in tasks {
    if ids.has(task.id) {
      taken + minutes_due(tasks, ids, task.deadline) <= minutes_until(task.deadline, desk, today)
    }
  }

  claim choosing.is_on_time(jobs, picks)
  claim choosing.minutes_of(jobs, picks)
    == tasks[..picks.size].sum(task => if ids.has(task.id) { task.work.minutes } else { 0 })
  claim choosing.gain_of(jobs, picks)
    == tasks[..picks.size].sum(task => if ids.has(task.id) { task.gain.units } else { 0 })

  if picks.is_empty() { return }
  last = picks.size - 1
  deadline_order_will_do(tasks, jobs, picks[..last], ids, taken, desk, today)

  // So what's picked up to here is part of what's due by this deadline, all of which fits.
  prove choosing.minutes_of(jobs, picks) <= minutes_due(tasks, ids, tasks[last].deadline)
}

spec fn minutes_due(tasks: [Task], ids: [DisputeId], deadline: Date) -> Int {
  tasks.sum(task => if ids.has(task.id) and task.deadline <= deadline {
    task.work.minutes
  } else {
    0
  })
}

// No other choice of jobs that's on time gains more.
spec fn are_best_picks(picks: [Bool], jobs: [Job]) -> Bool {
  picks.size == jobs.size and choosing.is_on_time(jobs, picks) and every other: List<Bool> {
    if other.size == jobs.size and choosing.is_on_time(jobs, other) {
      choosing.gain_of(jobs, other) <= choosing.gain_of(jobs, picks)
    }
  }
}

proof fn no_cases_gain_more(
  ids: List<DisputeId>,
  tasks: List<Task>,
  jobs: [Job],
  picks: [Bool],
  taken: Int,
  desk: Desk,
  today: Date,
) {
  require is_by_deadline(tasks) and are_jobs_for(jobs, tasks, taken, desk, today)
  require are_best_picks(picks, jobs)
  claim is_no_better(
    tasks.filter(task => ids.has(task.id)),
    picked(tasks, picks),
    taken,
    desk,
    today,
  )

  other = tasks.filter(task => ids.has(task.id))
  if not could_be_in_time(other, taken, desk, today) { return }
  prove every task in tasks {
    if ids.has(task.id) {
      taken + minutes_due(tasks, ids, task.deadline) <= minutes_until(task.deadline, desk, today)
    }
  } by {
    prove minutes_due(tasks, ids, task.deadline)
      == other.sum(it => if it.deadline <= task.deadline { it.work.minutes } else { 0 })
  }

  other_picks = tasks.map(task => ids.has(task.id))
  deadline_order_will_do(tasks, jobs, other_picks, ids, taken, desk, today)
  picks_carry_over(tasks, jobs, picks, taken, desk, today)
  prove other.sum(task => task.gain.units) == choosing.gain_of(jobs, other_picks)
}

proof fn best_picks_make_the_best_plan(
  tasks: List<Task>,
  jobs: [Job],
  picks: [Bool],
  taken: Int,
  desk: Desk,
  today: Date,
) {
  require is_by_deadline(tasks) and are_jobs_for(jobs, tasks, taken, desk, today)
  require are_best_picks(picks, jobs)
  claim is_in_time(picked(tasks, picks), taken, desk, today)
  claim is_best_of(tasks, picked(tasks, picks), taken, desk, today)

  picks_carry_over(tasks, jobs, picks, taken, desk, today)
  prove every ids: List<DisputeId> {
    is_no_better(tasks.filter(task => ids.has(task.id)), picked(tasks, picks), taken, desk, today)
  } by {
    no_cases_gain_more(ids, tasks, jobs, picks, taken, desk, today)
  }
}
