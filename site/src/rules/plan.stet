// Proposes the analyst's work, for today and the days after it.
import time { Date }
import ./choosing { Job }
import ./desk { Desk }
import ./dispute { Dispute, DisputeId }
import ./hours { Hours }
import ./ledger { Usd }
import ./weighing { Work, stakes_of, work_for }

pub data Task { key id: DisputeId, deadline: Date, gain: Usd, work: Work }

// Why a case gets no time, although it's the analyst's turn.
pub type Obstacle = past_deadline | not_worth_it | no_evidence | no_time

pub data LeftOut { key id: DisputeId, obstacle: Obstacle }

pub data Plan {
  tasks: List<Task>,  // These are in the order to do them.
  left_out: List<LeftOut>,
  cost_of_first: Usd = 0,  // How much more the whole plan would gain if no case were put first.
}

// Choosing among the desk's cases would take more time or memory than a browser has.
pub data TooLarge {}

pub fn make_plan(desk: Desk, today: Date) -> Plan fails TooLarge {
  claim succeeds == (usual_plan(desk, today) succeeds)
  claim if succeeds { result.is_workable(desk, today) }
  claim if succeeds { result.heeds_the_mark(usual_plan(desk, today), desk, today) }
  claim if succeeds { result.has_cost_beside(usual_plan(desk, today)) }

  usual = usual_plan(desk, today)
  id = desk.first else return usual
  if desk.turn_of(desk.disputes[id], today) != :analyst { return usual }
  first = task_for(id, desk, today, as_first: true) catch obstacle {
    proof is_left_out(id, usual, desk, today)
    return usual.explaining(id, obstacle)
  }

  led = plan_led_by(first, desk, today)
  Plan { ..led, cost_of_first: usual.gain() - led.gain() }
}

// Returns the plan that there would be if no case were put first.
pub fn usual_plan(desk: Desk, today: Date) -> Plan fails TooLarge {
  spec candidates = plan_everything(desk, today).tasks
  claim fails == choosing.are_too_many(jobs_for(candidates, 0, desk, today))
  claim if succeeds {
    result.is_workable(desk, today) and result.cost_of_first == 0
  }

  claim if succeeds {
    every task in result.tasks { task.gain > 0 }
  }

  claim if succeeds { is_best_of(candidates, result.tasks, 0, desk, today) }

  everything = plan_everything(desk, today)
  jobs = jobs_for(everything.tasks, 0, desk, today)
  if choosing.are_too_many(jobs) { fail TooLarge {} }
  picks = choosing.choose(jobs)
  proof best_picks_make_the_best_plan(everything.tasks, jobs, picks, 0, desk, today)
  everything.keeping(picks)
}

// This has no more cases to choose among than the usual plan, and less time for them. So it can't
// be too large once that's been made.
fn plan_led_by(first: Task, desk: Desk, today: Date) -> Plan {
  proved require deserves_time(first, desk, today) and first.is_true_of(desk)
  proved require first.work.minutes <= minutes_until(first.deadline, desk, today)
  claim result.is_workable(desk, today)
  claim result.tasks.first() == first
  claim every at, task in result.tasks { task.id != first.id or at == 0 }
  claim result.is_best_after(first, desk, today)

  others = plan_everything(desk, today).without(first.id)
  jobs = jobs_for(others.tasks, first.work.minutes, desk, today)
  picks = choosing.choose(jobs)
  proof best_picks_make_the_best_plan(others.tasks, jobs, picks, first.work.minutes, desk, today)
  rest = others.keeping(picks)
  proof goes_ahead(first, rest.tasks, desk, today)
  prove ([first] + rest.tasks)[1..] == rest.tasks
  Plan { ..rest, tasks: [first] + rest.tasks }
}

fn Plan.gain(self) -> Usd { @tasks.sum(task => task.gain) }

fn Plan.without(self, id: DisputeId) -> Plan {
  claim every other: DisputeId {
    result.mentions(other) == if other == id { 0 } else { @mentions(other) }
  }

  Plan {
    tasks: @tasks.filter(task => task.id != id),
    left_out: @left_out.filter(left => left.id != id),
  }
}

// Gives another reason for a case that's left out.
fn Plan.explaining(self, id: DisputeId, obstacle: Obstacle) -> Plan {
  claim every other: DisputeId { result.mentions(other) == @mentions(other) }
  claim if @left_out.any(left => left.id == id) { result.left_out.has(LeftOut { id, obstacle }) }
  claim result.left_out.filter(left => left.id != id) == @left_out.filter(left => left.id != id)

  Plan {
    ..self,
    left_out: @left_out.map(left => if left.id == id { LeftOut { id, obstacle } } else { left }),
  }
}

// The tasks that aren't picked are left out for lack of time.
fn Plan.keeping(self, picks: [Bool]) -> Plan {
  proved require picks.size == @tasks.size
  claim result.tasks == picked(@tasks, picks)
  claim result.is_cut_from(self)

  var tasks = List<Task>(), left_out = @left_out
  for at, task in @tasks {
    if picks[at] {
      tasks.push(task)
    } else {
      left_out.push(LeftOut { id: task.id, obstacle: :no_time })
    }
  }

  Plan { tasks, left_out }
}

// It lists the same cases, and differs only in leaving some out for lack of time.
spec fn Plan.is_cut_from(self, whole: Plan) -> Bool {
  (every id: DisputeId { @mentions(id) == whole.mentions(id) })
    and (every task in @tasks { whole.tasks.has(task) })
    and every left in @left_out {
      whole.left_out.has(left)
        or (left.obstacle == :no_time and any task in whole.tasks { task.id == left.id })
    }
}

// Returns the plan that there would be if time were no limit, and no case were put first.
fn plan_everything(desk: Desk, today: Date) -> Plan {
  claim every task in result.tasks { deserves_time(task, desk, today) and task.gain > 0 }
  claim result.accounts_for(desk, today) and is_by_deadline(result.tasks)
  claim every left in result.left_out { left.obstacle != :no_time }

  var tasks = List<Task>(), left_out = List<LeftOut>()
  for id, dispute in desk.disputes {
    invariant every task in tasks { task.is_true_of(desk) }
    invariant every left in left_out { left.is_true_of(desk, today) }

    if desk.turn_of(dispute, today) != :analyst { continue }
    tasks.push(task_for(id, desk, today)) catch obstacle { left_out.push(LeftOut { id, obstacle }) }
  }

  tasks.sort_by(task => (task.deadline, -task.gain.units))
  Plan { tasks, left_out }
}

fn jobs_for(tasks: [Task], taken: Size, desk: Desk, today: Date) -> List<Job> {
  claim are_jobs_for(result, tasks, taken, desk, today)

  free = free_time(desk, today)
  tasks.map(task => Job {
    minutes: task.work.minutes,
    limit: free.until(task.deadline) - taken,
    gain: task.gain.units,
  })
}

// It lists each case once, plans only those that deserve time, and finishes each by its deadline.
pub spec fn Plan.is_workable(self, desk: Desk, today: Date) -> Bool {
  (every task in @tasks { deserves_time(task, desk, today) })
    and @accounts_for(desk, today)
    and is_in_time(@tasks, 0, desk, today)
}

spec fn Plan.heeds_the_mark(self, usual: Plan, desk: Desk, today: Date) -> Bool {
  // Nothing comes before the case that's put first, and only its own obstacle keeps it out.
  comes_first = every at, task in @tasks { task.id != desk.first or at == 0 }
  is_in_if_it_can_be = if desk.first is some(id) and is_analysts_turn(desk, id, today) {
    match obstacle_to_first(id, desk, today) {
      none => @tasks.first()?.id == id
      some(obstacle) => @left_out.has(LeftOut { id, obstacle })
    }
  } else {
    true
  }

  // Unless it's planned, the mark changes nothing but the reason that's given for that case.
  rest_is_right = if @tasks.first() is some(first) and first.id == desk.first {
    @is_best_after(first, desk, today)
  } else {
    @tasks == usual.tasks
      and @left_out.filter(left => left.id != desk.first)
        == usual.left_out.filter(left => left.id != desk.first)
  }

  comes_first and is_in_if_it_can_be and rest_is_right
}

// The other cases make the best use of the time that the first one leaves.
spec fn Plan.is_best_after(self, first: Task, desk: Desk, today: Date) -> Bool {
  others = plan_everything(desk, today).tasks.filter(task => task.id != first.id)
  @tasks.size > 0 and is_best_of(others, @tasks[1..], first.work.minutes, desk, today)
}

spec fn Plan.has_cost_beside(self, usual: Plan) -> Bool {
  @cost_of_first.units
    == usual.tasks.sum(task => task.gain.units) - @tasks.sum(task => task.gain.units)
}

pub spec fn deserves_time(task: Task, desk: Desk, today: Date) -> Bool {
  is_analysts_turn(desk, task.id, today)
    and (task.gain > 0 or task.id == desk.first)
    and task.deadline >= today
}

// The phases are spelled out beside the turn, so that a slip in `Dispute.turn` can't hide here.
spec fn is_analysts_turn(desk: Desk, id: DisputeId, today: Date) -> Bool {
  dispute = desk.disputes.get(id) else return false
  dispute.standing.phase is not :answered | :in_arbitration | :decided
    and not dispute.is_with_merchant(desk.reason_for(dispute), desk.hours, today)
    and desk.turn_of(dispute, today) == :analyst
}

// Each case that's the analyst's turn is listed once, with its own figures or its real obstacle.
pub spec fn Plan.accounts_for(self, desk: Desk, today: Date) -> Bool {
  (every id: DisputeId {
    @mentions(id) == if is_analysts_turn(desk, id, today) { 1 } else { 0 }
  })
    and (every task in @tasks { task.is_true_of(desk) })
    and (every left in @left_out { left.is_true_of(desk, today) })
}

spec fn Plan.mentions(self, id: DisputeId) -> Int {
  @tasks.count(task => task.id == id) + @left_out.count(left => left.id == id)
}

spec fn Task.is_true_of(self, desk: Desk) -> Bool {
  dispute = desk.disputes.get(@id) else return false
  reason = desk.book.reasons.get(dispute.facts.reason) else return false
  dispute.deadline(reason) == @deadline
    and stakes_of(dispute, reason).gain() == @gain
    and work_for(dispute, desk.book) == @work
}

spec fn LeftOut.is_true_of(self, desk: Desk, today: Date) -> Bool {
  dispute = desk.disputes.get(@id) else return false
  reason = desk.book.reasons.get(dispute.facts.reason) else return false
  is_live = dispute.deadline(reason) is some(deadline) and deadline >= today
  is_worth_it = stakes_of(dispute, reason).gain() > 0
  is_possible = work_for(dispute, desk.book) is not none
  match @obstacle {
    :past_deadline => not is_live
    :not_worth_it => not is_worth_it
    :no_evidence => not is_possible
    :no_time => is_live and (is_worth_it or @id == desk.first) and is_possible
  }
}

// The first of the reasons that can keep a case out even when it's put first.
spec fn obstacle_to_first(id: DisputeId, desk: Desk, today: Date) -> Obstacle? {
  dispute = try desk.disputes.get(id)
  reason = try desk.book.reasons.get(dispute.facts.reason)
  deadline = dispute.deadline(reason) else return :past_deadline
  if deadline < today { return :past_deadline }
  work = work_for(dispute, desk.book) else return :no_evidence
  if work.minutes > minutes_until(deadline, desk, today) { :no_time } else { none }
}

// Worked in this order, after the first `taken` minutes, each task is finished by its deadline.
pub spec fn is_in_time(tasks: [Task], taken: Int, desk: Desk, today: Date) -> Bool {
  every at, task in tasks {
    taken + tasks[..at + 1].sum(it => it.work.minutes) <= minutes_until(task.deadline, desk, today)
  }
}

// However the work is ordered or split, what's due by each deadline has to fit before it.
spec fn could_be_in_time(tasks: [Task], taken: Int, desk: Desk, today: Date) -> Bool {
  every task in tasks {
    taken + tasks.sum(it => if it.deadline <= task.deadline { it.work.minutes } else { 0 })
      <= minutes_until(task.deadline, desk, today)
  }
}

// No other choice of the candidates that can all be finished in time gains more, in whatever order.
spec fn is_best_of(
  candidates: [Task],
  chosen: [Task],
  taken: Int,
  desk: Desk,
  today: Date,
) -> Bool {
  every ids: List<DisputeId> {
    is_no_better(candidates.filter(task => ids.has(task.id)), chosen, taken, desk, today)
  }
}

spec fn is_no_better(other: [Task], chosen: [Task], taken: Int, desk: Desk, today: Date) -> Bool {
  not could_be_in_time(other, taken, desk, today)
    or other.sum(task => task.gain.units) <= chosen.sum(task => task.gain.units)
}

pub spec fn minutes_until(deadline: Date, desk: Desk, today: Date) -> Int {
  minutes_left(desk, today) + desk.hours.minutes_after(today, deadline)
}

// A case that's taken as the first is planned whatever it gains, and has all the time to itself.
fn task_for(id: DisputeId, desk: Desk, today: Date, as_first: Bool = false) -> Task {
  proved require desk.disputes.has(id)
  claim if succeeds {
    result.id == id and result.is_true_of(desk) and result.deadline >= today
  }

  claim if as_first { succeeds == (obstacle_to_first(id, desk, today) is none) }
  claim if as_first and fails obstacle { obstacle_to_first(id, desk, today) == obstacle }
  claim if not as_first and succeeds { result.gain > 0 }
  claim if not as_first and fails obstacle {
    obstacle != :no_time and LeftOut { id, obstacle }.is_true_of(desk, today)
  }

  dispute = desk.disputes[id]
  reason = desk.reason_for(dispute)
  deadline = dispute.deadline(reason) else fail Obstacle.past_deadline
  if deadline < today { fail Obstacle.past_deadline }
  gain = stakes_of(dispute, reason).gain()
  if gain <= 0 and not as_first { fail Obstacle.not_worth_it }
  work = work_for(dispute, desk.book) else fail Obstacle.no_evidence
  if as_first and work.minutes > free_time(desk, today).until(deadline) { fail Obstacle.no_time }
  Task { id, deadline, gain, work }
}

// What's left of today is kept here, since finding it goes through every case.
data FreeTime { today: Date, left_today: Size, hours: Hours }

fn free_time(desk: Desk, today: Date) -> FreeTime {
  FreeTime { today, left_today: minutes_left(desk, today), hours: desk.hours }
}

fn FreeTime.until(self, deadline: Date) -> Int {
  @left_today + @hours.minutes_after(@today, deadline)
}

pub fn minutes_left(desk: Desk, today: Date) -> Size {
  max(0, desk.hours.minutes_on(today) - desk.minutes_spent(today))
}

// A case that can't be planned even by itself isn't in any workable plan.
proof fn is_left_out(id: DisputeId, plan: Plan, desk: Desk, today: Date) {
  require plan.is_workable(desk, today) and is_analysts_turn(desk, id, today)
  require obstacle_to_first(id, desk, today) is not none
  claim every task in plan.tasks { task.id != id }
  claim plan.left_out.any(left => left.id == id)

  prove every task in plan.tasks { task.id != id } by { each_fits_alone(plan.tasks, desk, today) }
  prove plan.tasks.count(task => task.id == id) == 0
  prove plan.mentions(id) == 1
}

proof fn each_fits_alone(tasks: [Task], desk: Desk, today: Date) {
  require is_in_time(tasks, 0, desk, today)
  claim every at, task in tasks {
    task.work.minutes <= minutes_until(task.deadline, desk, today)
  } by {
    prove tasks[..at].sum(it => it.work.minutes) >= 0
  }
}

proof fn goes_ahead(first: Task, others: [Task], desk: Desk, today: Date) {
  require first.work.minutes <= minutes_until(first.deadline, desk, today)
  require is_in_time(others, first.work.minutes, desk, today)
  claim is_in_time([first] + others, 0, desk, today)
}

// The rest of this file carries what's proved of `choose` over to the plan.

spec fn are_jobs_for(jobs: [Job], tasks: [Task], taken: Int, desk: Desk, today: Date) -> Bool {
  jobs.size == tasks.size and every at, task in tasks {
    jobs[at].minutes == task.work.minutes
      and jobs[at].limit == minutes_until(task.deadline, desk, today) - taken
      and jobs[at].gain == task.gain.units
  }
}

spec fn is_by_deadline(tasks: [Task]) -> Bool {
  every later in 0..tasks.size {
    every earlier in 0..=later { tasks[earlier].deadline <= tasks[later].deadline }
  }
}

spec fn picked(tasks: [Task], picks: [Bool]) -> [Task] {
  require picks.size <= tasks.size
  claim every task in result { tasks.has(task) }

  if picks.is_empty() { return [] }
  last = picks.size - 1
  if picks[last] {
    picked(tasks, picks[..last]) + [tasks[last]]
  } else {
    picked(tasks, picks[..last])
  }
}

proof fn picks_carry_over(
  tasks: [Task],
  jobs: [Job],
  picks: [Bool],
  taken: Int,
  desk: Desk,
  today: Date,
) {
  require picks.size <= tasks.size and are_jobs_for(jobs, tasks, taken, desk, today)
  claim picked(tasks, picks).sum(task => task.work.minutes) == choosing.minutes_of(jobs, picks)
  claim picked(tasks, picks).sum(task => task.gain.units) == choosing.gain_of(jobs, picks)
  claim if choosing.is_on_time(jobs, picks) { is_in_time(picked(tasks, picks), taken, desk, today) }

  if not picks.is_empty() {
    picks_carry_over(tasks, jobs, picks[..picks.size - 1], taken, desk, today)
  }
}

// Cases that could be in time in some order are in time in that of their deadlines.
proof fn deadline_order_will_do(
  tasks: [Task],
  jobs: [Job],
  picks: [Bool],
  ids: [DisputeId],
  taken: Int,
  desk: Desk,
  today: Date,
) {
  require picks.size <= tasks.size
    and are_jobs_for(jobs, tasks, taken, desk, today)
    and is_by_deadline(tasks)
  require every at, is_picked in picks { is_picked == ids.has(tasks[at].id) }
  require every task in tasks {
    if ids.has(task.id) {
      taken + minutes_due(tasks, ids, task.deadline) <= minutes_until(task.deadline, desk, today)
    }
  }

  claim choosing.is_on_time(jobs, picks)
  claim choosing.minutes_of(jobs, picks)
    == tasks[..picks.size].sum(task => if ids.has(task.id) { task.work.minutes } else { 0 })
  claim choosing.gain_of(jobs, picks)
    == tasks[..picks.size].sum(task => if ids.has(task.id) { task.gain.units } else { 0 })

  if picks.is_empty() { return }
  last = picks.size - 1
  deadline_order_will_do(tasks, jobs, picks[..last], ids, taken, desk, today)
  prove choosing.minutes_of(jobs, picks)
    == minutes_due(tasks[..picks.size], ids, tasks[last].deadline)

  // So what's picked up to here is part of what's due by this deadline, all of which fits.
  prove choosing.minutes_of(jobs, picks) <= minutes_due(tasks, ids, tasks[last].deadline)
}

spec fn minutes_due(tasks: [Task], ids: [DisputeId], deadline: Date) -> Int {
  tasks.sum(task => if ids.has(task.id) and task.deadline <= deadline {
    task.work.minutes
  } else {
    0
  })
}

// No other choice of jobs that's on time gains more.
spec fn are_best_picks(picks: [Bool], jobs: [Job]) -> Bool {
  picks.size == jobs.size and choosing.is_on_time(jobs, picks) and every other: List<Bool> {
    if other.size == jobs.size and choosing.is_on_time(jobs, other) {
      choosing.gain_of(jobs, other) <= choosing.gain_of(jobs, picks)
    }
  }
}

proof fn no_cases_gain_more(
  ids: List<DisputeId>,
  tasks: List<Task>,
  jobs: [Job],
  picks: [Bool],
  taken: Int,
  desk: Desk,
  today: Date,
) {
  require is_by_deadline(tasks) and are_jobs_for(jobs, tasks, taken, desk, today)
  require are_best_picks(picks, jobs)
  claim is_no_better(
    tasks.filter(task => ids.has(task.id)),
    picked(tasks, picks),
    taken,
    desk,
    today,
  )

  other = tasks.filter(task => ids.has(task.id))
  if not could_be_in_time(other, taken, desk, today) { return }
  prove every task in tasks {
    if ids.has(task.id) {
      taken + minutes_due(tasks, ids, task.deadline) <= minutes_until(task.deadline, desk, today)
    }
  } by {
    prove other.has(task)
    prove minutes_due(tasks, ids, task.deadline)
      == other.sum(it => if it.deadline <= task.deadline { it.work.minutes } else { 0 })
  }

  other_picks = tasks.map(task => ids.has(task.id))
  deadline_order_will_do(tasks, jobs, other_picks, ids, taken, desk, today)
  picks_carry_over(tasks, jobs, picks, taken, desk, today)
  prove choosing.gain_of(jobs, other_picks) <= choosing.gain_of(jobs, picks)
  prove other.sum(task => task.gain.units)
    == tasks.sum(task => if ids.has(task.id) { task.gain.units } else { 0 })
  prove other.sum(task => task.gain.units) == choosing.gain_of(jobs, other_picks)
}

proof fn best_picks_make_the_best_plan(
  tasks: List<Task>,
  jobs: [Job],
  picks: [Bool],
  taken: Int,
  desk: Desk,
  today: Date,
) {
  require is_by_deadline(tasks) and are_jobs_for(jobs, tasks, taken, desk, today)
  require are_best_picks(picks, jobs)
  claim is_in_time(picked(tasks, picks), taken, desk, today)
  claim is_best_of(tasks, picked(tasks, picks), taken, desk, today)

  picks_carry_over(tasks, jobs, picks, taken, desk, today)
  prove every ids: List<DisputeId> {
    is_no_better(tasks.filter(task => ids.has(task.id)), picked(tasks, picks), taken, desk, today)
  } by {
    no_cases_gain_more(ids, tasks, jobs, picks, taken, desk, today)
  }
}
