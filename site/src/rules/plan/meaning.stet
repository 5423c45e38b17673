// What a plan promises, in the words that its claims use. None of this runs, and it's kept apart
// from the code that it describes, so that one slip can't change both.
part of plan

// It lists each case once, plans only those that deserve time, and finishes each by its deadline.
pub spec fn Plan.is_workable(self, desk: Desk, today: Date) -> Bool {
  (every task in @tasks { deserves_time(task, desk, today) })
    and @accounts_for(desk, today)
    and is_in_time(@tasks, 0, desk, today)
}

spec fn Plan.heeds_the_mark(self, usual: Plan, desk: Desk, today: Date) -> Bool {
  // Nothing comes before the case that's put first, and only its own obstacle keeps it out.
  comes_first = every at, task in @tasks { task.id != desk.first or at == 0 }
  is_in_if_it_can_be = if desk.first is some(id) and is_analysts_turn(desk, id, today) {
    match obstacle_to_first(id, desk, today) {
      none => @tasks.first()?.id == id
      some(obstacle) => @left_out.has(LeftOut { id, obstacle })
    }
  } else {
    true
  }

  // Unless it's planned, the mark changes nothing but the reason that's given for that case.
  rest_is_right = if @tasks.first() is some(first) and first.id == desk.first {
    @is_best_after(first, desk, today)
  } else {
    @tasks == usual.tasks
      and @left_out.filter(left => left.id != desk.first)
        == usual.left_out.filter(left => left.id != desk.first)
  }

  comes_first and is_in_if_it_can_be and rest_is_right
}

// The other cases make the best use of the time that the first one leaves.
spec fn Plan.is_best_after(self, first: Task, desk: Desk, today: Date) -> Bool {
  others = plan_everything(desk, today).tasks.filter(task => task.id != first.id)
  @tasks.size > 0 and is_best_of(others, @tasks[1..], first.work.minutes, desk, today)
}

spec fn Plan.has_cost_beside(self, usual: Plan) -> Bool {
  @cost_of_first.units
    == usual.tasks.sum(task => task.gain.units) - @tasks.sum(task => task.gain.units)
}

pub spec fn deserves_time(task: Task, desk: Desk, today: Date) -> Bool {
  is_analysts_turn(desk, task.id, today)
    and (task.gain > 0 or task.id == desk.first)
    and task.deadline >= today
}

// The phases are spelled out beside the turn, so that a slip in `Dispute.turn` can't hide here.
spec fn is_analysts_turn(desk: Desk, id: DisputeId, today: Date) -> Bool {
  dispute = desk.disputes.get(id) else return false
  dispute.standing.phase is not :answered | :in_arbitration | :decided
    and not dispute.is_with_merchant(desk.reason_for(dispute), desk.hours, today)
    and desk.turn_of(dispute, today) == :analyst
}

// Each case that's the analyst's turn is listed once, with its own figures or its real obstacle.
spec fn Plan.accounts_for(self, desk: Desk, today: Date) -> Bool {
  (every id: DisputeId {
    @mentions(id) == if is_analysts_turn(desk, id, today) { 1 } else { 0 }
  })
    and (every task in @tasks { task.is_true_of(desk) })
    and (every left in @left_out { left.is_true_of(desk, today) })
}

spec fn Plan.mentions(self, id: DisputeId) -> Int {
  @tasks.count(task => task.id == id) + @left_out.count(left => left.id == id)
}

spec fn Task.is_true_of(self, desk: Desk) -> Bool {
  dispute = desk.disputes.get(@id) else return false
  reason = desk.book.reasons.get(dispute.facts.reason) else return false
  dispute.deadline(reason) == @deadline
    and stakes_of(dispute, reason).gain() == @gain
    and work_for(dispute, desk.book) == @work
}

spec fn LeftOut.is_true_of(self, desk: Desk, today: Date) -> Bool {
  dispute = desk.disputes.get(@id) else return false
  reason = desk.book.reasons.get(dispute.facts.reason) else return false
  is_live = dispute.deadline(reason) is some(deadline) and deadline >= today
  is_worth_it = stakes_of(dispute, reason).gain() > 0
  is_possible = work_for(dispute, desk.book) is not none
  match @obstacle {
    :past_deadline => not is_live
    :not_worth_it => not is_worth_it
    :no_evidence => not is_possible
    :no_time => is_live and (is_worth_it or @id == desk.first) and is_possible
  }
}

// The first of the reasons that can keep a case out even when it's put first.
spec fn obstacle_to_first(id: DisputeId, desk: Desk, today: Date) -> Obstacle? {
  dispute = try desk.disputes.get(id)
  reason = try desk.book.reasons.get(dispute.facts.reason)
  deadline = dispute.deadline(reason) else return :past_deadline
  if deadline < today { return :past_deadline }
  work = work_for(dispute, desk.book) else return :no_evidence
  if work.minutes > minutes_until(deadline, desk, today) { :no_time } else { none }
}

// Worked in this order, after the first `taken` minutes, each task is finished by its deadline.
pub spec fn is_in_time(tasks: [Task], taken: Int, desk: Desk, today: Date) -> Bool {
  every at, task in tasks {
    taken + tasks[..at + 1].sum(it => it.work.minutes) <= minutes_until(task.deadline, desk, today)
  }
}

// However the work is ordered or split, what's due by each deadline has to fit before it.
spec fn could_be_in_time(tasks: [Task], taken: Int, desk: Desk, today: Date) -> Bool {
  every task in tasks {
    taken + tasks.sum(it => if it.deadline <= task.deadline { it.work.minutes } else { 0 })
      <= minutes_until(task.deadline, desk, today)
  }
}

// No other choice of the candidates that can all be finished in time gains more, in whatever order.
spec fn is_best_of(
  candidates: [Task],
  chosen: [Task],
  taken: Int,
  desk: Desk,
  today: Date,
) -> Bool {
  every ids: List<DisputeId> {
    is_no_better(candidates.filter(task => ids.has(task.id)), chosen, taken, desk, today)
  }
}

spec fn is_no_better(other: [Task], chosen: [Task], taken: Int, desk: Desk, today: Date) -> Bool {
  not could_be_in_time(other, taken, desk, today)
    or other.sum(task => task.gain.units) <= chosen.sum(task => task.gain.units)
}

pub spec fn minutes_until(deadline: Date, desk: Desk, today: Date) -> Int {
  minutes_left(desk, today) + desk.hours.minutes_after(today, deadline)
}

// It lists the same cases, and differs only in leaving some out for lack of time.
spec fn Plan.is_cut_from(self, whole: Plan) -> Bool {
  (every id: DisputeId { @mentions(id) == whole.mentions(id) })
    and (every task in @tasks { whole.tasks.has(task) })
    and every left in @left_out {
      whole.left_out.has(left)
        or (left.obstacle == :no_time and any task in whole.tasks { task.id == left.id })
    }
}
