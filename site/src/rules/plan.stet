// Proposes the analyst's work, for today and the days after it.
import time { Date }
import ./choosing { Job }
import ./desk { Desk }
import ./dispute { Dispute, DisputeId }
import ./ledger { Usd }
import ./weighing { Work, minutes_spent, stakes_of, work_for }

pub data Task { key id: DisputeId, deadline: Date, gain: Usd, work: Work }

// Why a case gets no time, although it's the analyst's turn.
pub type Obstacle = past_deadline | not_worth_it | no_evidence | no_time

pub data LeftOut { key id: DisputeId, obstacle: Obstacle }

pub data Plan {
  tasks: List<Task>,  // These are in the order to do them.
  left_out: List<LeftOut>,
}

pub fn make_plan(desk: Desk, today: Date) -> Plan {
  claim every task in result.tasks { deserves_time(task, desk, today) }

  var plan = plan_everything(desk, today)
  var candidates = replace(edit plan.tasks, [])
  candidates.sort_by(task => (task.deadline, -task.gain.units))
  picks = choosing.choose(jobs_for(candidates, desk, today))
  for at, task in candidates {
    invariant every chosen in plan.tasks { deserves_time(chosen, desk, today) }

    if picks[at] {
      plan.tasks.push(task)
    } else {
      plan.left_out.push(LeftOut { id: task.id, obstacle: :no_time })
    }
  }

  plan
}

// Returns the plan that there would be if time were no limit.
fn plan_everything(desk: Desk, today: Date) -> Plan {
  claim every task in result.tasks { deserves_time(task, desk, today) }

  var tasks = List<Task>(), left_out = List<LeftOut>()
  for id, dispute in desk.disputes {
    if desk.turn_of(dispute, today) != :analyst { continue }
    tasks.push(task_for(id, dispute, desk, today)) catch obstacle {
      left_out.push(LeftOut { id, obstacle })
    }
  }

  Plan { tasks, left_out }
}

fn jobs_for(tasks: [Task], desk: Desk, today: Date) -> List<Job> {
  left_today = minutes_left(desk, today)
  tasks.map(task => Job {
    minutes: task.work.minutes,
    limit: left_today + desk.hours.minutes_after(today, task.deadline),
    gain: task.gain.units,
  })
}

pub spec fn deserves_time(task: Task, desk: Desk, today: Date) -> Bool {
  is_analysts_turn(desk, task.id, today) and task.gain > 0 and task.deadline >= today
}

// The phases are spelled out beside the turn, so that a slip in `Dispute.turn` can't hide here.
spec fn is_analysts_turn(desk: Desk, id: DisputeId, today: Date) -> Bool {
  dispute = desk.disputes.get(id) else return false
  dispute.standing.phase is not :answered | :in_arbitration | :decided
    and not dispute.is_with_merchant(desk.reason_for(dispute), desk.hours, today)
    and desk.turn_of(dispute, today) == :analyst
}

fn task_for(id: DisputeId, dispute: Dispute, desk: Desk, today: Date) -> Task {
  claim if succeeds {
    result.id == id and result.gain > 0 and result.deadline >= today
  }

  reason = desk.reason_for(dispute)
  deadline = dispute.deadline(reason) else fail Obstacle.past_deadline
  if deadline < today { fail Obstacle.past_deadline }
  gain = stakes_of(dispute, reason).gain()
  if gain <= 0 { fail Obstacle.not_worth_it }
  Task { id, deadline, gain, work: work_for(dispute, desk.book) else fail Obstacle.no_evidence }
}

pub fn minutes_left(desk: Desk, today: Date) -> Size {
  max(0, desk.hours.minutes_on(today) - minutes_spent(desk, today))
}
