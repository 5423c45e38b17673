// Proposes the analyst's work, for today and the days after it.
part plan/tasks, plan/meaning, plan/lemmas

import time { Date }
import ./choosing { Job }
import ./desk { Desk }
import ./dispute { DisputeId }
import ./hours { Hours }
import ./ledger { Usd }
import ./weighing { Work, stakes_of, work_for }

pub data Task { key id: DisputeId, deadline: Date, gain: Usd, work: Work }

// Why a case gets no time, although it's the analyst's turn.
pub type Obstacle = past_deadline | not_worth_it | no_evidence | no_time

pub data LeftOut { key id: DisputeId, obstacle: Obstacle }

pub data Plan {
  tasks: List<Task>,  // These are in the order to do them.
  left_out: List<LeftOut>,
  cost_of_first: Usd = 0,  // How much more the whole plan would gain if no case were put first.
}

// Choosing among the desk's cases would take more time or memory than a browser has.
pub data TooLarge {}

pub fn make_plan(desk: Desk, today: Date) -> Plan fails TooLarge {
  claim succeeds == (usual_plan(desk, today) succeeds)
  claim if succeeds { result.is_workable(desk, today) }
  claim if succeeds { result.heeds_the_mark(usual_plan(desk, today), desk, today) }
  claim if succeeds { result.has_cost_beside(usual_plan(desk, today)) }

  usual = usual_plan(desk, today)
  id = desk.first else return usual
  if desk.turn_of(desk.disputes[id], today) != :analyst { return usual }
  first = task_for(id, desk, today, as_first: true) catch obstacle {
    proof is_left_out(id, usual, desk, today)
    return usual.explaining(id, obstacle)
  }

  led = plan_led_by(first, desk, today)
  Plan { ..led, cost_of_first: usual.gain() - led.gain() }
}

// Returns the plan that there would be if no case were put first.
fn usual_plan(desk: Desk, today: Date) -> Plan fails TooLarge {
  spec candidates = plan_everything(desk, today).tasks
  claim fails == choosing.are_too_many(jobs_for(candidates, 0, desk, today))
  claim if succeeds {
    result.is_workable(desk, today) and result.cost_of_first == 0
  }

  claim if succeeds {
    every task in result.tasks { task.gain > 0 }
  }

  claim if succeeds { is_best_of(candidates, result.tasks, 0, desk, today) }

  everything = plan_everything(desk, today)
  jobs = jobs_for(everything.tasks, 0, desk, today)
  if choosing.are_too_many(jobs) { fail TooLarge {} }
  picks = choosing.choose(jobs)
  proof best_picks_make_the_best_plan(everything.tasks, jobs, picks, 0, desk, today)
  everything.keeping(picks)
}

// This has no more cases to choose among than the usual plan, and less time for them. So it can't
// be too large once that's been made.
fn plan_led_by(first: Task, desk: Desk, today: Date) -> Plan {
  proved require deserves_time(first, desk, today) and first.is_true_of(desk)
  proved require first.work.minutes <= minutes_until(first.deadline, desk, today)
  claim result.is_workable(desk, today)
  claim result.tasks.first() == first
  claim every at, task in result.tasks { task.id != first.id or at == 0 }
  claim result.is_best_after(first, desk, today)

  everything = plan_everything(desk, today)
  others = everything.without(first.id)
  jobs = jobs_for(others.tasks, first.work.minutes, desk, today)
  picks = choosing.choose(jobs)
  proof best_picks_make_the_best_plan(others.tasks, jobs, picks, first.work.minutes, desk, today)
  rest = others.keeping(picks)
  proof goes_ahead(first, rest.tasks, desk, today)
  proof still_accounts_for(first, rest, everything, desk, today)
  prove ([first] + rest.tasks)[1..] == rest.tasks
  Plan { ..rest, tasks: [first] + rest.tasks }
}

fn Plan.gain(self) -> Usd { @tasks.sum(task => task.gain) }

fn Plan.without(self, id: DisputeId) -> Plan {
  claim every other: DisputeId {
    result.mentions(other) == if other == id { 0 } else { @mentions(other) }
  }

  Plan {
    tasks: @tasks.filter(task => task.id != id),
    left_out: @left_out.filter(left => left.id != id),
  }
}

// Gives another reason for a case that's left out.
fn Plan.explaining(self, id: DisputeId, obstacle: Obstacle) -> Plan {
  claim every other: DisputeId { result.mentions(other) == @mentions(other) }
  claim if @left_out.any(left => left.id == id) { result.left_out.has(LeftOut { id, obstacle }) }
  claim result.left_out.filter(left => left.id != id) == @left_out.filter(left => left.id != id)

  Plan {
    ..self,
    left_out: @left_out.map(left => if left.id == id { LeftOut { id, obstacle } } else { left }),
  }
}

// The tasks that aren't picked are left out for lack of time.
fn Plan.keeping(self, picks: [Bool]) -> Plan {
  proved require picks.size == @tasks.size
  claim result.tasks == picked(@tasks, picks)
  claim result.is_cut_from(self) and result.cost_of_first == 0

  var tasks = List<Task>(), left_out = @left_out
  for at, task in @tasks {
    if picks[at] {
      tasks.push(task)
    } else {
      left_out.push(LeftOut { id: task.id, obstacle: :no_time })
    }
  }

  Plan { tasks, left_out }
}
