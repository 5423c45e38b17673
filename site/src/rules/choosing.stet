// Chooses the jobs that are worth most together, among those that can all meet their deadlines.
//
// Taking the best gain per hour first would let a small case lapse tonight for the sake of a large
// one that can wait a week. So this is Lawler and Moore's method: a knapsack in which each job also
// has a limit of its own. The jobs are done in the order that they're given, which should be that
// of their deadlines.

// `limit` is how many working minutes there are from the first job's start to this one's deadline.
// It's negative if that deadline comes before any job can start.
pub data Job { minutes: Size, limit: Int, gain: Int }

// Returns, for each job, whether to do it.
pub fn choose(jobs: [Job]) -> List<Bool> {
  claim result.size == jobs.size and is_on_time(jobs, result)
  claim every other: List<Bool> {
    if other.size == jobs.size and is_on_time(jobs, other) {
      gain_of(jobs, other) <= gain_of(jobs, result)
    }
  }

  horizon = latest_finish(jobs)
  prove every other: List<Bool> {
    if other.size == jobs.size and is_on_time(jobs, other) {
      gain_of(jobs, other) <= best_gain(jobs, jobs.size, horizon)
    }
  } by {
    if other.size == jobs.size and is_on_time(jobs, other) {
      ends_in_time(jobs, other)
      nothing_beats_best(jobs, other, horizon)
    }
  }

  trace_back(jobs, best_gains(jobs, horizon), jobs.size, horizon)
}

// No choice that's on time ends later than this.
fn latest_finish(jobs: [Job]) -> Size {
  claim result == latest(jobs, jobs.size)

  var finish: Size = 0
  for job in jobs { finish = max(finish, min(finish + job.minutes, job.limit)) }

  finish
}

// Row n has, for each number of minutes, the most that the first n jobs can gain in that time.
fn best_gains(jobs: [Job], horizon: Size) -> List<List<Int>> {
  claim result.size == jobs.size + 1
  claim every count, row in result { is_best_row(jobs, count, row, horizon) }

  var rows: List<List<Int>> = [List.filled(horizon + 1, 0)]
  for at in 0..jobs.size { rows.push(next_row(rows[at], jobs[at])) }

  rows
}

// This is most of a large plan's time, and changing a copy is far quicker than `List.filled_by`.
fn next_row(row: [Int], job: Job) -> List<Int> {
  claim result.size == row.size
  claim every time, gain in result { gain == best_with(job, row, time) }

  var next: List<Int> = row
  for time in 0..row.size {
    start = min(time, job.limit) - job.minutes
    if start >= 0 { next[time] = max(row[time], row[start] + job.gain) }
  }

  next
}

// A job is picked if its row gains more than the one before it.
fn trace_back(jobs: [Job], rows: [List<Int>], count: Size, time: Size) -> List<Bool> {
  proved require count <= jobs.size and rows.size == jobs.size + 1
  proved require every at, row in rows { is_best_row(jobs, at, row, time) }
  claim result.size == count and is_on_time(jobs, result) and minutes_of(jobs, result) <= time
  claim gain_of(jobs, result) == best_gain(jobs, count, time)

  if count == 0 { return [] }
  job = jobs[count - 1]
  is_picked = rows[count][time] > rows[count - 1][time]
  time_before = if is_picked { min(time, job.limit) - job.minutes } else { time }
  var picks = trace_back(jobs, rows, count - 1, time_before)
  picks.push(is_picked)
  picks
}

pub spec fn minutes_of(jobs: [Job], picks: [Bool]) -> Int {
  require picks.size <= jobs.size
  claim result >= 0

  if picks.is_empty() { return 0 }
  last = picks.size - 1
  minutes_of(jobs, picks[..last]) + (if picks[last] { jobs[last].minutes } else { 0 })
}

pub spec fn gain_of(jobs: [Job], picks: [Bool]) -> Int {
  require picks.size <= jobs.size

  if picks.is_empty() { return 0 }
  last = picks.size - 1
  gain_of(jobs, picks[..last]) + (if picks[last] { jobs[last].gain } else { 0 })
}

// Each job that's picked is finished within its limit, counting those that are picked before it.
pub spec fn is_on_time(jobs: [Job], picks: [Bool]) -> Bool {
  require picks.size <= jobs.size

  if picks.is_empty() { return true }
  last = picks.size - 1
  is_on_time(jobs, picks[..last])
    and (not picks[last] or minutes_of(jobs, picks) <= jobs[last].limit)
}

// The rest of this file is the proof that `choose` can't be beaten.

spec fn best_gain(jobs: [Job], count: Int, time: Int) -> Int {
  require 0 <= count <= jobs.size

  if count == 0 { return 0 }
  job = jobs[count - 1]
  start = min(time, job.limit) - job.minutes
  without = best_gain(jobs, count - 1, time)
  if start < 0 { without } else { max(without, best_gain(jobs, count - 1, start) + job.gain) }
}

spec fn best_with(job: Job, row: [Int], time: Int) -> Int {
  require 0 <= time < row.size

  start = min(time, job.limit) - job.minutes
  if start < 0 { row[time] } else { max(row[time], row[start] + job.gain) }
}

spec fn is_best_row(jobs: [Job], count: Int, row: [Int], horizon: Int) -> Bool {
  require 0 <= count <= jobs.size

  horizon < row.size and every time, gain in row { gain == best_gain(jobs, count, time) }
}

spec fn latest(jobs: [Job], count: Int) -> Int {
  require 0 <= count <= jobs.size

  if count == 0 { return 0 }
  before = latest(jobs, count - 1)
  max(before, min(before + jobs[count - 1].minutes, jobs[count - 1].limit))
}

proof fn ends_in_time(jobs: [Job], picks: [Bool]) {
  require picks.size <= jobs.size and is_on_time(jobs, picks)
  claim minutes_of(jobs, picks) <= latest(jobs, picks.size)

  if not picks.is_empty() { ends_in_time(jobs, picks[..picks.size - 1]) }
}

proof fn nothing_beats_best(jobs: [Job], picks: [Bool], time: Int) {
  require picks.size <= jobs.size and is_on_time(jobs, picks) and minutes_of(jobs, picks) <= time
  claim gain_of(jobs, picks) <= best_gain(jobs, picks.size, time)

  if picks.is_empty() { return }
  last = picks.size - 1
  time_before = if picks[last] { min(time, jobs[last].limit) - jobs[last].minutes } else { time }
  nothing_beats_best(jobs, picks[..last], time_before)
}
