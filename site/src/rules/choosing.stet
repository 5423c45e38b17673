// Chooses the jobs that are worth most together, among those that can all meet their deadlines.
//
// Taking the best gain per hour first would let a small case lapse tonight for the sake of a large
// one that can wait a week. So this is Lawler and Moore's method: a knapsack in which each job also
// has a limit of its own. The jobs are done in the order that they're given, which should be that
// of their deadlines.

// `limit` is how many working minutes there are from the first job's start to this one's deadline.
// It's negative if that deadline comes before any job can start.
pub data Job { minutes: Size, limit: Int, gain: Int }

// Choosing takes up to a step and a bit of memory for each job and each minute. With this many, a
// browser needs about ten seconds and 200 MB.
const max_job_minutes = 1_500_000_000

pub fn are_too_many(jobs: [Job]) -> Bool { jobs.size * latest_finish(jobs) > max_job_minutes }

// Returns, for each job, whether to do it.
pub fn choose(jobs: [Job]) -> List<Bool> {
  claim result.size == jobs.size and is_on_time(jobs, result)
  claim every other: List<Bool> {
    if other.size == jobs.size and is_on_time(jobs, other) {
      gain_of(jobs, other) <= gain_of(jobs, result)
    }
  }

  horizon = latest_finish(jobs)
  prove every other: List<Bool> {
    if other.size == jobs.size and is_on_time(jobs, other) {
      gain_of(jobs, other) <= best_gain(jobs, jobs.size, horizon)
    }
  } by {
    if other.size == jobs.size and is_on_time(jobs, other) {
      ends_in_time(jobs, other)
      nothing_beats_best(jobs, other, horizon)
    }
  }

  least = least_times(jobs, horizon)
  trace_back(jobs, weigh_all(jobs, least), least)
}

// No choice that's on time ends later than this.
fn latest_finish(jobs: [Job]) -> Size {
  claim result == latest(jobs, jobs.size)

  var finish: Size = 0
  for job in jobs { finish = max(finish, min(finish + job.minutes, job.limit)) }

  finish
}

// Item n is the least time that the first n jobs can be left with, whichever later ones are picked.
// Shorter times needn't be weighed, so there's little to do if nearly everything fits.
fn least_times(jobs: [Job], horizon: Size) -> List<Size> {
  claim are_least_times(result, jobs) and result[jobs.size] == horizon

  var times = List<Size>.filled(jobs.size + 1, horizon)
  for at, job in reverse jobs {
    times[at] = max(0, min(times[at + 1], job.limit) - job.minutes)
  }

  times
}

// For each time from `first` to `last`, one bit says whether a job adds to what the jobs before it
// can gain in that time. A longer time is no better than the last.
type Verdicts { first: Size, last: Size, bits: List<u8> }
  claim @first <= @last and @bits.size == (@last - @first) / 8 + 1

fn Verdicts.new(first: Size, last: Size) -> Verdicts {
  proved require first <= last
  claim result.first == first and result.last == last
  claim every time in first..=last { not result.picks(time) }

  Verdicts { first, last, bits: List.filled((last - first) / 8 + 1, u8(0)) }
}

fn Verdicts.picks(self, time: Size) -> Bool {
  require time >= @first

  at = min(time, @last) - @first
  (@bits[at >> 3] >> (at & 7)) & 1 == 1
}

fn Verdicts.pick(edit self, time: Size) {
  proved require @first <= time <= @last
  claim @first == old @first and @last == old @last
  claim every other in @first..=@last { @picks(other) == (other == time or old @picks(other)) }

  at = time - @first
  @bits[at >> 3] |= u8(1) << (at & 7)
}

// The gains are kept only for the jobs so far, since those of every job would fill a tab's memory.
fn weigh_all(jobs: [Job], least: [Size]) -> List<Verdicts> {
  proved require are_least_times(least, jobs)
  claim result.size == jobs.size
  claim every at, verdicts in result { verdicts.are_right(jobs, at, least[at + 1]) }

  var gains: List<Int> = [0], all = List<Verdicts>()
  for at in 0..jobs.size { all.push(weigh(edit gains, jobs, at, least)) }

  all
}

// `gains` has, for each number of minutes, the most that the jobs before this one can gain in that
// time. This adds the job to it.
fn weigh(edit gains: List<Int>, jobs: [Job], at: Size, least: [Size]) -> Verdicts {
  proved require at < jobs.size and are_least_times(least, jobs)
  proved require are_best_gains(gains, jobs, at, least[at])
  claim are_best_gains(gains, jobs, at + 1, least[at + 1])
  claim result.are_right(jobs, at, least[at + 1])

  job = jobs[at]
  end = gains.size - 1
  last = max(end, min(end + job.minutes, job.limit))
  first = min(least[at + 1], last)
  gains.grow_by(last - end, gains[end])

  // From the longest time down, so that the gains that it reads are still those without the job.
  var verdicts = Verdicts(first, last)
  for time in reverse first..last + 1 {
    // The job has been added to the times that are done, and to no others.
    invariant every other in min(least[at], end)..=last {
      gains[other] == best_gain(jobs, if other >= time { at + 1 } else { at }, other)
    }

    invariant every other in first..=last {
      verdicts.picks(other) == (other >= time and is_worth_picking(jobs, at, other))
    }

    start = min(time, job.limit) - job.minutes
    if start >= 0 and gains[start] + job.gain > gains[time] {
      gains[time] = gains[start] + job.gain
      verdicts.pick(time)
    }
  }

  prove every time: Size {
    if time >= least[at + 1] { verdicts.picks(time) == is_worth_picking(jobs, at, time) }
  } by {
    if time > last { more_time_is_no_use(jobs, at + 1, time) }
  }

  verdicts
}

fn trace_back(jobs: [Job], all: [Verdicts], least: [Size]) -> List<Bool> {
  proved require are_least_times(least, jobs) and all.size == jobs.size
  proved require every at, verdicts in all { verdicts.are_right(jobs, at, least[at + 1]) }
  claim result == best_picks(jobs, jobs.size, least[jobs.size])

  var picks = List.filled(jobs.size, false), time: Size = least[jobs.size]
  for at, job in reverse jobs {
    invariant picks.size == jobs.size and time >= least[at]
    invariant best_picks(jobs, jobs.size, least[jobs.size])
      == best_picks(jobs, at, time) + picks[at..]

    picks[at] = all[at].picks(time)
    if picks[at] { time = min(time, job.limit) - job.minutes }
  }

  picks
}

pub spec fn minutes_of(jobs: [Job], picks: [Bool]) -> Int {
  require picks.size <= jobs.size
  claim result >= 0

  if picks.is_empty() { return 0 }
  last = picks.size - 1
  minutes_of(jobs, picks[..last]) + (if picks[last] { jobs[last].minutes } else { 0 })
}

pub spec fn gain_of(jobs: [Job], picks: [Bool]) -> Int {
  require picks.size <= jobs.size

  if picks.is_empty() { return 0 }
  last = picks.size - 1
  gain_of(jobs, picks[..last]) + (if picks[last] { jobs[last].gain } else { 0 })
}

// Each job that's picked is finished within its limit, counting those that are picked before it.
pub spec fn is_on_time(jobs: [Job], picks: [Bool]) -> Bool {
  require picks.size <= jobs.size

  if picks.is_empty() { return true }
  last = picks.size - 1
  is_on_time(jobs, picks[..last])
    and (not picks[last] or minutes_of(jobs, picks) <= jobs[last].limit)
}

// The rest of this file is the proof that `choose` can't be beaten.

spec fn best_gain(jobs: [Job], count: Int, time: Int) -> Int {
  require 0 <= count <= jobs.size

  if count == 0 { return 0 }
  job = jobs[count - 1]
  start = min(time, job.limit) - job.minutes
  without = best_gain(jobs, count - 1, time)
  if start < 0 { without } else { max(without, best_gain(jobs, count - 1, start) + job.gain) }
}

spec fn is_worth_picking(jobs: [Job], at: Int, time: Int) -> Bool {
  require 0 <= at < jobs.size

  best_gain(jobs, at + 1, time) > best_gain(jobs, at, time)
}

spec fn best_picks(jobs: [Job], count: Int, time: Int) -> [Bool] {
  require 0 <= count <= jobs.size and time >= 0
  claim result.size == count and is_on_time(jobs, result) and minutes_of(jobs, result) <= time
  claim gain_of(jobs, result) == best_gain(jobs, count, time)

  if count == 0 { return [] }
  job = jobs[count - 1]
  if is_worth_picking(jobs, count - 1, time) {
    best_picks(jobs, count - 1, min(time, job.limit) - job.minutes) + [true]
  } else {
    best_picks(jobs, count - 1, time) + [false]
  }
}

spec fn are_least_times(times: [Size], jobs: [Job]) -> Bool {
  times.size == jobs.size + 1 and every at, job in jobs {
    times[at] == max(0, min(times[at + 1], job.limit) - job.minutes)
  }
}

spec fn are_best_gains(gains: [Int], jobs: [Job], count: Int, least: Int) -> Bool {
  require 0 <= count <= jobs.size and least >= 0

  end = latest(jobs, count)
  gains.size == end + 1
    and every time in min(least, end)..=end { gains[time] == best_gain(jobs, count, time) }
}

spec fn Verdicts.are_right(self, jobs: [Job], at: Int, least: Int) -> Bool {
  require 0 <= at < jobs.size

  @first <= least and every time: Size {
    if time >= least { @picks(time) == is_worth_picking(jobs, at, time) }
  }
}

spec fn latest(jobs: [Job], count: Int) -> Int {
  require 0 <= count <= jobs.size
  claim result >= 0

  if count == 0 { return 0 }
  before = latest(jobs, count - 1)
  max(before, min(before + jobs[count - 1].minutes, jobs[count - 1].limit))
}

proof fn more_time_is_no_use(jobs: [Job], count: Int, time: Int) {
  require 0 <= count <= jobs.size and time >= latest(jobs, count)
  claim best_gain(jobs, count, time) == best_gain(jobs, count, latest(jobs, count))

  if count == 0 { return }
  before = latest(jobs, count - 1)
  prove every other: Int {
    if other >= before {
      best_gain(jobs, count - 1, other) == best_gain(jobs, count - 1, before)
    }
  } by {
    if other >= before { more_time_is_no_use(jobs, count - 1, other) }
  }
}

proof fn ends_in_time(jobs: [Job], picks: [Bool]) {
  require picks.size <= jobs.size and is_on_time(jobs, picks)
  claim minutes_of(jobs, picks) <= latest(jobs, picks.size)

  if not picks.is_empty() { ends_in_time(jobs, picks[..picks.size - 1]) }
}

proof fn nothing_beats_best(jobs: [Job], picks: [Bool], time: Int) {
  require picks.size <= jobs.size and is_on_time(jobs, picks) and minutes_of(jobs, picks) <= time
  claim gain_of(jobs, picks) <= best_gain(jobs, picks.size, time)

  if picks.is_empty() { return }
  last = picks.size - 1
  time_before = if picks[last] { min(time, jobs[last].limit) - jobs[last].minutes } else { time }
  nothing_beats_best(jobs, picks[..last], time_before)
}
