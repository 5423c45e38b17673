fn job(minutes: Size, limit: Size, gain: Int) -> Job { Job { minutes, limit, gain } }

expect choose([]).is_empty()

test "a small case that's due today goes before a large one that can wait" {
  expect choose([job(60, 60, 10), job(60, 120, 900)]) == [true, true]
}

test "a small case is dropped if it would make a large one late" {
  expect choose([job(60, 60, 10), job(61, 120, 900)]) == [false, true]
}

test "two jobs that fill the day beat one with a better rate" {
  expect choose([job(60, 100, 70), job(50, 100, 50), job(50, 100, 50)]) == [false, true, true]
}

test "a job that gains nothing, or has no time, isn't picked" {
  expect choose([job(5, 0, 99), job(5, 100, 0), job(5, 100, -1)]) == [false, false, false]
}

type Small = Int where 0 <= it <= 12

// Tries every choice of jobs in every order.
fn most_in_any_order(jobs: [Job], start: Int) -> Int {
  var most = 0
  for at, next in jobs {
    end = start + next.minutes
    if end > next.limit { continue }
    most = max(most, next.gain + most_in_any_order(jobs[..at] + jobs[at + 1..], end))
  }

  most
}

test "no other order does better than that of the deadlines" (drawn: [(Small, Small, Small); 6]) {
  jobs =
    drawn.map(((minutes, limit, gain)) => job(minutes, limit * 2, gain)).sorted_by(it => it.limit)
  var gained = 0
  for at, is_picked in choose(jobs) {
    if is_picked { gained += jobs[at].gain }
  }

  expect gained == most_in_any_order(jobs, 0)
}

test "there can be far more jobs than a stack is deep" {
  picks = choose(List.filled(200_000, job(60, 120, 5)))
  expect picks[..2] == [true, true] and picks.count(is_picked => is_picked) == 2
}

test "jobs are too many by their number, times the minutes that they could fill" {
  expect not are_too_many(List.filled(10_000, job(90, 150_000, 1)))
  expect are_too_many(List.filled(10_000, job(90, 150_001, 1)))
  expect not are_too_many(List.filled(10_000, job(90, 900, 1)) + [job(90, 1_440_000, 1)])
}
