import ./helpers { march }

test "an exception covers its own date, and not the same day next week" {
  hours = Hours { exception: (march(1), 90) }
  expect [1, 2, 5, 6, 7, 8].map(day => hours.minutes_on(march(day))) == [90, 240, 240, 0, 0, 240]
}

test "the last working day before a Sunday is Friday, unless that's today" {
  expect Hours {}.last_working_day(march(4), march(7)) == march(5)
  expect Hours {}.last_working_day(march(each(5, 7, 9)), march(7)) is none
}
