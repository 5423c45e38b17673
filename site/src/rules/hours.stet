// The time that the analyst has for disputes.
import json { Json }
import time { Date }

pub type DayMinutes = Int where 0 <= it <= 1440

pub data Hours {
  usual: [DayMinutes; 7] = [240, 240, 240, 240, 240, 0, 0],  // The week starts on Monday.
  // One day can differ from the usual week. It has its date, so that it lapses by itself.
  exception: (Date, DayMinutes)? = none,
}

pub Hours is Json

pub fn Hours.minutes_on(self, day: Date) -> DayMinutes {
  if @exception is some((date, minutes)) and date == day { return minutes }
  @usual[day.weekday() - 1]
}

// Adds up the minutes from the day after `day` to the end of `last`.
pub fn Hours.minutes_after(self, day: Date, last: Date) -> Size {
  claim if last <= day { result == 0 }

  day.through(last).sum(other => if other == day { 0 } else { @minutes_on(other) })
}

// Returns the last day after `day`, and up to `last`, that has any time.
pub fn Hours.last_working_day(self, day: Date, last: Date) -> Date? {
  claim if result is some(found) { day < found and found <= last and @minutes_on(found) > 0 }
  claim every other: Date {
    if day < other and other <= last and @minutes_on(other) > 0 {
      result is some(found) and other <= found
    }
  }

  day.through(last).last_where(other => other > day and @minutes_on(other) > 0)
}

pub proof fn adds_a_day(hours: Hours, day: Date, last: Date, next: Date) {
  require day <= last and next.day_number() == last.day_number() + 1
  claim hours.minutes_after(day, next) == hours.minutes_after(day, last) + hours.minutes_on(next)

  prove day.through(next) == day.through(last) + [next]
}

pub proof fn more_days_have_more_time(hours: Hours, day: Date, sooner: Date, later: Date) {
  require sooner <= later
  claim hours.minutes_after(day, sooner) <= hours.minutes_after(day, later)

  prove day.through(sooner) == day.through(later)[..day.through(sooner).size]
}
