// The minutes done so far on one piece of work: a piece of evidence, an answer or a reply.
import json { Json }
import time { Date }
import ./refusal { Refusal }
import ./rulebook { Effort }

// It's less than the longest estimate.
type MinutesDone = Int where 0 <= it < 1440

pub data Progress {
  done: MinutesDone = 0,
  // The last day that `done` was entered, and what it was when that day began.
  entered_on: Date? = none,
  done_before: MinutesDone = 0,
}

pub Progress is Json { omits_defaults = true }

// Only a tick or an answer finishes the work, even if its estimate has since been lowered.
pub fn Progress.left_of(self, estimate: Effort) -> Effort {
  claim if @done < estimate { @done + result == estimate } else { result == 1 }

  max(1, estimate - @done)
}

pub fn Progress.rise_on(self, day: Date) -> MinutesDone {
  if @entered_on == day { max(0, @done - @done_before) } else { 0 }
}

pub fn Progress.enter(edit self, minutes: Int, estimate: Effort, today: Date) {
  claim succeeds == (0 <= minutes < estimate)
  claim if succeeds { @has_entered(old self, minutes, today) } else { self == old self }

  // However often they're corrected, today has just their rise since it began, and no other day has
  // any.
  claim if succeeds {
    @rise_on(today) == max(0, minutes - (old self).done_at_start_of(today))
      and every day: Date { day == today or @rise_on(day) == 0 }
  }

  if minutes < 0 or minutes >= estimate { fail Refusal.bad_minutes }
  if @entered_on != today { @done_before = @done }
  @entered_on = today
  @done = minutes
}

// The minutes stay done, but count as done before `day` began.
pub fn Progress.excused_on(self, day: Date) -> Progress {
  claim result.done == @done and result.rise_on(day) == 0

  if @entered_on == day { Progress { ..self, done_before: @done } } else { self }
}

pub spec fn Progress.has_entered(self, before: Progress, minutes: Int, today: Date) -> Bool {
  @done == minutes and @entered_on == today and @done_before == before.done_at_start_of(today)
}

spec fn Progress.done_at_start_of(self, today: Date) -> Int {
  if @entered_on == today { @done_before } else { @done }
}
