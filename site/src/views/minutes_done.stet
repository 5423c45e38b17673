// What's left of a piece of work, and the field for the minutes done on it so far.
import widgets/toasts
import ../rules/overview { Case }
import ../rules/progress { Progress }
import ../rules/refusal { Refusal }
import ../rules/rulebook { Effort, KindId }
import ../store
import ./words { time_span }

pub view TimeLeft(progress: Progress, estimate: Effort) {
  <small class="muted figure time-left">
    {time_span(progress.left_of(estimate))} if progress.done > 0 { " left" }
  </small>
}

// It doesn't save at each key, or typing a 30 that's refused would leave a 3. Escape closes
// the case without a change event, so that saves too.
pub view MinutesDone(case: Case, kind: KindId?, name: Str, progress: Progress, estimate: Effort) {
  fn enter(typed: Str) {
    if typed == "{progress.done}" { return }
    minutes = typed.trim().to_int() else fail Refusal.bad_minutes
    store.change_case(
      case.id,
      if kind is some(id) {
        :enter_gathering_minutes(id, minutes)
      } else {
        :enter_writing_minutes(minutes)
      },
    )
  }

  // A toast can still be read if it was closing the case that ended the entry.
  fn explain(refusal: Refusal) {
    range = if refusal == :bad_minutes { " For {name}, that's 0 to {estimate - 1}." } else { "" }
    toasts.show("{refusal.message}{range}", kind: :error)
  }

  <span class="minutes-done">
    <input
      inputmode="numeric"
      aria-label="Minutes done on {name}"
      value="{progress.done}"
      on.change={enter(value) catch refusal { explain(refusal) }}
      on.keydown.escape={enter(value) catch refusal { explain(refusal) }}
    />
    <small class="muted">"min done"</small>
  </span>
}
