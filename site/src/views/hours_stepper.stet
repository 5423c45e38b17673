// Sets the length of a working day, by half hours.
import icons { Icon }
import ../rules/hours { DayMinutes }
import ./words { time_span }

const step_minutes = 30

pub view HoursStepper(label: Str, minutes: DayMinutes, on.change: DayMinutes) {
  live less = DayMinutes.of(minutes - step_minutes)
  live more = DayMinutes.of(minutes + step_minutes)

  <div class="stepper" role="group" aria-label={label}>
    <span class="muted">{label}</span>
    <button
      class="icon"
      aria-label="{label}: less"
      disabled={@less is none}
      on.click={if @less is some(less) { on.change(less) }}
    >
      <Icon name={icons.minus}/>
    </button>
    <output class="figure">{time_span(minutes)}</output>
    <button
      class="icon"
      aria-label="{label}: more"
      disabled={@more is none}
      on.click={if @more is some(more) { on.change(more) }}
    >
      <Icon name={icons.plus}/>
    </button>
  </div>
}
