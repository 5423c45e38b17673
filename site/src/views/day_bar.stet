// A day's time as a bar, with a block for each case.
import ../rules/agenda { Day }
import ../store
import ./words { time_span }

// The whole width stands for `scale` minutes. `spent` is the time that has already gone.
pub view DayBar(day: Day, scale: Int, spent: Int = 0, is_thin: Bool = false) {
  free = day.available - day.planned()

  <div class="day-bar" class.thin={is_thin} aria-hidden="true">
    if spent > 0 {
      <Block label="Done" minutes={spent} scale={scale} class="spent"/>
    }
    for sitting in day.sittings key sitting.task.id {
      case = store.find(sitting.task.id) else continue
      <Block
        label={case.dispute.facts.merchant}
        minutes={sitting.minutes}
        scale={scale}
        class="booked"
        class.unfinished={not sitting.finishes}
      />
    }
    if free > 0 {
      <Block label="Free" minutes={free} scale={scale} class="free"/>
    }
  </div>
}

view Block(label: Str, minutes: Int, scale: Int, ...div) {
  <div
    style.width="{F64(minutes * 100) / F64(max(scale, 1))}%"
    data-tip="{label}, {time_span(minutes)}"
    ...
  >
    <b>{label}</b>
    <span>{time_span(minutes)}</span>
  </div>
}
