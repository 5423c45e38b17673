// The first screen: what to work on today, what can wait, and who has the rest.
import locale
import ../calendar
import ../rules/agenda { Agenda, Day, Sitting }
import ../rules/hours { DayMinutes }
import ../rules/overview { totals_of }
import ../store
import ./badges { CaseLink, DeadlineBadge, FirstBadge }
import ./day_bar { DayBar }
import ./frame { Frame }
import ./hours_stepper { HoursStepper }
import ./task_lists { LaterTasks, LeftOutCases, TodaysTasks }
import ./words { money, time_span }

view Today() at "/" in Frame {
  <title>"Today · Dispute Desk"</title>
  <main class="flow">
    <header>
      <hgroup><h1>"Today's work"</h1><p>{locale.date(calendar.today, :full)}</p></hgroup>
      <HoursStepper
        label="Time today"
        minutes={store.desk.hours.minutes_on(calendar.today)}
        on.change={set_time_today(value)}
      />
    </header>
    match store.outlook {
      :planned(agenda) => <Proposal agenda={agenda}/>
      :too_large => <p class="alert warning" role="alert">
        "This desk is too large to plan, because so many of its cases are due far ahead. The other screens still work, and the board lists the nearest deadlines first. The plan comes back once enough cases are answered or closed."
      </p>
    }
  </main>
}

view Proposal(agenda: Agenda) {
  live spent = store.desk.minutes_spent(calendar.today)

  <div class="panel stack">
    <Figures day={agenda.today}/>
    <DayBar day={agenda.today} spent={@spent} scale={@spent + agenda.today.available}/>
  </div>
  <div class="layout">
    <div class="pile">
      <TodaysTasks agenda={agenda}/><LeftOutCases agenda={agenda}/><LaterTasks agenda={agenda}/>
    </div>
    <div class="pile"><ComingDays days={agenda.coming}/><Waiting/></div>
  </div>
}

fn set_time_today(minutes: DayMinutes) {
  today = calendar.today
  store.change(desk => desk.hours.exception = (today, minutes))
}

view Figures(day: Day) {
  finished = day.sittings.filter(sitting => sitting.finishes)
  ours = store.cases.filter(case => case.turn == :analyst)
  theirs = store.cases.filter(case => case.is_waiting())

  <dl class="figures">
    <Figure
      label="Planned"
      value={time_span(day.planned())}
      note="of {time_span(day.available)} left today"
    />
    <Figure
      label="Expected gain"
      value={money(finished.sum(sitting => sitting.task.gain))}
      note="from {finished.size.with_noun("response", "responses")}, after fees"
    />
    <Figure
      label="Your turn"
      value={money(totals_of(ours).amount(:open))}
      note="open in {ours.size.with_noun("case", "cases")}"
    />
    <Figure
      label="With others"
      value={money(totals_of(theirs).amount(:open))}
      note="open in {theirs.size.with_noun("case", "cases")}"
    />
  </dl>
}

view Figure(label: Str, value: Str, note: Str) {
  <div><dt>{label}</dt><dd class="big figure">{value}</dd><dd class="muted">{note}</dd></div>
}

view ComingDays(days: [Day]) {
  longest = days.map(day => day.available).max() else 0

  <section class="stack">
    <h2>"The week ahead"</h2>
    <ul class="panel week">
      for day in days {
        due = store.cases.count(
          case => case.dispute.standing.phase.is_ours and case.deadline == day.date
        )
        <li>
          <span>"{locale.date(day.date, :short_weekday)} {day.date.day}"</span>
          if day.available == 0 {
            <small class="muted">"Day off"</small>
          } else {
            <div>
              <DayBar day={day} scale={longest} is_thin={true}/>
              <span class="sr-only">"{time_span(day.planned())} planned"</span>
            </div>
          }
          if due > 0 { <small class="warning figure">"{due} due"</small> }
          if not day.sittings.is_empty() {
            <small class="muted cases">{day.sittings.filter_map(describe).join(" · ")}</small>
          }
        </li>
      }
    </ul>
  </section>
}

fn describe(sitting: Sitting) -> Text? {
  case = try store.find(sitting.task.id)
  "{case.dispute.facts.merchant}, {time_span(sitting.minutes)}"
}

view Waiting() {
  waiting = store.cases.filter(case => case.is_waiting())

  <section class="stack" id="waiting">
    <hgroup><h2>"With others"</h2><p>"These take none of your planned time."</p></hgroup>
    <ul class="panel rows">
      for case in waiting {
        <li>
          <div>
            <CaseLink case={case}/>
            <small>"{money(case.dispute.standing.ledger.open)} · {case.turn.label}"</small>
          </div>
          <FirstBadge case={case}/>
          <DeadlineBadge case={case}/>
        </li>
      }
      if waiting.is_empty() { <li class="muted">"You aren't waiting on anyone."</li> }
    </ul>
  </section>
}
