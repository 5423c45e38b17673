// The rules that the desk works under.
import locale
import ../rules/hours { DayMinutes }
import ../store
import ./backups { Backups }
import ./frame { Frame }
import ./hours_stepper { HoursStepper }
import ./kind_table { KindTable }
import ./reason_table { ReasonTable }

view RulesScreen() at "/rules" in Frame {
  <title>"Rules · Dispute Desk"</title>
  <main class="flow">
    <header>
      <hgroup>
        <h1>"Rules"</h1>
        <p>
          "These start as examples, so set them to your network's. A change applies to open cases at once."
        </p>
      </hgroup>
    </header>
    <ReasonTable/>
    <div class="columns">
      <div class="wide"><KindTable/></div><div class="stack"><UsualWeek/><Backups/></div>
    </div>
  </main>
}

view UsualWeek() {
  <div class="panel stack">
    <hgroup>
      <h2>"Your usual week"</h2><p>"The plan counts on this much time for disputes."</p>
    </hgroup>
    for day, minutes in store.desk.hours.usual key day {
      <HoursStepper
        label={locale.weekday_name(day + 1)}
        minutes={minutes}
        on.change={set_usual_time(day, value)}
      />
    }
  </div>
}

fn set_usual_time(day: Int, minutes: DayMinutes) {
  store.change(desk => desk.hours.usual[day] = minutes)
}
