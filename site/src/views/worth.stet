// The analyst's odds on a case, and what the plan makes of them.
import ../rules/overview { Case }
import ../rules/weighing { stakes_of }
import ../store
import ./task_lists { explain }
import ./words { money, time_span }

pub view Worth(case: Case) {
  stakes = stakes_of(case.dispute, case.reason)

  <section class="panel stack" id="worth">
    <h3>"Is it worth fighting?"</h3>
    <label>
      <span class="row">"Odds of winning" <b class="end figure">"{case.dispute.odds}%"</b></span>
      <input
        type="range"
        aria-label="Odds of winning"
        min="0"
        max="100"
        value={case.dispute.odds}
        on.input={store.change_case(case.id, :set_odds(value), field: "odds")}
      />
    </label>
    <dl>
      <div><dt>"Likely to recover"</dt><dd class="figure">{money(stakes.recovery)}</dd></div>
      <div><dt>{fee_label(case)}</dt><dd class="figure">{money(-stakes.fee)}</dd></div>
      <div class="sum">
        <dt>"Expected gain"</dt>
        <dd class="figure" class.success={stakes.gain() > 0} class.danger={stakes.gain() < 0}>
          {money(stakes.gain())}
        </dd>
      </div>
    </dl>
    <small class="muted">{verdict(case)}</small>
  </section>
}

fn fee_label(case: Case) -> Text {
  if case.dispute.awaited() != :reply { return "Fee to answer" }
  "{100 - case.dispute.odds}% risk of a {money(case.reason.arbitration_fee)} fee"
}

fn verdict(case: Case) -> Text {
  :planned(agenda) = store.outlook else return "This desk is too large to plan."
  if agenda.left_out.first_where(it => it.id == case.id) is some(left_out) {
    return explain(left_out.obstacle)
  }

  if agenda.today.sittings.first_where(it => it.task.id == case.id) is some(sitting) {
    return "It has {time_span(sitting.minutes)} of today's plan."
  }

  if case.is_waiting() {
    "It takes no planned time while you wait."
  } else {
    "It's planned for a later day."
  }
}
