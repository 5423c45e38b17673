// What has happened to a case, from the latest step back.
import ../rules/overview { Case }
import ../store
import ./words { describe_step, money, short_date }

pub view CaseHistory(case: Case) {
  live history = case.dispute.history

  fn take_back() {
    store.change_case(case.id, :take_back, notice: "The last step was taken back")
  }

  <section class="panel stack" id="history" tabindex="-1">
    <div class="row">
      <h3>"History"</h3>
      if not @history.is_empty() {
        <button class="small ghost end" on.click={take_back()}>"Take back the last step"</button>
      }
    </div>
    <ol class="bare">
      for at, entry in @history.reversed() key at {
        <li>
          <time>{short_date(entry.day)}</time>
          <span>
            {describe_step(entry.step)}<Number case={case} step={@history.size - 1 - at}/>
          </span>
        </li>
      }
      <li>
        <time>{short_date(case.dispute.facts.received)}</time>
        <span>
          "Dispute for {money(case.dispute.facts.amount)} received"<Number case={case} step={none}/>
        </span>
      </li>
    </ol>
  </section>
}

view Number(case: Case, step: Size?) {
  number = store.desk.notice_for(case.id, step) else return

  <small class="muted">" · Notice {number.written}"</small>
}
