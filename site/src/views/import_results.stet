// What each row of a file would do, with the refusals first.
import fields
import locale
import time { Date }
import extra/data_table { DataTable, column }
import ../rules/importing { Effect, Outcome, Redating }
import ../rules/notice_file { Problem }
import ../store
import ./words { describe_step, money }

table Verdict      | label: Str         | tone: Literal {
  refused          | "Refused"          | "danger"
  added            | "Added"            | "success"
  recorded         | "Recorded"         | "success"
  matched          | "Matched"          | "primary"
  already_imported | "Already imported" | "muted"
}

table verdict_of(effect: Effect) -> Verdict {
  :refused(_)       => :refused
  :added(_)         => :added
  :recorded(_)      => :recorded
  :matched(_, _)    => :matched
  :already_imported => :already_imported
}

pub data ResultRow { line: Int, notice: Text, case: Text, result: Text, detail: Text }

pub ResultRow is fields.Fields

pub view ImportResults(outcomes: [Outcome]) {
  live columns = [
    column("line", "Line", width: 80),
    column("notice", "Notice", width: 180, cell_class: "wrap"),
    column("case", "Case", width: 260, cell_class: "wrap"),
    column("result", "Result", filter: true, width: 160),
    column("detail", "Details", sortable: false, width: 440, cell_class: "wrap"),
  ]
  live table = data_table.table(
    outcomes.sorted_by(it => (it.effect is not :refused(_), it.line)).map(row_for),
    row => "{row.line}",
    @columns,
  )

  <ul class="bare row" id="counts">
    for count in count_results(outcomes) { <li class="badge">{count}</li> }
  </ul>
  <DataTable table={@table} label="Results" empty="This file has no notices.">
    view cell(row, field) {
      if field == "result"
          and Verdict.all.first_where(it => it.label == row.result) is some(verdict) {
        <span class="badge {verdict.tone}">{row.result}</span>
      } else {
        "{@table.cell_text(row, field)}"
      }
    }
  </DataTable>
}

// Leaves out the results that no row has.
pub fn count_results(outcomes: [Outcome]) -> List<Text> {
  var counts = List<Text>()
  for verdict in Verdict.all {
    count = outcomes.count(outcome => verdict_of(outcome.effect) == verdict)
    if count > 0 {
      counts.push("{count.with_commas()} {verdict.label.lower_ascii()}")
    }
  }

  counts
}

fn row_for(outcome: Outcome) -> ResultRow {
  ResultRow {
    line: outcome.line,
    notice: join_parts(outcome.number, outcome.notice_type),
    case: join_parts(outcome.reference, outcome.merchant),
    result: verdict_of(outcome.effect).label,
    detail: describe(outcome.effect),
  }
}

fn join_parts(first: Str, second: Str) -> Text {
  [first, second].filter(part => not part.is_empty()).join(" · ")
}

fn describe(effect: Effect) -> Text {
  match effect {
    :refused(problem) => explain(problem)
    :already_imported => ""
    :matched(day, redating) =>
      "You entered this, dated {locale.date(day)}{redating.map(and_redated) else ""}"
    :added(facts) => {
      reason = store.desk.book.reasons.get(facts.reason)?.name else ""
      dispute = "{money(facts.amount)} disputed by {facts.shopper} on {locale.date(facts.received)}"
      "{join_parts(dispute, reason)}{and_due("answer due", facts.answer_due)}"
    }
    :recorded(notice) => "{describe_step(notice.step)} on {locale.date(notice.day)}{and_due("reply due", notice.reply_due)}"
  }
}

fn and_redated(redating: Redating) -> Text {
  Redating { was, now, given } = redating
  moved = if now == was {
    and_due("still due", now)
  } else {
    and_due("was due", was) + and_due("now due", now)
  }

  if given == now { moved } else { moved + and_due("the notice's deadline was", given) }
}

fn and_due(words: Str, due: Date?) -> Text {
  if due is some(day) { " · {words} {locale.date(day)}" } else { "" }
}

fn explain(problem: Problem) -> Text {
  match problem {
    :blank(:notice) => "Its notice number is blank."
    :blank(:notice_type) | :bad(:notice_type) => "Its type isn't new, refund, escalated or decided."
    :blank(column) => "Its {column.heading} is blank."
    :bad(:amount) => "Its amount isn't like 1380 or 1380.50, or is over 9,999,999,999.99."
    :bad(:due) => "Its due date isn't a date like 2027-03-01."
    :bad(_) => "Its date isn't one like 2027-03-01."
    :no_reason_fits => "None of your reasons has that name or code. List their codes under Rules."
    :several_reasons_fit => "More than one of your reasons has that name or code."
    :unknown_reference => "No case has that reference."
    :number_in_use(merchant, reference) =>
      "Its number belongs to another notice, on {join_parts(reference?.written else "", merchant)}."
    :forbidden(refusal) => refusal.message
  }
}
