// The table of deadlines, fees and acceptable evidence for each reason.
import fields
import icons { Icon }
import extra/data_table { column }
import ../rules/ledger { Usd }
import ../rules/rulebook { Reason, ReasonId }
import ../store
import ./icon_button { IconButton }
import ./reason_form { ReasonForm }
import ./words { money }

pub data ReasonRow {
  id: ReasonId,
  name: Text,
  codes: Text,
  answer: Int,
  review: Int,
  reply: Int,
  answer_fee: Usd,
  arbitration_fee: Usd,
}

pub ReasonRow is fields.Fields

pub view ReasonTable() {
  var is_adding = false
  var editing: ReasonId? = none
  live columns = [
    column("name", "Reason", width: 175, cell_class: "wrap"),
    column("sets", "Acceptable evidence", width: 400, cell_class: "wrap", has_data: false),
    column("answer", "Answer in", width: 100),
    column("review", "Their review", width: 115),
    column("reply", "Reply in", width: 95),
    column("answer_fee", "Answer fee", width: 110),
    column("arbitration_fee", "Arbitration fee", width: 125),
    data_table.actions_column("Edit"),
  ]
  live table = data_table.table(
    store.desk.book.reasons.map(row_for),
    row => "{row.id}",
    @columns,
    is_paged: false,
  )

  <div class="panel stack" id="reasons">
    <div class="row">
      <h2>"Reasons"</h2>
      <button class="end" on.click={@is_adding = true}>
        <Icon name={icons.plus}/>"Add a reason"
      </button>
    </div>
    <data_table.Table table={@table} label="Reasons" empty="Add a reason before you add a dispute.">
      view cell(row, field) {
        match field {
          "name" => <div class="name">
            <b>{row.name}</b>
            if not row.codes.is_empty() { <small class="muted codes">{row.codes}</small> }
          </div>
          "sets" => <Sets id={row.id}/>
          "answer" => "{row.answer.with_noun("day", "days")}"
          "review" => "{row.review.with_noun("day", "days")}"
          "reply" => "{row.reply.with_noun("day", "days")}"
          "answer_fee" => "{money(row.answer_fee)}"
          "arbitration_fee" => "{money(row.arbitration_fee)}"
          else => <IconButton
            label="Edit {row.name}"
            icon={icons.pencil}
            on.click={@editing = row.id}
          />
        }
      }
    </data_table.Table>
  </div>
  if @is_adding { <ReasonForm id={none} on.close={@is_adding = false}/> }
  if @editing is some(id) {
    <ReasonForm key={id} id={id} on.close={@editing = none}/>
  }
}

view Sets(id: ReasonId) {
  reason = store.desk.book.reasons.get(id) else return

  <ul class="bare sets">
    for at, set in reason.sets key at {
      <li>
        if at > 0 { <i>"or "</i> }
        {set.map(kind => store.desk.book.kind(kind).name).join(" + ")}
      </li>
    }
  </ul>
}

fn row_for(id: ReasonId, reason: Reason) -> ReasonRow {
  ReasonRow {
    id,
    name: reason.name,
    codes: reason.codes.map(code => code.written).join(", "),
    answer: reason.days_to_answer,
    review: reason.days_to_review,
    reply: reason.days_to_reply,
    answer_fee: reason.answer_fee,
    arbitration_fee: reason.arbitration_fee,
  }
}
