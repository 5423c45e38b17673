// The kinds of evidence, with the time that each takes to gather.
import fields
import icons { Icon }
import extra/data_table { column }
import ../rules/refusal { Refusal }
import ../rules/rulebook { Kind, KindId }
import ../store
import ./form_dialog { FormDialog }
import ./icon_button { IconButton }
import ./words { time_span }

pub data KindRow { id: KindId, name: Text, minutes: Int }

pub KindRow is fields.Fields

pub view KindTable() {
  var is_adding = false
  var editing: KindId? = none
  live rows =
    store.desk.book.kinds.map((id, kind) => KindRow { id, name: kind.name, minutes: kind.minutes })
  live columns = [
    column("name", "Evidence", cell_class: "wrap"),
    column("minutes", "Time to gather"),
    data_table.actions_column("Edit"),
  ]
  live table = data_table.table(@rows, row => "{row.id}", @columns, is_paged: false)

  <div class="panel stack" id="kinds">
    <div class="row">
      <h2>"Kinds of evidence"</h2>
      <button class="end" on.click={@is_adding = true}>
        <Icon name={icons.plus}/>"Add a kind"
      </button>
    </div>
    <data_table.Table
      table={@table}
      label="Kinds of evidence"
      empty="There are none yet."
      cards={false}
    >
      view cell(row, field) {
        match field {
          "name" => "{row.name}"
          "minutes" => "{time_span(row.minutes)}"
          else => <IconButton
            label="Edit {row.name}"
            icon={icons.pencil}
            on.click={@editing = row.id}
          />
        }
      }
    </data_table.Table>
  </div>
  if @is_adding { <KindForm id={none} on.close={@is_adding = false}/> }
  if @editing is some(id) {
    <KindForm key={id} id={id} on.close={@editing = none}/>
  }
}

view KindForm(id: KindId?, on.close) {
  var draft = saved_kind(id) else Kind { name: "", minutes: 15 }
  var problem = ""
  var opened_with = saved_kind(id)

  fn save() {
    if saved_kind(id) is some(saved) and saved != @opened_with { fail Refusal.changed_elsewhere }
    if @draft.name.is_blank() { fail Refusal.blank }
    (saved_id, kind) = (id, Kind { ..@draft, name: @draft.name.trim() })
    store.change(desk => desk.save_kind(saved_id, kind))
    on.close()
  }

  fn delete(saved_id: KindId) {
    store.change(desk => desk.remove_kind(saved_id), notice: "The kind of evidence was deleted")
    on.close()
  }

  <FormDialog
    title={if id is none { "New kind of evidence" } else { "Edit the evidence" }}
    button="Save"
    problem={edit @problem}
    on.submit={save() catch refusal { @problem = refusal.message }}
    on.close={on.close()}
  >
    <label>"Name" <input required autofocus value={edit @draft.name}/></label>
    <label>
      "Minutes to gather" <input inputmode="numeric" required value={edit @draft.minutes}/>
    </label>
    view other_buttons() {
      if id is some(saved_id) {
        <button
          type="button"
          class="ghost danger"
          on.click={delete(saved_id) catch refusal { @problem = refusal.message }}
        >
          "Delete"
        </button>
      }
    }
  </FormDialog>
}

fn saved_kind(id: KindId?) -> Kind? { store.desk.book.kinds.get(try id) }
