// The form that adds or changes a reason.
import icons
import text_search
import widgets/combobox { MultiSelect, Option }
import ../rules/code { Code }
import ../rules/refusal { Refusal }
import ../rules/rulebook { Days, EvidenceSet, KindId, Reason, ReasonId }
import ../store
import ./form_dialog { FormDialog }
import ./icon_button { IconButton }

const new_reason = Reason {
  name: "",
  days_to_answer: 20,
  days_to_review: 30,
  days_to_reply: 10,
  answer_fee: 15.00,
  arbitration_fee: 500.00,
  writing_minutes: 30,
  sets: [],
}

pub view ReasonForm(id: ReasonId?, on.close) {
  var draft = saved_reason(id) else new_reason

  // These are kept apart from the draft, since a set is empty while it's being filled in.
  var sets = sets_to_edit(saved_reason(id))
  var problem = ""
  var opened_with = saved_reason(id)

  fn save() {
    if saved_reason(id) is some(saved) and saved != @opened_with { fail Refusal.changed_elsewhere }
    if @draft.name.is_blank() { fail Refusal.blank }
    var reason = Reason { ..@draft, name: @draft.name.trim(), sets: [] }
    for set in @sets {
      reason.sets.push(EvidenceSet.of(set) else fail Refusal.empty_set)
    }

    saved_id = id
    store.change(desk => desk.save_reason(saved_id, reason))
    on.close()
  }

  fn delete(saved_id: ReasonId) {
    store.change(desk => desk.remove_reason(saved_id), notice: "The reason was deleted")
    on.close()
  }

  <FormDialog
    title={if id is none { "New reason" } else { "Edit the reason" }}
    button="Save"
    problem={edit @problem}
    on.submit={save() catch refusal { @problem = refusal.message }}
    on.close={on.close()}
  >
    <Terms reason={edit @draft}/>
    <CodesField codes={edit @draft.codes}/>
    <SetFields sets={edit @sets}/>
    view other_buttons() {
      if id is some(saved_id) {
        <button
          type="button"
          class="ghost danger"
          on.click={delete(saved_id) catch refusal { @problem = refusal.message }}
        >
          "Delete"
        </button>
      }
    }
  </FormDialog>
}

fn saved_reason(id: ReasonId?) -> Reason? { store.desk.book.reasons.get(try id) }

fn sets_to_edit(reason: Reason?) -> List<List<KindId>> {
  saved = reason else return [[]]
  saved.sets.map(set => set.map(kind => kind))
}

view Terms(edit reason: Reason) {
  <label>"Name" <input required autofocus value={edit @reason.name}/></label>
  <div class="fields terms">
    <label>
      "Days to answer" <input inputmode="numeric" required value={edit @reason.days_to_answer}/>
    </label>
    <label>
      "Days for their review"
      <input inputmode="numeric" required value={edit @reason.days_to_review}/>
    </label>
    <label>
      "Days to reply if escalated"
      <input inputmode="numeric" required value={edit @reason.days_to_reply}/>
    </label>
    <label>
      "Fee to answer" <input inputmode="decimal" required value={edit @reason.answer_fee}/>
    </label>
    <label>
      "Fee if arbitration is lost"
      <input inputmode="decimal" required value={edit @reason.arbitration_fee}/>
    </label>
    <label>
      "Minutes to write a response"
      <input inputmode="numeric" required value={edit @reason.writing_minutes}/>
    </label>
  </div>
}

view CodesField(edit codes: List<Code>) {
  <fieldset class="stack">
    <legend>"Codes that notices give for it, such as 13.1"</legend>
    <MultiSelect
      aria-label="Codes"
      allows_custom={true}
      options={[]}
      chosen={@codes.map(code => Option { value: code.written, label: code.written })}
      on.change={@codes = value.filter_map(option => Code.read(option.value))}
    />
  </fieldset>
}

view SetFields(edit sets: List<List<KindId>>) {
  <fieldset class="stack">
    <legend>"Acceptable evidence: any one of these sets is enough"</legend>
    for at, _ in @sets key at {
      <div class="set">
        <SetField label="Set {at + 1}" set={edit @sets[at]}/>
        <IconButton
          label="Remove set {at + 1}"
          icon={icons.trash_2}
          disabled={@sets.size == 1}
          on.click={_ = @sets.remove(at)}
        />
      </div>
    }
    <div>
      <button type="button" class="small" on.click={@sets.push([])}>"Add another set"</button>
    </div>
  </fieldset>
}

view SetField(label: Str, edit set: List<KindId>) {
  var search = ""
  live options = store.desk.book.kinds.keys().filter_map(option_for)

  <MultiSelect
    aria-label={label}
    chosen={@set.filter_map(option_for)}
    options={@options.filter(option => text_search.contains(option.label, @search))}
    on.search={@search = value}
    on.change={@set = value.filter_map(option => option.value.to_int())}
  />
}

fn option_for(id: KindId) -> Option? {
  Option { value: "{id}", label: (try store.desk.book.kinds.get(id)).name }
}
