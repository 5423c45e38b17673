// The desk that the page shows, and the only ways to change it.
import widgets/toasts
import ./calendar
import ./rules/agenda { outlook_for }
import ./rules/case_change { CaseChange }
import ./rules/desk { Desk }
import ./rules/dispute { DisputeId }
import ./rules/overview { Case, list_cases }
import ./rules/refusal { Refusal }
import ./samples/sample_desk { sample_desk }
import ./saving
import ./undoing

const days_ahead = 7

// What the analyst is told once a change has been saved.
data Receipt { text: Text, offers_undo: Bool }

var first_desk = sample_desk(calendar.today)

live steps = undoing.steps(on.undo: undo())

// Once another tab has saved, Undo would erase what that tab has done.
live kept =
  saving.keeper<Receipt>(@first_desk, on.overtaken: @steps.forget(), on.saved: show(value))

// This has a change at once, as a field needs it to.
pub live desk = @kept.latest
pub live cases = list_cases(@desk, calendar.today)

// Planning can take seconds, so it follows the save and doesn't hold it up.
pub live outlook = outlook_for(@kept.saved, calendar.today, days_ahead)

pub live is_unreadable = @kept.is_unreadable
pub live is_unsaved = @kept.has_failed
pub live can_undo = @steps.can_undo
pub live can_redo = @steps.can_redo

pub fn find(id: DisputeId) -> Case? { @cases.first_where(case => case.id == id) }

// Makes a change and saves it, as one step for Undo. A change that's refused does nothing.
// `field` names the field that's being typed in, so that a visit to it is one step.
// `notice` tells the analyst what has been done, and offers Undo if that changed anything.
pub fn change(
  make_change: pure fn(edit Desk) fails Refusal,
  field: Text? = none,
  notice: Str? = none,
) fails Refusal {
  @kept.read_again()
  var changed = copy @desk
  make_change(edit changed)
  is_step = changed != @desk
  if is_step { @steps.record(@desk, field) }
  @kept.save(changed, notice.map(text => Receipt { text, offers_undo: is_step }))
}

pub fn change_case(id: DisputeId, case_change: CaseChange, field: Str? = none, notice: Str? = none)
    fails Refusal {
  day = calendar.today
  change(
    it => it.change(id, case_change, day),
    field: field.map(name => "{id} {name}"),
    notice: notice,
  )
}

pub fn leave_field() { @steps.leave_field() }

fn show(receipt: Receipt) {
  if receipt.offers_undo { @steps.offer(receipt.text) } else { toasts.show(receipt.text) }
}

pub fn undo() {
  @kept.read_again()
  var earlier = copy @desk
  if @steps.go_back(edit earlier) { restore(earlier) }
}

pub fn redo() {
  @kept.read_again()
  var later = copy @desk
  if @steps.go_on(edit later) { restore(later) }
}

fn restore(other: Desk) {
  var changed = copy @desk
  changed.restore(other)
  @kept.save(changed, none)
}
