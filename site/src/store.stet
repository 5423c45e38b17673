// The desk that the page shows, which is kept in the browser.
import storage
import extra/undo { History }
import widgets/toasts
import ./calendar
import ./other_tabs
import ./rules/agenda { outlook_for }
import ./rules/case_change { CaseChange }
import ./rules/desk { Desk }
import ./rules/dispute { DisputeId }
import ./rules/overview { Case, list_cases }
import ./rules/refusal { Refusal }
import ./samples/sample_desk { sample_desk }

const days_ahead = 7

// A change shows at once, as a field needs it to, and is saved a moment later. `replaces` is the
// text that was saved when the draft was begun.
data Draft { desk: Desk, replaces: Text? }

// The text of a saved desk that couldn't be read, which may yet be mended.
pub var unread_text: Text? = none

var first_desk = sample_desk(calendar.today)
var history = History<Desk>.new(max_steps: 100)
var last_field: Text? = none
var draft: Draft? = none

live saved = storage.slot("desk", @first_desk, area: :unsent, on.outside_change: forget_history())

pub live desk = @draft?.desk else @saved.value

// Planning can take seconds, so it follows the save and doesn't hold it up.
pub live outlook = outlook_for(@saved.value, calendar.today, days_ahead)

pub live cases = list_cases(@desk, calendar.today)
pub live is_unreadable = @saved.is_unreadable
pub live is_unsaved = @saved.has_failed
pub live can_undo = @history.can_undo()
pub live can_redo = @history.can_redo()

pub fn find(id: DisputeId) -> Case? { @cases.first_where(case => case.id == id) }

// Makes a change and saves it, as one step for Undo. A change that's refused does nothing.
// A run of changes that name the same `field`, as typing makes, is one step, until `leave_field`.
// `notice` tells the analyst what has been done, and offers Undo if that changed anything.
pub fn change(
  make_change: pure fn(edit Desk) fails Refusal,
  field: Text? = none,
  notice: Str? = none,
) fails Refusal {
  @saved.read_again()
  var changed = copy @desk
  make_change(edit changed)
  is_step = changed != @desk
  if is_step {
    if field is none or field != @last_field { @history.record(@desk) }
    @last_field = field
    announce.stop()
  }

  save(changed, notice.map(text => Text(text)), is_step)
}

action save(changed: Desk, notice: Text?, offers_undo: Bool) {
  restart if running

  replaces = if @draft is some(draft) { copy draft.replaces } else { Storage.get(:unsent, "desk") }
  @draft = Draft { desk: changed, replaces }
  await other_tabs.catch_up()
  if write_draft() and notice is some(text) {
    if offers_undo { announce(text) } else { toasts.show(text) }
  }
}

task save_on_leaving {
  loop {
    await Window.wait_for(["pagehide"])
    _ = write_draft()
  }
}

// This is the only way to storage. It refuses a draft that would erase another tab's change.
fn write_draft() -> Bool {
  pending = @draft.take() else return false
  if other_tabs.is_one_saving() or Storage.get(:unsent, "desk") != pending.replaces {
    forget_history()
    toasts.show(
      "Your last change here was refused, because another tab saved while this one was busy. Please make it again.",
      kind: :error,
      duration: 0s,
    )
    return false
  }

  other_tabs.begin_saving()
  @saved.change(latest => latest = copy pending.desk)
  other_tabs.end_saving()
  true
}

pub fn change_case(id: DisputeId, case_change: CaseChange, field: Str? = none, notice: Str? = none)
    fails Refusal {
  day = calendar.today
  change(
    it => it.change(id, case_change, day),
    field: field.map(name => "{id} {name}"),
    notice: notice,
  )
}

pub fn leave_field() { @last_field = none }

// Says what has just been done, and offers to undo it. The offer ends at the next change, since
// it would undo that one instead.
action announce(text: Text) {
  restart if running

  if await toasts.show_with_button(text, "Undo") { undo() }
}

pub fn undo() {
  @saved.read_again()
  var restored = copy @desk
  if @history.undo(edit restored) { restore(restored) }
  end_step()
}

pub fn redo() {
  @saved.read_again()
  var restored = copy @desk
  if @history.redo(edit restored) { restore(restored) }
}

fn restore(other: Desk) {
  var changed = copy @desk
  changed.restore(other)
  save(changed, none, false)
}

// Undo would otherwise erase what another tab has done.
fn forget_history() {
  @history.clear()
  end_step()
}

fn end_step() {
  leave_field()
  announce.stop()
}

// The slot moves what it can't read to another key, when it first saves over it.
task find_unread_text {
  restart on @is_unreadable

  @unread_text = Storage.get(:unsent, if @is_unreadable { "desk" } else { "desk.unread" })
}
