// The desk that the page shows, which is kept in the browser, and today's date.
import locale
import storage
import time { Date }
import extra/undo { History }
import widgets/toasts
import ./rules/agenda { make_agenda }
import ./rules/desk { CaseChange, Desk }
import ./rules/dispute { DisputeId }
import ./rules/overview { Case, list_cases }
import ./rules/refusal { Refusal }
import ./samples/sample_desk { sample_desk }

const days_ahead = 7

pub var today = local_today()

// The text of a saved desk that couldn't be read, which may yet be mended.
pub var unread_text: Text? = none

var first_desk = sample_desk(local_today())
var history = History<Desk>.new(max_steps: 100)
var last_field: Text? = none

live saved = storage.slot("desk", @first_desk, area: :unsent, on.outside_change: forget_history())

pub live desk = @saved.value
pub live agenda = make_agenda(@desk, @today, days_ahead)
pub live cases = list_cases(@desk, @today)
pub live is_unreadable = @saved.is_unreadable
pub live is_unsaved = @saved.has_failed
pub live can_undo = @history.can_undo()
pub live can_redo = @history.can_redo()

pub fn find(id: DisputeId) -> Case? { @cases.first_where(case => case.id == id) }

// Makes a change and saves it, as one step for Undo. A change that's refused does nothing.
// A run of changes that name the same `field`, as typing makes, is one step, until `leave_field`.
// `notice` tells the analyst what has been done, and offers Undo if that changed anything.
pub fn change(
  make_change: pure fn(edit Desk) fails Refusal,
  field: Text? = none,
  notice: Str? = none,
) fails Refusal {
  before = @saved.change(latest => {
    unchanged = copy latest
    make_change(edit latest)
    unchanged
  })

  if before == @desk {
    if notice is some(text) { toasts.show(text) }
    return
  }

  if field is none or field != @last_field { @history.record(before) }
  @last_field = field
  announce.stop()
  if notice is some(text) { announce(text) }
}

pub fn change_case(id: DisputeId, case_change: CaseChange, field: Str? = none, notice: Str? = none)
    fails Refusal {
  day = @today
  change(
    it => it.change(id, case_change, day),
    field: field.map(name => "{id} {name}"),
    notice: notice,
  )
}

pub fn leave_field() { @last_field = none }

// Says what has just been done, and offers to undo it. The offer ends at the next change, since
// it would undo that one instead.
action announce(text: Text) {
  restart if running

  if await toasts.show_with_button(text, "Undo") { undo() }
}

pub fn undo() {
  var restored = copy @desk
  if @history.undo(edit restored) { restore(restored) }
  end_step()
}

pub fn redo() {
  var restored = copy @desk
  if @history.redo(edit restored) { restore(restored) }
}

fn restore(other: Desk) { @saved.change(latest => latest.restore(other)) }

// Undo would otherwise erase what another tab has done.
fn forget_history() {
  @history.clear()
  end_step()
}

fn end_step() {
  leave_field()
  announce.stop()
}

fn local_today() -> Date {
  locale.local_date(Clock.now()) else panic("the clock is far off")
}

// A desk is often left open overnight.
task follow_the_date {
  loop {
    await sleep(1m)
    @today = local_today()
  }
}

// The slot moves what it can't read to another key, when it first saves over it.
task find_unread_text {
  restart on @is_unreadable

  @unread_text = Storage.get(:unsent, if @is_unreadable { "desk" } else { "desk.unread" })
}
