// The desks that Undo and Redo go back and on to, and the offer to undo the latest change.
import extra/undo { History }
import widgets/toasts
import ./rules/desk { Desk }

const max_steps = 100

// `on.undo` says that the analyst has taken up an offer.
pub helper steps(on.undo) {
  var history = History<Desk>.new(max_steps: max_steps)
  var last_field: Text? = none

  pub live can_undo = @history.can_undo()
  pub live can_redo = @history.can_redo()

  // A run of changes that name the same `field`, as typing makes, is one step, until `leave_field`.
  pub fn record(before: Desk, field: Text?) {
    if field is none or field != @last_field { @history.record(before) }
    @last_field = field
    offer.stop()
  }

  pub fn leave_field() { @last_field = none }

  // Each of these returns false, and leaves the desk as it is, if there's no step that way.
  pub fn go_back(edit desk: Desk) -> Bool {
    end_step()
    @history.undo(edit desk)
  }

  pub fn go_on(edit desk: Desk) -> Bool { @history.redo(edit desk) }

  pub fn forget() {
    @history.clear()
    end_step()
  }

  // Says what has just been done, and offers to undo it. The offer ends at the next change, since
  // it would undo that one instead.
  pub action offer(text: Text) {
    restart if running

    if await toasts.show_with_button(text, "Undo") { await on.undo() }
  }

  fn end_step() {
    leave_field()
    offer.stop()
  }
}
