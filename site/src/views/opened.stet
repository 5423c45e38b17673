// The case that's open over the screen, if any.
import ../rules/dispute { DisputeId }
import ../rules/overview { Case }
import ../store

var open_id: DisputeId? = none

pub live case: Case? = if @open_id is some(id) { store.find(id) } else { none }

pub fn open(id: DisputeId) { @open_id = id }
pub fn close() { @open_id = none }

// Without this, a case that was deleted while it was open would spring open again at Undo.
task forget_a_case_that_has_gone {
  run while @open_id is not none and @case is none

  close()
}
