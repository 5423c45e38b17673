// The text of a saved desk that couldn't be read, which may yet be mended.
import ./saving
import ./store

pub var text: Text? = none

task find_text {
  restart on store.is_unreadable

  @text = if store.is_unreadable { saving.stored_text() } else { saving.set_aside_text() }
}
