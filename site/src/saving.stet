// Keeps the desk in the browser, and keeps two tabs from saving over each other. A browser has no
// lock on its storage, and tells a tab what the others have stored only while that tab is idle.
//
// So a change isn't saved at once. It's a draft until this tab has heard from the others, which
// takes a moment, and then it's either written or refused.
import storage
import widgets/toasts
import ./rules/desk { Desk }

const desk_key = "desk"

// The slot moves a text that it can't read to this key, when it first saves over it.
const set_aside_key = "{desk_key}.unread"

// A large desk takes long to write, but a sign under this key reaches the other tabs at once.
const sign_key = "{desk_key}.saving"

// A tab that's killed while it saves leaves its sign up.
const longest_save = 10s

// `replaces` is the text that was stored when the draft was begun.
data Draft { desk: Desk, replaces: Text? }

// `first_desk` stands in while none that can be read is stored. `on.overtaken` says that another
// tab has saved, and `on.saved` gives back the receipt that came with a draft, once that's written.
pub helper keeper<Receipt: Copy + Owned>(first_desk: Desk, on.overtaken, on.saved: Receipt) {
  var draft: Draft? = none
  live slot = storage.slot(desk_key, first_desk, area: :unsent, on.outside_change: on.overtaken())

  // These two are the same, except while there's a draft, which only `latest` has.
  pub live saved = @slot.value
  pub live latest = @draft?.desk else @slot.value

  pub live is_unreadable = @slot.is_unreadable

  // Whether storage refused the last write, so that even `saved` will go when the page closes.
  pub live has_failed = @slot.has_failed

  pub fn read_again() { @slot.read_again() }

  // A change that's made while there's a draft takes that draft's place.
  pub action save(changed: Desk, receipt: Receipt?) {
    restart if running

    replaces = if @draft is some(draft) { copy draft.replaces } else { stored_text() }
    @draft = Draft { desk: changed, replaces }
    await hear_from_other_tabs()
    if write_draft() and receipt is some(given) { await on.saved(given) }
  }

  task save_on_leaving {
    loop {
      await Window.wait_for(["pagehide"])
      _ = write_draft()
    }
  }

  // This is the only way to storage. It refuses a draft that would erase another tab's change.
  fn write_draft() -> Bool {
    pending = @draft.take() else return false
    if is_another_tab_saving() or stored_text() != pending.replaces {
      on.overtaken()
      toasts.show(
        "Your last change here was refused, because another tab saved while this one was busy. Please make it again.",
        kind: :error,
        duration: 0s,
      )
      return false
    }

    _ = Storage.set(:local, sign_key, "{Clock.now().ms()}")
    @slot.change(stored => stored = copy pending.desk)
    _ = Storage.set(:local, sign_key, none)
    true
  }
}

pub fn stored_text() -> Text? { Storage.get(:unsent, desk_key) }

pub fn set_aside_text() -> Text? { Storage.get(:unsent, set_aside_key) }

// This tab may have been busy during a pause that took long, so only a short one counts. On a large
// screen none is very short, so it asks less each time.
fn hear_from_other_tabs() {
  var short = 4ms
  loop {
    start = Clock.monotonic()
    await sleep(0s)
    if Clock.monotonic() - start <= short { return }
    short = short * 2
  }
}

fn is_another_tab_saving() -> Bool {
  began = Storage.get(:local, sign_key)?.to_int() else return false
  Moment.checked_from_ms(began)?.is_within_last(longest_save, Clock.now()) == true
}
