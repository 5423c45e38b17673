// Keeps two tabs from saving over each other. A browser has no lock on its storage, and tells a tab
// what the others have stored only while that tab is idle.

const saving_key = "desk.saving"

// A tab that's killed while it saves leaves its sign up.
const longest_save = 10s

// Waits until this tab has heard what the others have stored. It may have been busy during a pause
// that took long, so only a short one counts. On a large screen none is very short, so it asks less
// each time.
pub fn catch_up() {
  var short = 4ms
  loop {
    start = Clock.monotonic()
    await sleep(0s)
    if Clock.monotonic() - start <= short { return }
    short = short * 2
  }
}

// A large desk takes long to write, but this sign reaches the other tabs at once.
pub fn begin_saving() { _ = Storage.set(:local, saving_key, "{Clock.now().ms()}") }

pub fn end_saving() { _ = Storage.set(:local, saving_key, none) }

pub fn is_one_saving() -> Bool {
  began = Storage.get(:local, saving_key)?.to_int() else return false
  Moment.checked_from_ms(began)?.is_within_last(longest_save, Clock.now()) == true
}
