// Today's date, where the analyst is.
import locale
import time { Date }

pub var today = local_today()

fn local_today() -> Date {
  locale.local_date(Clock.now()) else panic("the clock is far off")
}

// A desk is often left open overnight.
task follow_the_date {
  loop {
    await sleep(1m)
    @today = local_today()
  }
}
