// The desk that the page shows, which is kept in the browser, and today's date.
import locale
import storage
import time { Date }
import ./rules/agenda { make_agenda }
import ./rules/dispute { DisputeId }
import ./rules/overview { Case, list_cases }
import ./samples/sample_desk { sample_desk }

const days_ahead = 7

pub var today = local_today()

var first_desk = sample_desk(local_today())

live saved = storage.slot("desk", @first_desk, area: :unsent)

pub live desk = @saved.value
pub live agenda = make_agenda(@desk, @today, days_ahead)
pub live cases = list_cases(@desk, @today)

pub fn find(id: DisputeId) -> Case? { @cases.first_where(case => case.id == id) }

fn local_today() -> Date {
  locale.local_date(Clock.now()) else panic("the clock is far off")
}

// A desk is often left open overnight.
task follow_the_date {
  loop {
    await sleep(1m)
    @today = local_today()
  }
}
