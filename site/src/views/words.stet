// How amounts, times and deadlines are written.
import locale
import time { Date }
import ../rules/dispute { Facts }
import ../rules/ledger { Usd }
import ../rules/standing { Step }

pub fn money(amount: Usd) -> Text { locale.money(amount, "USD") }

pub fn gain_or_loss(gain: Usd) -> Text {
  if gain < 0 { "{money(-gain)} loss" } else { "+{money(gain)}" }
}

pub fn short_date(day: Date) -> Text { locale.date(day, :month_and_day) }

pub fn time_span(minutes: Int) -> Text {
  match (minutes / 60, minutes % 60) {
    (0, rest) => "{rest} min"
    (hours, 0) => "{hours} h"
    (hours, rest) => "{hours} h {rest} min"
  }
}

pub fn due_in(days: Int) -> Text {
  match days {
    0 => "Due today"
    1 => "Due tomorrow"
    _ if days < 0 => "{(-days).with_noun("day", "days")} late"
    else => "Due in {days} days"
  }
}

// Ends a line of a case's details with its reference, if it has one.
pub fn with_reference(details: Str, facts: Facts) -> Text {
  if facts.reference is some(reference) { "{details} · {reference.written}" } else { details }
}

pub fn describe_step(step: Step) -> Text {
  match step {
    :gather => "Gathering evidence"
    :ask_merchant(chase_on) => "Waiting for the merchant until {short_date(chase_on)}"
    :answer => "Response sent"
    :escalate => "Escalated by the shopper's bank"
    :refund(amount) => "{money(amount)} refunded"
    :concede(amount) => "{money(amount)} conceded"
    :decide(won) => "Decided, with {if won == 0 { "nothing" } else { money(won) }} won"
  }
}

expect [0, 59, 60, 135].map(time_span) == ["0 min", "59 min", "1 h", "2 h 15 min"]
expect [-1, 0, 1, 2].map(due_in) == ["1 day late", "Due today", "Due tomorrow", "Due in 2 days"]
