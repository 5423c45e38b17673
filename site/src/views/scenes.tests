// Desks for the page tests. Their clock starts on Monday, March 1, 2027.
import json
import test_tabs { BrowserTab, css, open_tab, role }
import time { Date }
import ../rules/desk { Desk }
import ../rules/dispute { DisputeId, Facts, Odds }
import ../rules/helpers { code, days_ago, facts_of, gather_and_answer, march, small_book }
import ../rules/hours { Hours }
import ../rules/ledger { Amount }
import ../samples/standard_rules { StandardKind, StandardReason, standard_book }

pub fn add_case(
  edit desk: Desk,
  merchant: Str,
  amount: Amount,
  odds: Odds,
  age: Int,
) -> ignorable DisputeId {
  desk.add(Facts { ..facts_of(amount, days_ago(age)), merchant }, odds, 0, march(1))
}

// A weekday has two hours, and a case with no evidence takes one.
pub fn empty_desk() -> Desk {
  var desk = Desk(small_book())
  desk.hours = Hours { usual: [120, 120, 120, 120, 120, 0, 0] }
  desk
}

pub fn busy_desk() -> Desk {
  var desk = empty_desk()
  bikes = add_case(edit desk, "Bikes", 1_000.00, 60, 5)
  desk.change(bikes, :record(:refund(200.00), days_ago(4)), march(1))
  add_case(edit desk, "Cafe", 100.00, 80, 10)
  add_case(edit desk, "Gym", 20.00, 50, 2)
  hotel = add_case(edit desk, "Hotel", 700.00, 70, 20)
  gather_and_answer(edit desk, hotel, days_ago(15))
  desk.change(hotel, :record(:escalate, days_ago(3)), march(1))
  piano = add_case(edit desk, "Piano", 5_000.00, 90, 9)
  gather_and_answer(edit desk, piano, days_ago(9))
  add_case(edit desk, "Rugs", 300.00, 50, 0)
  desk
}

// It has the starting rules and hours, and each case's reference is its initial. Bikes' reply is
// due on March 11, Cafe's answer on March 31, and Rugs' on March 21.
pub fn three_cases() -> Desk {
  var desk = Desk(standard_book())
  for (merchant, amount, reason, age) in [
    ("Bikes", Amount(900.00), StandardReason.duplicate, 20),
    ("Cafe", 100.00, :not_as_described, 0),
    ("Rugs", 300.00, :duplicate, 0),
  ] {
    facts = Facts { ..facts_of(amount, days_ago(age)), merchant, reason: reason.id() }
    desk.add(Facts { ..facts, reference: code(merchant[..1]) }, 50, 0, march(1))
  }

  answer_with_everything(edit desk, 1001, days_ago(15))
  desk.change(1001, :record(:escalate, march(1)), march(1))
  with_answer_due(desk, 1003, march(21))
}

pub fn answer_with_everything(edit desk: Desk, id: DisputeId, day: Date) {
  for kind in StandardKind.all { desk.change(id, :set_status(kind.id(), :in_hand(day)), day) }
  desk.change(id, :record(:answer, day), day)
}

pub fn with_answer_due(take desk: Desk, id: DisputeId, answer_due: Date?) -> Desk {
  desk.change(id, :correct(Facts { ..copy desk.disputes[id].facts, answer_due }), march(1))
  desk
}

pub fn open_desk(desk: Desk, address: Str = "/") -> BrowserTab {
  tab = open_tab(address)
  tab.store(:unsent, "desk", json.encode(desk))
  tab.reload()
  tab
}

pub fn saved_desk(tab: BrowserTab) -> Desk? {
  json.try_decode<Desk>(try tab.stored(:unsent, "desk"))
}

fn choose_file(tab: BrowserTab, button: Str, name: Str, media_type: Str, bytes: [u8]) {
  tab.add_file(name, media_type, bytes)
  tab.click(button)
  tab.type(css("input[type=file]"), name)
}

pub fn choose_notices(tab: BrowserTab, bytes: [u8]) {
  if tab.address() != "/import" { tab.click(role(:link, "Import")) }
  choose_file(tab, "Choose a file", "notices.csv", "text/csv", bytes)
}

pub fn choose_backup(tab: BrowserTab, text: Str) {
  choose_file(tab, "Restore a backup", "backup.json", "application/json", text.bytes)
}

// Adds a case through the form, and returns the number that the page shows for it.
pub fn add_dispute(tab: BrowserTab, merchant: Str, reference: Str = "") -> ignorable DisputeId {
  tab.click("Add a dispute")
  tab.type("Merchant", merchant)
  tab.type("Shopper", "Bo")
  tab.type("Reason", "Not received")
  tab.type("Amount disputed", "90")
  if not reference.is_empty() { tab.type("Network reference", reference) }
  tab.click("Add the dispute")
  number = tab.texts(css("dialog .title p"))[0].cut(' ').0.replace("#", "")
  tab.click("Close")
  number.to_int() else panic("a case's heading starts with its number")
}

// These two read Today's screen, which may be behind an open case.
pub fn time_left(tab: BrowserTab) -> Text {
  tab.texts(css(".figures .muted"))[0].replace("of ", "").replace(" left today", "")
}

pub fn todays_plan(tab: BrowserTab) -> List<Text> {
  times = tab.texts(css("#tasks .time"))
  merchants = tab.texts(css("#tasks .case-link"))
  List.filled_by(merchants.size, at => "{merchants[at]}, {times[at]}")
}

pub fn put_first(tab: BrowserTab, merchant: Str) {
  tab.click(css(".case-link", text: merchant))
  for button in ["Put first", "Close"] { tab.click(button) }
}

// The cases that show the mark, on Today or on the board.
pub fn marked(tab: BrowserTab) -> List<Text> { tab.texts(css("main li:has(.first) .case-link")) }

pub fn enter_minutes(tab: BrowserTab, work: Str, typed: Str) {
  tab.type("Minutes done on {work}", typed)
  tab.press("enter")
}

pub fn tick(tab: BrowserTab, kinds: [Str]) {
  for kind in kinds { tab.click(role(:checkbox, kind)) }
}

// The open case's refunded, conceded, won, lost, open and disputed amounts.
pub fn amounts(tab: BrowserTab) -> Text { tab.texts(css("#money dd")).join(" ") }
