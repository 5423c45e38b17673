import ./helpers {
  code, facts_of, first_backup, gather_a_set, march, not_received, photo, receipt, small_book,
  tracking,
}
import ./evidence { Status }

fn desk_with_a_case() -> Desk {
  var desk = Desk(small_book())
  desk.add(facts_of(100.00, march(1)), 50, 25.00, march(1))
  desk
}

test "a case can come in partly refunded, but not refunded by more than it's for" {
  var desk = desk_with_a_case()
  expect desk.disputes.get(1001)?.standing.ledger.open == 75.00
  expect desk.add(facts_of(10.00, march(1)), 50, 10.01, march(1)) fails Refusal.more_than_open
  expect desk.add(facts_of(10.00, march(2)), 50, 0, march(1)) fails Refusal.in_the_future
  expect desk == desk_with_a_case()
}

test "ticking evidence starts the gathering, and an answer locks it" {
  var desk = desk_with_a_case()
  gather_a_set(edit desk, 1001, march(1))
  expect desk.disputes.get(1001)?.standing.phase == :gathering
  desk.change(1001, :record(:answer, march(1)), march(1))
  expect desk.change(1001, :set_status(receipt, :missing), march(1)) fails Refusal.wrong_stage
}

test "a reason stays while a case has it" {
  var desk = desk_with_a_case()
  expect desk.remove_reason(not_received) fails Refusal.reason_in_use
  desk.remove([1001])
  desk.remove_reason(not_received)
  expect desk.add(facts_of(10.00, march(1)), 50, 0, march(1)) fails Refusal.gone
}

test "a desk reads back as it was saved" (changes: List<CaseChange>) {
  var desk = desk_with_a_case()
  for change in changes {
    desk.change(1001, change, march(5)) catch _ { continue }
  }

  expect json.try_decode<Desk>(json.encode(desk)) == desk
}

fn answered_desk() -> Desk {
  var desk = Desk(small_book())
  id = desk.add(facts_of(500.00, march(1)), 50, 100.00, march(1))
  gather_a_set(edit desk, id, march(1))
  desk.change(id, :record(:answer, march(2)), march(2))
  desk
}

// Saves the desk, changes the text as if by hand, and reads it back.
fn tampered(desk: Desk, from: Str, to: Str) -> Desk? {
  saved = json.encode(desk)
  if not saved.contains(from) { panic("the test's edit changes nothing") }
  json.try_decode<Desk>(saved.replace(from, to))
}

test "a saved case isn't read unless it stands where its history leads" {
  expect tampered(answered_desk(), `"odds":50`, `"odds":60`) is not none
  (from, to) = each(
    (`"phase":"answered"`, `"phase":"gathering"`),
    (`"phase":"answered"`, `"phase":"escalated"`),
    (`"refunded":100.00,"conceded":0.00`, `"refunded":0.00,"conceded":100.00`),
    (`"since":"2027-03-02"`, `"since":"2027-03-09"`),
    (`"since":"2027-03-02"`, `"since":"2027-03-02","chase_on":"2027-03-05"`),
    (`{"refund":100.00}`, `{"refund":99.99}`),
    (`"step":"gather"`, `"step":"escalate"`),
  )
  expect tampered(answered_desk(), from, to) is none
}

test "a backup from the first version is still read" {
  expect json.decode_saved<Desk>(first_backup).disputes.size == 16
}

test "an old backup has no minutes done and no piece that was already had, and its checklists are as sent" {
  desk = json.decode_saved<Desk>(first_backup)
  for _, dispute in desk.disputes {
    expect dispute.answer_progress.done == 0 and dispute.reply_progress.done == 0
    expect dispute.evidence.pieces.all((_, it) => it.progress.done == 0 and it.source == :gathered)
  }

  expect desk.disputes[1002].ledger_at_last_response()?.open == 980.00
}

test "an old backup has no references or notices, and its deadlines come from its reasons" {
  desk = json.decode_saved<Desk>(first_backup)
  expect desk.notices.is_empty() and desk.disputes.all((_, it) => it.facts.reference is none)
  deadlines =
    [1005, 1008, 1016].map(id => desk.disputes[id].deadline(desk.reason_for(desk.disputes[id])))
  expect deadlines == [march(3), march(1), march(31)].map(day => some(day))
}

test "a first version's rulebook whose last id is too low is mended" {
  var desk = json.decode<Desk>(first_backup.replace(`"last_id":19`, `"last_id":0`))
  expect desk == json.decode<Desk>(first_backup)
  desk.save_kind(none, Kind { name: "Chat", minutes: 5 })
  expect desk.book.kind(1).name == "Receipt" and desk.book.kind(20).name == "Chat"
}

test "a saved desk that would use an id again isn't read" {
  (from, to) = each(
    (`"last_id":5`, `"last_id":0`),
    (`"last_id":5`, `"last_id":4`),
    (`"last_id":1001`, `"last_id":1000`),
    (`"samples":[]`, `"samples":[1002]`),
    (`"pieces":[[1,`, `"pieces":[[6,`),
  )
  expect tampered(answered_desk(), from, to) is none
}

test "evidence that isn't in the rulebook can't be ticked or given a reference" {
  var desk = desk_with_a_case()
  desk.remove_kind(photo)
  kind = each(photo, 6)
  expect desk.change(1001, :set_status(kind, :in_hand(march(1))), march(1)) fails Refusal.gone
  expect desk.change(1001, :annotate(kind, "a.png"), march(1)) fails Refusal.gone
}

test "only the analyst's own tick of today can be one that was already had, until it's unticked" {
  var desk = desk_with_a_case()
  expect desk.change(1001, :set_already_had(receipt, true), march(1)) fails Refusal.not_ticked_today
  desk.change(1001, :set_status(receipt, :in_hand(march(1))), march(1))
  expect desk.change(1001, :set_already_had(receipt, true), march(2)) fails Refusal.not_ticked_today
  desk.change(1001, :set_already_had(receipt, true), march(1))
  expect desk.minutes_spent(march(1)) == 0
  for status in [Status.missing, :in_hand(march(1))] {
    desk.change(1001, :set_status(receipt, status), march(1))
  }

  expect desk.minutes_spent(march(1)) == 10

  desk.change(1001, :record(:ask_merchant(march(4)), march(1)), march(1))
  desk.change(1001, :set_status(tracking, :in_hand(march(1))), march(1))
  expect desk.change(
    1001,
    :set_already_had(tracking, each(true, false)),
    march(1),
  ) fails Refusal.not_ticked_today
}

test "a sample becomes a real case when any of its details changes, even if that's changed back" {
  var desk = desk_with_a_case()
  desk.label_all_as_samples()
  desk.save_reason(none, copy desk.book.reason(not_received))
  facts = facts_of(100.00, march(1))
  expect desk.change(
    1001,
    :correct(facts_of(1.00, march(1))),
    march(5),
  ) fails Refusal.history_conflict
  for change in [
    CaseChange.correct(facts),
    :enter_writing_minutes(5),
    :set_odds(9),
    :set_notes("Hm"),
    :record(:gather, march(5)),
  ] {
    desk.change(1001, change, march(5))
  }

  expect desk.samples == [1001]
  edited = each(
    Facts { ..facts, merchant: "Real Shop" },
    Facts { ..facts, shopper: "Bo" },
    Facts { ..facts, reason: 6 },
    Facts { ..facts, amount: 100.01 },
    Facts { ..facts, answer_due: march(11) },
    Facts { ..facts, reference: Code.read("R-1") },
    Facts { ..facts, received: march(1).plus_days(-1) else panic("that's a date") },
  )
  for details in [edited, facts] { desk.change(1001, :correct(details), march(5)) }
  expect desk.samples.is_empty()
}

fn with_reference(reference: Str) -> Facts {
  Facts { ..facts_of(100.00, march(1)), reference: Code.read(reference) }
}

test "a case keeps its own reference through a correction, and frees it when it's cleared or gone" {
  var desk = desk_with_a_case()
  desk.add(with_reference("l-5"), 50, 0, march(1))
  desk.change(1002, :correct(with_reference("L-5")), march(1))
  expect desk.change(1001, :correct(with_reference("l-5")), march(1)) fails Refusal.reference_in_use
  if each(true, false) {
    desk.remove([1002])
  } else {
    desk.change(1002, :correct(with_reference("")), march(1))
  }

  expect desk.change(1001, :correct(with_reference("l-5")), march(1)) succeeds
}

test "a saved desk in which two cases share a reference isn't read" {
  var desk = desk_with_a_case()
  for reference in ["R-1", "R-2"] { desk.add(with_reference(reference), 50, 0, march(1)) }
  expect tampered(desk, `"R-2"`, `"R-3"`) is not none
  expect tampered(desk, `"R-2"`, `" r-1"`) is none
}

test "a sample becomes a real case when its reply is given a due date" {
  var desk = answered_desk()
  desk.change(1001, :record(:escalate, march(3)), march(3))
  desk.label_all_as_samples()
  desk.change(1001, :set_reply_due(none), march(3))
  expect desk.samples == [1001]
  desk.change(1001, :set_reply_due(march(4)), march(3))
  expect desk.samples.is_empty()
}

// The case came as N1, and its refund as N2. Its other steps were entered by hand.
fn desk_with_notices() -> Desk {
  var desk = answered_desk()
  desk.remember(Counted { number: code("N1"), case: 1001, step: none })
  desk.remember(Counted { number: code("N2"), case: 1001, step: 0 })
  desk
}

test "a notice is remembered for as long as its case and its step remain" {
  var desk = desk_with_notices()
  expect json.try_decode<Desk>(json.encode(desk)) == desk
  for _ in 0..2 { desk.change(1001, :take_back, march(2)) }
  expect desk.notices.keys() == ["n1", "n2"]
  for _ in 0..2 { desk.change(1001, :take_back, march(2)) }
  expect desk.notices.keys() == ["n1"]
  desk.remove([1001])
  expect desk.notices.is_empty()
}

test "a saved desk isn't read if a notice is under another's number, or its step isn't there" {
  (from, to) = each((`"N2"`, `"N1"`), (`"step":0`, `"step":3`), (`"case":1001`, `"case":1000`))
  expect tampered(desk_with_notices(), from, to) is none
}

test "putting a case first moves the mark, and changes nothing else" {
  var desk = desk_with_a_case()
  desk.add(facts_of(10.00, march(1)), 50, 0, march(1))
  desk.label_all_as_samples()
  before = copy desk
  for id in [1001, 1002] { desk.put_first(id) }
  expect desk.first == 1002 and json.try_decode<Desk>(json.encode(desk)) == desk
  desk.clear_first()
  expect desk == before
}

test "a case that's closed or gone can't be put first" {
  var desk = desk_with_a_case()
  desk.change(1001, :record(:decide(0), march(1)), march(1))
  expect desk.put_first(1001) fails Refusal.wrong_stage
  expect desk.put_first(1002) fails Refusal.gone
}

test "the mark outlasts any change to its case, and goes only with that case" (
  changes: List<CaseChange>,
) {
  var desk = desk_with_a_case()
  desk.put_first(1001)
  for change in changes {
    desk.change(1001, change, march(5)) catch _ { continue }
  }

  other = desk.add(facts_of(10.00, march(1)), 50, 0, march(1))
  desk.remove([other])
  expect desk.first == 1001
  desk.remove([1001])
  expect desk.first is none
}

test "an old backup has no mark, and a desk whose mark is on no case isn't read" {
  expect json.decode_saved<Desk>(first_backup).first is none
  var desk = desk_with_a_case()
  desk.put_first(1001)
  expect tampered(desk, `"first":1001`, `"first":1002`) is none
}
