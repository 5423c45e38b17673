import time { Date }
import ./code { Code }
import ./desk { Desk }
import ./dispute { DisputeId, Facts }
import ./evidence { Evidence }
import ./ledger { Amount }
import ./rulebook { Kind, KindId, Reason, Rulebook }

// March 1, 2027 is a Monday.
pub fn march(day: Int) -> Date { Date.of(2027, 3, day) else panic("March has no such day") }

pub fn days_ago(days: Int) -> Date { march(1).plus_days(-days) else panic("that's a date") }

pub fn code(text: Str) -> Code { Code.read(text) else panic("a code isn't blank") }

// These are the ids in `small_book`.
pub const receipt = 1
pub const tracking = 2
pub const signature = 3
pub const photo = 4
pub const not_received = 5

pub fn small_book() -> Rulebook {
  var book = Rulebook()
  book.save_kind(none, Kind { name: "Receipt", minutes: 10 })
  book.save_kind(none, Kind { name: "Tracking", minutes: 20 })
  book.save_kind(none, Kind { name: "Signature", minutes: 45 })
  book.save_kind(none, Kind { name: "Photo", minutes: 5 })
  book.save_reason(none, Reason {
    name: "Not received",
    days_to_answer: 10,
    days_to_review: 15,
    days_to_reply: 5,
    answer_fee: 15.00,
    arbitration_fee: 200.00,
    writing_minutes: 30,
    sets: [[receipt, signature], [receipt, tracking]],
    codes: [code("13.1")],
  })

  book
}

pub fn facts_of(amount: Amount, received: Date) -> Facts {
  Facts { merchant: "Acme", shopper: "Ann", reason: not_received, amount, received }
}

pub fn holding(kinds: [KindId]) -> Evidence {
  var evidence = Evidence {}
  for kind in kinds { evidence.set_status(kind, :in_hand(march(1))) }
  evidence
}

// Ticks the receipt and the tracking, which are the quicker of `small_book`'s two sets.
pub fn gather_a_set(edit desk: Desk, id: DisputeId, day: Date) {
  for kind in [receipt, tracking] { desk.change(id, :set_status(kind, :in_hand(day)), day) }
}

pub fn gather_and_answer(edit desk: Desk, id: DisputeId, day: Date) {
  gather_a_set(edit desk, id, day)
  desk.change(id, :record(:answer, day), day)
}

// The sample desk, with every phase and step, as the page's first version saved it.
pub const first_backup: [u8] = embed "golden/first_backup.json"

pub fn with_header(rows: Str) -> Text {
  "notice,reference,type,date,amount,merchant,shopper,reason,due\n{rows}"
}

// A refund that comes before its case, and two new cases.
pub const first_file = with_header("""
  N3,r-1,refund,2027-02-20,200,,,,
  N1,R-1,new,2027-02-26,1000.00,"Bikes, Inc.",Ann,13.1,2027-03-02
  N2,R-2,New,2027-02-25,300,Rugs,Bo,not received,
  """)
