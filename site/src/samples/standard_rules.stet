// The rulebook that a new desk starts with. Its figures are typical, and aren't any one network's.
import ../rules/ledger { Amount }
import ../rules/rulebook { Days, Effort, EvidenceSet, Kind, KindId, Reason, ReasonId, Rulebook }

pub table StandardKind | title: Str                       | minutes: Effort {
  receipt              | "Receipt"                        | 5
  secure_check         | "3-D Secure record"              | 10
  address_match        | "Address and CVV match"          | 10
  device_history       | "Earlier orders from the device" | 35
  tracking             | "Carrier tracking"               | 10
  signature            | "Signed proof of delivery"       | 30
  messages             | "Messages with the shopper"      | 25
  listing              | "Product listing as sold"        | 15
  inspection           | "Inspection report"              | 45
  terms                | "Accepted terms"                 | 15
  usage                | "Usage log"                      | 30
  refund_record        | "Refund record"                  | 10
  second_order         | "Record of the second order"     | 15
}

pub table StandardReason | title: Str              | days: Days | fee: Amount | writing: Effort {
  fraud                  | "Fraud, card absent"    | 20         | 25.00       | 30
  not_received           | "Goods not received"    | 20         | 15.00       | 25
  not_as_described       | "Not as described"      | 30         | 15.00       | 45
  canceled               | "Canceled subscription" | 20         | 15.00       | 25
  no_credit              | "Credit not processed"  | 14         | 15.00       | 20
  duplicate              | "Duplicate charge"      | 14         | 15.00       | 15
}

table sets_for(reason: StandardReason) -> List<List<StandardKind>> {
  :fraud            => [[:secure_check, :receipt], [:address_match, :signature, :receipt], [:device_history, :receipt]]
  :not_received     => [[:tracking, :signature], [:tracking, :messages, :receipt]]
  :not_as_described => [[:listing, :messages, :receipt], [:listing, :inspection]]
  :canceled         => [[:terms, :usage], [:terms, :messages, :receipt]]
  :no_credit        => [[:refund_record, :receipt], [:terms, :messages]]
  :duplicate        => [[:receipt, :second_order]]
}

// A rulebook numbers its entries in the order that they're added.
pub fn StandardKind.id(self) -> KindId { Int(self) + 1 }
pub fn StandardReason.id(self) -> ReasonId { StandardKind.all.size + Int(self) + 1 }

pub fn standard_book() -> Rulebook {
  var book = Rulebook()
  for kind in StandardKind.all {
    book.save_kind(none, Kind { name: kind.title, minutes: kind.minutes })
  }

  for reason in StandardReason.all {
    var sets = List<EvidenceSet>()
    for set in sets_for(reason) { sets.push(set.map(kind => kind.id())) }
    book.save_reason(none, Reason {
      name: reason.title,
      days_to_answer: reason.days,
      days_to_review: 30,
      days_to_reply: 10,
      answer_fee: reason.fee,
      arbitration_fee: 500.00,
      writing_minutes: reason.writing,
      sets,
    })
  }

  book
}

test "each standard entry has the id that it expects" {
  book = standard_book()
  expect StandardKind.all.all(kind => book.kind(kind.id()).name == kind.title)
  expect StandardReason.all.all(reason => book.reason(reason.id()).name == reason.title)
}
