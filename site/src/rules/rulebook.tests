import ./helpers { not_received, photo, small_book, tracking }

test "a kind can be removed only when no set has it, and its id isn't used again" {
  var book = small_book()
  expect book.remove_kind(tracking) fails Refusal.kind_in_use
  book.remove_kind(photo)
  expect book.save_kind(none, Kind { name: "Chat", minutes: 5 }) == 6
  expect book.kinds.keys() == [1, 2, 3, 6]
}

test "a reason can't ask for evidence that isn't listed" {
  var book = small_book()
  reason = Reason { ..book.reason(not_received), sets: [[99]] }
  expect book.save_reason(not_received, reason) fails Refusal.gone
}

test "a saved rulebook with an empty set or an unknown kind isn't read" {
  saved = json.encode(small_book())
  expect json.try_decode<Rulebook>(saved) == small_book()
  expect json.try_decode<Rulebook>(saved.replace("[1,3]", each("[]", "[1,99]"))) is none
}

test "saving a kind or a reason that has been removed doesn't bring its id back" {
  var book = small_book()
  (kind, reason) = (copy book.kind(photo), copy book.reason(not_received))
  book.remove_kind(photo)
  book.remove_reason(not_received)
  id = each(photo, not_received, 6)
  expect book.save_kind(id, kind) fails Refusal.gone
  expect book.save_reason(id, reason) fails Refusal.gone
}

test "a reason goes by its whole name or a whole code" {
  reason = copy small_book().reason(not_received)
  expect ["NOT received ", "13.1", "13", "13.10", "Not"].map(it => reason.goes_by(helpers.code(it)))
    == [true, true, false, false, false]
}
