import ./helpers { holding, not_received, photo, receipt, signature, small_book, tracking }

test "parts of two sets don't make one" {
  book = small_book()
  evidence = holding([tracking, signature, photo])
  expect not evidence.is_enough_for(book.reason(not_received))
  expect evidence.assemble(book.reason(not_received), book) fails Refusal.evidence_incomplete
}

test "a response has the complete set, then other acceptable evidence, and nothing else" {
  book = small_book()
  var evidence = holding([photo, tracking, signature, receipt])
  evidence.annotate(tracking, "1Z 42")
  response = evidence.assemble(book.reason(not_received), book)
  expect response.exhibits.map(it => "{it.name}:{it.note}")
    == ["Receipt:", "Signature:", "Tracking:1Z 42"]
}

test "the quickest set goes by what's still missing, and avoids what can't be had" {
  book = small_book()
  reason = book.reason(not_received)
  expect holding([signature]).quickest_set(reason, book) == [receipt, signature]

  var evidence = Evidence {}
  expect evidence.quickest_set(reason, book) == [receipt, tracking]
  evidence.set_status(tracking, :unavailable)
  expect evidence.quickest_set(reason, book) == [receipt, signature]
  evidence.set_status(receipt, :unavailable)
  expect evidence.quickest_set(reason, book) is none
}
