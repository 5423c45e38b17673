test "a split decision divides what a refund and a concession left open" {
  var ledger = Ledger(500.00)
  ledger.refund(120.50)
  ledger.concede(30.25)
  expect ledger.open == 349.25
  ledger.decide(300.00)
  expect Part.all.map(part => "{ledger.amount(part)}")
    == ["120.50", "30.25", "300.00", "49.25", "0.00"]
}

test "a saved ledger that doesn't add up isn't read" {
  expect json.try_decode<Ledger>(`{"disputed":10.00,"won":4.00,"open":6.00}`) is not none
  expect json.try_decode<Ledger>(`{"disputed":10.00,"won":4.01,"open":6.00}`) is none
}
