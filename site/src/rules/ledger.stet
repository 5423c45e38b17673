// Where the money of one dispute has gone.
import json { Json }

pub type Usd = Decimal(2)

// A card network's message has twelve digits for an amount.
pub type Amount = Usd
  where 0 <= it <= 9_999_999_999.99, "Enter an amount from 0 to 9,999,999,999.99."

pub table Part | label: Str {
  refunded     | "Refunded"
  conceded     | "Conceded"
  won          | "Won"
  lost         | "Lost"
  open         | "Open"
}

// The open amount is stored, and not worked out as what's left, so that the claim can catch a cent
// that goes astray.
pub type Ledger {
  pub readonly disputed: Amount,
  pub readonly refunded: Amount = 0,
  pub readonly conceded: Amount = 0,
  pub readonly won: Amount = 0,
  pub readonly lost: Amount = 0,
  pub readonly open: Amount,
}
  claim @refunded + @conceded + @won + @lost + @open == @disputed

pub Ledger is Json

pub fn Ledger.new(disputed: Amount) -> Ledger { Ledger { disputed, open: disputed } }

pub fn Ledger.amount(self, part: Part) -> Amount {
  match part {
    :refunded => @refunded
    :conceded => @conceded
    :won => @won
    :lost => @lost
    :open => @open
  }
}

pub fn Ledger.refund(edit self, amount: Amount) {
  proved require amount <= @open
  claim self == Ledger { ..old self, refunded: @refunded, open: @open }
  claim @refunded == old @refunded + amount

  @refunded += amount
  @open -= amount
}

pub fn Ledger.concede(edit self, amount: Amount) {
  proved require amount <= @open
  claim self == Ledger { ..old self, conceded: @conceded, open: @open }
  claim @conceded == old @conceded + amount

  @conceded += amount
  @open -= amount
}

// Whatever is open and isn't won is lost.
pub fn Ledger.decide(edit self, won: Amount) {
  proved require won <= @open
  claim @open == 0 and @won == old @won + won
  claim @refunded == old @refunded and @conceded == old @conceded

  @won += won
  @lost += @open - won
  @open = 0
}

// Any number of ledgers, added together.
pub type Totals { pub readonly disputed: Usd = 0, parts: [Usd; 5] = [0, 0, 0, 0, 0] }
  claim @parts.sum() == @disputed

pub fn Totals.new() -> Totals { Totals {} }

pub fn Totals.amount(self, part: Part) -> Usd { @parts[Int(part)] }

pub fn Totals.plus(self, ledger: Ledger) -> Totals {
  claim result.disputed == @disputed + ledger.disputed
  claim every part: Part { result.amount(part) == @amount(part) + ledger.amount(part) }

  var parts = @parts
  for part in Part.all { parts[Int(part)] += ledger.amount(part) }
  Totals { disputed: @disputed + ledger.disputed, parts }
}
