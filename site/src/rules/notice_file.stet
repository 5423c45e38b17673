// Reads a CSV file of notices into rows, and a row into the notice that it gives.
import csv
import time { Date }
import ./code { Code }
import ./dispute { Facts }
import ./ledger { Amount, Usd }
import ./refusal { Refusal }
import ./rulebook { ReasonId, Rulebook }
import ./standing { Step }

pub table Column | heading: Str | is_required: Bool {
  notice         | "notice"     | true
  reference      | "reference"  | true
  notice_type    | "type"       | true
  date           | "date"       | true
  amount         | "amount"     | true
  merchant       | "merchant"   | false
  shopper        | "shopper"    | false
  reason         | "reason"     | false
  due            | "due"        | false
}

// Within a day, notices are taken in this order.
pub type NoticeType = new | refund | escalated | decided

// `cells` has those that aren't blank.
pub data Row { line: Int, cells: Map<Column, Code> }

// Why a whole file is refused.
pub type BadFile =
  | malformed(csv.ParseError)
  | wrong_cell_count(line: Int)
  | missing(Column)
  | repeated(Column)

pub fn read_rows(text: Str) -> List<Row> fails BadFile {
  lines = read_lines(text) catch error { fail BadFile.malformed(error) }
  (_, header) = lines.first() else fail BadFile.missing(:notice)
  positions = find_columns(header)
  var rows = List<Row>()
  for (line, cells) in lines[1..] {
    // A stray comma, or a file that's cut short, would otherwise give a wrong amount.
    if cells.size != header.size { fail BadFile.wrong_cell_count(line) }
    var row = Row { line, cells: Map() }
    for column, at in positions {
      if cells[at] is some(cell) { row.cells[column] = cell }
    }

    rows.push(row)
  }

  rows
}

// Returns each line that isn't blank, with its number.
fn read_lines(text: Str) -> List<(Int, List<Code?>)> {
  strict = csv.repair(text, ',', csv.Leniency { trim_around_quotes: true })
  var reader = csv.reader(strict, ','), lines = List<(Int, List<Code?>)>()
  while reader.next() {
    cells = reader.row.map(cell => Code.read(cell))
    if cells.any(cell => cell is not none) { lines.push((reader.line, cells)) }
  }

  lines
}

fn find_columns(header: [Code?]) -> Map<Column, Int> {
  var positions = Map<Column, Int>()
  for at, cell in header {
    column = Column.all.first_where(it => cell?.key == it.heading) else continue
    if positions.has(column) { fail BadFile.repeated(column) }
    positions[column] = at
  }

  for column in Column.all {
    if column.is_required and not positions.has(column) { fail BadFile.missing(column) }
  }

  positions
}

// What one row says has happened.
pub type Notice = new(Facts) | step(StepNotice)

pub data StepNotice { step: Step, day: Date, reply_due: Date? = none }
  where step is :refund(_) | :escalate | :decide(_) and (reply_due is none or step == :escalate)

// Why one row is refused.
pub type Problem =
  | blank(Column)
  | bad(Column)
  | no_reason_fits
  | several_reasons_fit
  | unknown_reference
  | number_in_use(merchant: Text, reference: Code?)  // These name the case that has it.
  | forbidden(Refusal)

pub fn Row.cell(self, column: Column) -> Code fails Problem {
  @cells.get(column) else fail Problem.blank(column)
}

pub fn Row.text(self, column: Column) -> Text { @cells.get(column)?.written else "" }

pub fn Row.notice(self, book: Rulebook, today: Date) -> Notice fails Problem {
  claim if succeeds { @cells.has(:reference) and (result is :new(_)) == @is_new() }
  claim if succeeds and result is :new(facts) {
    facts.reference == @cells.get(:reference)
      and facts.received <= today
      and book.reasons.has(facts.reason)
  }

  reference = @cell(:reference)
  notice_type = @notice_type()
  day = @date(:date)
  if day > today { fail Problem.forbidden(:in_the_future) }
  match notice_type {
    :new => :new(Facts {
      amount: @amount(),
      merchant: @cell(:merchant).written,
      shopper: @cell(:shopper).written,
      reason: @reason(book),
      received: day,
      reference,
      answer_due: @due(),
    })
    :refund => :step(StepNotice { step: :refund(@amount()), day })
    :escalated => :step(StepNotice { step: :escalate, day, reply_due: @due() })
    :decided => :step(StepNotice { step: :decide(@amount()), day })
  }
}

pub fn Row.is_new(self) -> Bool {
  (@notice_type() catch _ { return false }) == :new
}

pub fn Row.notice_type(self) -> NoticeType fails Problem {
  NoticeType.from_name(@cell(:notice_type).key) else fail Problem.bad(:notice_type)
}

pub fn Row.date(self, column: Column) -> Date fails Problem {
  Date.parse(@cell(column).written) else fail Problem.bad(column)
}

fn Row.due(self) -> Date? fails Problem {
  if @cells.has(:due) { @date(:due) } else { none }
}

pub fn Row.amount(self) -> Amount fails Problem {
  read_amount(@cell(:amount).written) else fail Problem.bad(:amount)
}

// `Usd.read` alone would take 1e3, +5, or a 1.500 that may mean 1500.
fn read_amount(text: Str) -> Amount? {
  (dollars, cents) = text.cut('.')
  if not is_digits(dollars) { return none }
  if cents is some(places) and (places.size > 2 or not is_digits(places)) { return none }
  Amount.of(try Usd.read(text))
}

fn is_digits(text: Str) -> Bool {
  not text.is_empty() and text.bytes.all(byte => byte.is_digit())
}

fn Row.reason(self, book: Rulebook) -> ReasonId fails Problem {
  name = @cell(:reason)
  fitting = book.reasons.keys().filter(id => book.reason(id).goes_by(name))
  if fitting.size > 1 { fail Problem.several_reasons_fit }
  fitting.first() else fail Problem.no_reason_fits
}
