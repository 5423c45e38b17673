// Reads a CSV file of notices into rows, and a row into the notice that it gives.
import csv
import time { Date }
import unicode
import ./code { Code }
import ./dispute { Facts }
import ./ledger { Amount, Usd }
import ./refusal { Refusal }
import ./rulebook { ReasonId, Rulebook }
import ./standing { Step }

pub table Column | heading: Str | is_required: Bool {
  notice         | "notice"     | true
  reference      | "reference"  | true
  notice_type    | "type"       | true
  date           | "date"       | true
  amount         | "amount"     | true
  merchant       | "merchant"   | false
  shopper        | "shopper"    | false
  reason         | "reason"     | false
  due            | "due"        | false
}

// Within a day, notices are taken in this order.
pub type NoticeType = new | refund | escalated | decided

// The cells are as they were written, without their outer spaces. One that's blank, or that the
// file has no column for, is none or empty.
pub data Row {
  line: Int,
  number: Code?,
  reference: Code?,
  notice_type: Text,
  date: Text,
  amount: Text,
  merchant: Text,
  shopper: Text,
  reason: Code?,
  due: Text,
}

// Why a whole file is refused.
pub type BadFile =
  | malformed(csv.ParseError)
  | wrong_cell_count(line: Int)
  | missing(Column)
  | repeated(Column)

pub fn read_rows(text: Str) -> List<Row> fails BadFile {
  lines = read_lines(text) catch error { fail BadFile.malformed(error) }
  (_, header) = lines.first() else fail BadFile.missing(:notice)
  positions = find_columns(header)
  var rows = List<Row>()
  for (line, cells) in lines[1..] {
    // A stray comma, or a file that's cut short, would otherwise give a wrong amount.
    if cells.size != header.size { fail BadFile.wrong_cell_count(line) }
    rows.push(row_of(line, cells, positions))
  }

  rows
}

fn row_of(line: Int, cells: [Text], positions: Map<Column, Int>) -> Row {
  Row {
    line,
    number: Code.read(cell_in(:notice, cells, positions)),
    reference: Code.read(cell_in(:reference, cells, positions)),
    notice_type: cell_in(:notice_type, cells, positions),
    date: cell_in(:date, cells, positions),
    amount: cell_in(:amount, cells, positions),
    merchant: cell_in(:merchant, cells, positions),
    shopper: cell_in(:shopper, cells, positions),
    reason: Code.read(cell_in(:reason, cells, positions)),
    due: cell_in(:due, cells, positions),
  }
}

fn cell_in(column: Column, cells: [Text], positions: Map<Column, Int>) -> Text {
  if positions.get(column) is some(at) { cells[at] } else { "" }
}

// Returns each line that isn't blank, with its number.
fn read_lines(text: Str) -> List<(Int, List<Text>)> {
  strict = csv.repair(text, ',', csv.Leniency { trim_around_quotes: true })
  var reader = csv.reader(strict, ','), lines = List<(Int, List<Text>)>()
  while reader.next() {
    cells = reader.row.map(cell => Text(unicode.trim(cell)))
    if cells.any(cell => not cell.is_empty()) { lines.push((reader.line, cells)) }
  }

  lines
}

fn find_columns(header: [Text]) -> Map<Column, Int> {
  var positions = Map<Column, Int>()
  for at, cell in header {
    column = Column.all.first_where(it => unicode.name_key(cell) == it.heading) else continue
    if positions.has(column) { fail BadFile.repeated(column) }
    positions[column] = at
  }

  for column in Column.all {
    if column.is_required and not positions.has(column) { fail BadFile.missing(column) }
  }

  positions
}

// What one row says has happened.
pub type Notice = new(Facts) | step(StepNotice)

pub data StepNotice { step: Step, day: Date, reply_due: Date? = none }
  where step is :refund(_) | :escalate | :decide(_) and (reply_due is none or step == :escalate)

// Why one row is refused.
pub type Problem =
  | blank(Column)
  | bad(Column)
  | no_reason_fits
  | several_reasons_fit
  | unknown_reference
  | number_in_use(merchant: Text, reference: Code?)  // These name the case that has it.
  | forbidden(Refusal)

pub fn Row.notice(self, book: Rulebook, today: Date) -> Notice fails Problem {
  claim if succeeds { @reference is not none and (result is :new(_)) == @is_new() }
  claim if succeeds and result is :new(facts) {
    facts.reference == @reference and facts.received <= today and book.reasons.has(facts.reason)
  }

  reference = @reference else fail Problem.blank(:reference)
  notice_type = @read_type()
  day = @read_date()
  if day > today { fail Problem.forbidden(:in_the_future) }
  match notice_type {
    :new => :new(Facts {
      amount: @read_amount(),
      merchant: filled(@merchant, :merchant),
      shopper: filled(@shopper, :shopper),
      reason: @read_reason(book),
      received: day,
      reference,
      answer_due: @read_due(),
    })
    :refund => :step(StepNotice { step: :refund(@read_amount()), day })
    :escalated => :step(StepNotice { step: :escalate, day, reply_due: @read_due() })
    :decided => :step(StepNotice { step: :decide(@read_amount()), day })
  }
}

pub fn Row.is_new(self) -> Bool {
  (@read_type() catch _ { return false }) == :new
}

fn filled(cell: Str, column: Column) -> Str fails Problem {
  if cell.is_empty() { fail Problem.blank(column) }
  cell
}

pub fn Row.read_type(self) -> NoticeType fails Problem {
  name = unicode.name_key(filled(@notice_type, :notice_type))
  NoticeType.from_name(name) else fail Problem.bad(:notice_type)
}

pub fn Row.read_date(self) -> Date fails Problem {
  Date.parse(filled(@date, :date)) else fail Problem.bad(:date)
}

fn Row.read_due(self) -> Date? fails Problem {
  if @due.is_empty() { return none }
  Date.parse(@due) else fail Problem.bad(:due)
}

pub fn Row.read_amount(self) -> Amount fails Problem {
  parse_amount(filled(@amount, :amount)) else fail Problem.bad(:amount)
}

// `Usd.read` alone would take 1e3, +5, or a 1.500 that may mean 1500.
fn parse_amount(text: Str) -> Amount? {
  (dollars, cents) = text.cut('.')
  if not is_digits(dollars) { return none }
  if cents is some(places) and (places.size > 2 or not is_digits(places)) { return none }
  Amount.of(try Usd.read(text))
}

fn is_digits(text: Str) -> Bool {
  not text.is_empty() and text.bytes.all(byte => byte.is_digit())
}

fn Row.read_reason(self, book: Rulebook) -> ReasonId fails Problem {
  name = @reason else fail Problem.blank(:reason)
  fitting = book.reasons.keys().filter(id => book.reason(id).goes_by(name))
  if fitting.size > 1 { fail Problem.several_reasons_fit }
  fitting.first() else fail Problem.no_reason_fits
}
