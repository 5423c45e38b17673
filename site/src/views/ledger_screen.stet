// Every case's money in one table, with totals that follow the search and the filters.
import browser
import csv
import fields
import icons { Icon }
import locale
import time { Date }
import extra/data_table { DataTable, column }
import ../calendar
import ../rules/dispute { DisputeId }
import ../rules/ledger { Part, Usd }
import ../rules/overview { Case, totals_of }
import ../store
import ./badges { CaseLink }
import ./frame { Frame }
import ./money_bar { MoneyBar, MoneyParts }
import ./words { money, with_reference }

pub data Line {
  id: DisputeId,
  merchant: Text,
  shopper: Text,
  reason: Text,
  stage: Text,
  received: Date,
  refunded: Usd,
  conceded: Usd,
  won: Usd,
  lost: Usd,
  open: Usd,
  disputed: Usd,
  reference: Text,
}

pub Line is fields.Fields
Line is csv.Csv

view LedgerScreen() at "/ledger" in Frame {
  live columns = [
    column("merchant", "Case", cell_class: "wrap", also_shows: ["id", "shopper", "reference"]),
    column("reason", "Reason", filter: true),
    column("stage", "Stage", filter: true),
    column("received", "Received"),
  ]
    + Part.all.map(part => column(part.name, part.label))
    + [column("disputed", "Disputed")]
  live table = data_table.table(
    store.cases.map(line_for),
    line => "{line.id}",
    @columns,
    default_sort: "-received",
  )
  live totals = totals_of(@table.matching_rows().filter_map(line => store.find(line.id)))

  <title>"Ledger · Dispute Desk"</title>
  <main class="flow">
    <header>
      <hgroup>
        <h1>"Ledger"</h1>
        <p>"Every disputed cent is refunded, conceded, won, lost or still open."</p>
      </hgroup>
      <button on.click={download(@table.matching_rows())}>
        <Icon name={icons.download}/>"Download as CSV"
      </button>
    </header>
    <div class="panel stack" id="totals">
      <MoneyParts totals={@totals} is_across={true}/>
      if @totals.disputed > 0 { <MoneyBar totals={@totals}/> }
    </div>
    <div class="panel">
      <DataTable table={@table} label="Cases" empty="There are no disputes yet.">
        view cell(line, field) {
          <Cell id={line.id} field={field} text={@table.cell_text(line, field)}/>
        }
      </DataTable>
    </div>
  </main>
}

view Cell(id: DisputeId, field: Str, text: Str) {
  case = store.find(id) else return

  if Part.from_name(field) is some(part) {
    amount = case.dispute.standing.ledger.amount(part)
    if amount == 0 { <span class="muted">"–"</span> } else { {money(amount)} }
  } else {
    match field {
      "merchant" => <div class="case">
        <CaseLink case={case}/>
        <small class="muted">
          {with_reference("#{id} · {case.dispute.facts.shopper}", case.dispute.facts)}
        </small>
      </div>
      "received" => "{locale.date(case.dispute.facts.received)}"
      "disputed" => <b>{money(case.dispute.facts.amount)}</b>
      else => "{text}"
    }
  }
}

fn line_for(case: Case) -> Line {
  facts = case.dispute.facts
  ledger = case.dispute.standing.ledger
  Line {
    id: case.id,
    merchant: facts.merchant,
    shopper: facts.shopper,
    reason: case.reason.name,
    stage: case.stage().label,
    received: facts.received,
    refunded: ledger.refunded,
    conceded: ledger.conceded,
    won: ledger.won,
    lost: ledger.lost,
    open: ledger.open,
    disputed: ledger.disputed,
    reference: facts.reference?.written else "",
  }
}

fn download(lines: [Line]) {
  // A spreadsheet would otherwise round a long reference, or drop its leading zeros.
  formats = csv.column_names<Line>()
    .map(name => if name == "reference" { csv.ColumnFormat.words } else { :general })
  var writer = csv.Writer.for_people(',', formats)
  writer.write_header<Line>()
  for line in lines { writer.write_record(line) }

  // Excel needs the byte-order mark to read the file as UTF-8.
  Files.download(File(["\u{feff}{writer.take_text()}"], "disputes-{calendar.today}.csv"))
}
