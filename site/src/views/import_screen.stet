// Reads a file of notices, shows what it would do, and does that once it's confirmed.
import browser
import csv
import icons { Icon }
import uploads
import ../calendar
import ../rules/importing { Outcome }
import ../rules/notice_file { BadFile, Column, Row, read_rows }
import ../store
import ./frame { Frame }
import ./import_results { ImportResults, count_results }

// `shown` doesn't follow the desk, or a result could change under the analyst's finger.
data Chosen { name: Text, rows: List<Row>, shown: List<Outcome> }

view ImportScreen() at "/import" in Frame {
  var chosen: Chosen? = none
  var problem = ""

  action choose(file: File) {
    restart if running

    cancel()
    text = await Files.read_text(file) else {
      @problem = "That file couldn't be read as text. Save it as CSV in UTF-8."
      return
    }

    rows = read_rows(text) catch bad_file {
      @problem = "That file was refused. {explain(bad_file)}"
      return
    }

    show(Files.name(file), rows)
  }

  fn show(name: Str, rows: List<Row>) {
    @chosen = Chosen { name, rows, shown: importing.preview(store.desk, rows, calendar.today) }
  }

  fn confirm(file: Chosen) {
    today = calendar.today
    store.change(
      desk => importing.confirm(edit desk, file.rows, file.shown, today),
      notice: "Imported {file.name}: {count_results(file.shown).join(", ")}",
    ) catch refusal {
      @problem = refusal.message
      return show(file.name, file.rows)
    }

    cancel()
  }

  fn cancel() {
    @chosen = none
    @problem = ""
  }

  <title>"Import · Dispute Desk"</title>
  <main class="flow">
    <header>
      <hgroup>
        <h1>"Import"</h1>
        <p>"Bring in the day's notices. Files can overlap, since no notice counts twice."</p>
      </hgroup>
      <uploads.FileButton
        accept=".csv,text/csv"
        multiple={false}
        on.files={for file in value { choose(file) }}
      >
        <Icon name={icons.upload}/>"Choose a file"
      </uploads.FileButton>
    </header>
    if not @problem.is_empty() { <p class="alert danger" role="alert">{@problem}</p> }
    if @chosen is some(file) {
      <div class="panel stack">
        <div class="row">
          <hgroup><h2>{file.name}</h2><p>"Nothing changes until you confirm."</p></hgroup>
          <div class="row end">
            <button on.click={cancel()}>"Cancel"</button>
            <button class="primary" on.click={confirm(file)}>"Confirm the import"</button>
          </div>
        </div>
        <ImportResults outcomes={file.shown}/>
      </div>
    } else {
      <FileGuide/>
    }
  </main>
}

fn explain(bad_file: BadFile) -> Text {
  match bad_file {
    :malformed(error) => "On line {error.line}, {error.kind.message()}."
    :wrong_cell_count(line) => "Line {line} doesn't have as many cells as the header."
    :missing(column) => "It has no {column.heading} column."
    :repeated(column) => "It has more than one {column.heading} column."
  }
}

view FileGuide() {
  <div class="panel stack">
    <h2>"The file"</h2>
    <p>
      "It's CSV, and its header names the columns, in any order: notice, reference, type, date and amount, and where they're needed, merchant, shopper, reason and due. Dates are like 2027-03-01, and amounts like 1380 or 1380.50. The types are:"
    </p>
    <ul>
      <li>
        <b>"new"</b>" adds a case. It needs a merchant, a shopper, and a reason's name or code."
      </li>
      <li><b>"refund"</b>" records that amount."</li>
      <li><b>"escalated"</b>" records the escalation of a case that you've answered."</li>
      <li><b>"decided"</b>" closes the case. Its amount is what was won."</li>
    </ul>
    <div>
      <button on.click={download_example()}>
        <Icon name={icons.download}/>"Download an example"
      </button>
    </div>
  </div>
}

// It has no escalation, since that would be refused until its case had been answered.
fn download_example() {
  reason = store.desk.book.reasons.values().first()?.name else "13.1"
  today = "{calendar.today}"
  due = "{calendar.today.plus_days(14) else calendar.today}"
  var writer = csv.Writer.for_people(',')
  writer.write_row(Column.all.map(column => column.heading))
  writer.write_row([
    "EXAMPLE-1",
    "EX-1",
    "new",
    today,
    "1380.50",
    "Bikes, Inc.",
    "Ann Lee",
    reason,
    due,
  ])
  writer.write_row(["EXAMPLE-2", "EX-2", "new", today, "300", "Rug House", "Bo Tran", reason, ""])
  writer.write_row(["EXAMPLE-3", "EX-1", "refund", today, "200", "", "", "", ""])
  writer.write_row(["EXAMPLE-4", "EX-2", "decided", today, "300", "", "", "", ""])

  // Excel needs the byte-order mark to read the file as UTF-8.
  Files.download(File(["\u{feff}{writer.take_text()}"], "notices-example.csv"))
}
