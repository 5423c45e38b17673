import test_tabs { BrowserTab, css, open_tab, role, wait }
import time { Date }
import ../rules/dispute { Facts }
import ../rules/helpers {
  code, days_ago, facts_of, first_file, gather_and_answer, march, with_header,
}
import ./scenes {
  amounts, answer_with_everything, choose_backup, choose_notices, empty_desk, open_desk, saved_desk,
  three_cases, tick, time_left, todays_plan, with_answer_due,
}

with test_tabs

fn counts(tab: BrowserTab) -> Text { tab.texts(css("#counts li")).join(", ") }

fn cells(tab: BrowserTab, column: Int) -> List<Text> {
  tab.texts(css("tbody td:nth-child({column})"))
}

// Each row's line and result.
fn results(tab: BrowserTab) -> List<Text> {
  (lines, verdicts) = (cells(tab, 1), cells(tab, 4))
  List.filled_by(lines.size, at => "{lines[at]} {verdicts[at]}")
}

fn import_file(tab: BrowserTab, text: Str) -> ignorable List<Text> {
  choose_notices(tab, text.bytes)
  shown = results(tab)
  tab.click("Confirm the import")
  shown
}

fn after_first_file() -> BrowserTab {
  tab = open_desk(empty_desk(), address: "/import")
  import_file(tab, first_file)
  tab
}

fn open_from_board(tab: BrowserTab, merchant: Str) {
  tab.click(role(:link, "Board"))
  tab.click(merchant)
}

test "a preview shows each row, and canceling it changes nothing" {
  tab = open_desk(empty_desk(), address: "/import")
  choose_notices(tab, first_file.bytes)
  expect counts(tab) == "2 added, 1 recorded"
  expect results(tab) == ["2 Recorded", "3 Added", "4 Added"]
  expect cells(tab, 2) == ["N3 · refund", "N1 · new", "N2 · New"]
  expect cells(tab, 3) == ["R-1 · Bikes, Inc.", "R-1 · Bikes, Inc.", "R-2 · Rugs"]
  expect cells(tab, 5) == [
    "$200.00 refunded on Feb 26, 2027",
    "$1,000.00 disputed by Ann on Feb 26, 2027 · Not received · answer due Mar 2, 2027",
    "$300.00 disputed by Bo on Feb 25, 2027 · Not received",
  ]
  tab.click("Cancel")
  expect saved_desk(tab) == empty_desk() and not tab.is_visible("Confirm the import")
}

test "a confirmed file is planned, uses none of the day, and is already imported after a reload" {
  tab = after_first_file()
  expect tab.is_visible("Imported notices.csv: 2 added, 1 recorded")
  tab.click("Today")
  expect time_left(tab) == "2 h" and todays_plan(tab) == ["Bikes, Inc., 1 h", "Rugs, 1 h"]
  expect tab.texts(css(".worth strong")) == ["+$385.00", "+$135.00"]
  tab.click("Bikes, Inc.")
  expect tab.is_visible("#1001 · Ann · Not received · R-1")
    and tab.is_visible("The last day is Mar 2")
  expect amounts(tab) == "$200.00 $0.00 $0.00 $0.00 $800.00 $1,000.00"
  expect tab.texts(css("#history time")) == ["Feb 26", "Feb 26"]
  expect tab.texts(css("#history small")) == ["· Notice N3", "· Notice N1"]
  for button in ["Close", "Rugs"] { tab.click(button) }
  expect tab.is_visible("#1002 · Bo · Not received · R-2")
    and tab.is_visible("The last day is Mar 7")

  tab.reload()
  before = saved_desk(tab)
  expect import_file(tab, first_file).all(row => row.ends_with("Already imported"))
  expect tab.is_visible("Imported notices.csv: 3 already imported")
  expect saved_desk(tab) == before and tab.is_disabled("Undo the last change")
}

test "one Undo takes back a whole import, which can then be made anew" {
  tab = after_first_file()
  tab.click("Undo")
  expect saved_desk(tab)?.disputes.size == 0
  expect import_file(tab, first_file) == ["2 Recorded", "3 Added", "4 Added"]
  expect saved_desk(tab)?.disputes.size == 2
}

test "a file that won't do is refused whole, in place of the last preview" {
  (text, message) = each(
    ("notice,reference,date,amount\nN1,R-1,2027-03-01,5", "It has no type column."),
    (with_header(`N1,R-1,new,2027-03-01,5,"Toys,Cy,13.1,`), "On line 2, a quote isn't closed."),
  )
  tab = open_desk(empty_desk(), address: "/import")
  choose_notices(tab, first_file.bytes)
  choose_notices(tab, text.bytes)
  expect tab.is_visible("That file was refused. {message}")
    and not tab.is_visible("Confirm the import")
  choose_notices(tab, concat([with_header("N1,R-1,new,2027-03-01,5,Caf"), [0xe9], ",Cy,13.1,"]))
  expect tab.has_text(css("main"), "Save it as CSV in UTF-8")
  choose_notices(tab, "\u{feff}{first_file.replace("\n", "\r\n")}\r\n,,,,,,,,\r\n".bytes)
  expect results(tab) == ["2 Recorded", "3 Added", "4 Added"] and tab.count(css("main .alert")) == 0
}

test "the example can be imported on a first visit" {
  tab = open_tab("/import")
  tab.click("Download an example")
  choose_notices(tab, tab.downloads()[0].text().bytes)
  expect counts(tab) == "2 added, 2 recorded"
}

// README.md walks a newcomer through this.
test "the example gives the same plan and ledger on a first visit, on any day of the week" {
  set_time_limit(120s)
  wait(24h * each(0..7))
  tab = open_tab("/")
  for button in ["Remove the samples", "Import", "Download an example"] { tab.click(button) }
  choose_notices(tab, tab.downloads()[0].text().bytes)
  expect counts(tab) == "2 added, 2 recorded"
  for button in ["Confirm the import", "Today"] { tab.click(button) }
  expect todays_plan(tab) == ["Bikes, Inc., 45 min"]
  expect tab.texts(css("#tasks .deadline")) == ["Due in 14 days"]
  expect tab.texts(css(".to-do li")) == ["3-D Secure record", "Receipt", "Write the answer"]
  expect tab.texts(css(".worth strong, .worth small")) == ["+$565.25", "$1,180.50 × 50% − $25.00"]
  tab.click("Ledger")
  expect tab.texts(css("#totals dd")).join(" ") == "$200.00 $0.00 $300.00 $0.00 $1,180.50 $1,680.50"

  for button in ["Today", "Bikes, Inc."] { tab.click(button) }
  tick(tab, ["3-D Secure record", "Receipt"])
  for button in ["Answer", "Mark as answered", "Close"] { tab.click(button) }
  expect tab.texts(css("#waiting .case-link")) == ["Bikes, Inc."] and time_left(tab) == "3 h 15 min"
}

test "a file that another tab has imported since the preview is shown again, and adds nothing" {
  first = open_desk(empty_desk(), address: "/import")
  choose_notices(first, first_file.bytes)
  second = open_tab("/import")
  import_file(second, first_file)
  before = saved_desk(second)
  first.click("Confirm the import")
  expect counts(first) == "3 already imported" and saved_desk(first) == before
  expect first.has_text(css("main .alert"), "The results have changed")
  first.click("Confirm the import")
  expect saved_desk(first) == before and first.count(css("main .alert")) == 0
}

test "a backup that's restored in another browser has the notices' numbers" {
  office = after_first_file()
  for button in ["Rules", "Download a backup"] { office.click(button) }
  home = open_tab("/rules", browser: "home")
  choose_backup(home, office.downloads()[0].text())
  home.click("Restore")
  choose_notices(home, first_file.bytes)
  expect counts(home) == "3 already imported"
}

fn send_answer(tab: BrowserTab, sent_on: Str) {
  tab.click("Answer")
  tab.type("Sent on", sent_on)
  tab.click("Mark as answered")
}

test "a notice's due date outlasts new rules, and is the deadline for waiting and answering" {
  set_time_limit(120s)
  tab = after_first_file()
  for button in ["Rules", "Edit Not received"] { tab.click(button) }
  tab.type("Days to answer", "20")
  tab.click("Save")
  open_from_board(tab, "Rugs")
  expect tab.is_visible("The last day is Mar 17")
  for button in ["Close", "Bikes, Inc.", "Wait for the merchant"] { tab.click(button) }
  expect tab.is_visible("The last day is Mar 2") and tab.value("Chase on") == "2027-03-02"
  tab.type("Chase on", "2027-03-03")
  tab.click("Wait")
  expect tab.texts(css("dialog .turn")) == ["Your turn"]
  tab.type("Chase on", "2027-03-02")
  tab.click("Wait")
  expect tab.texts(css("dialog .turn")) == ["With the merchant"]

  tab.click("Edit this case")
  tab.type("Answer due on", "2027-02-25")
  tab.click("Save")
  expect tab.has_text(css("form"), "0 to 999 days")
  tab.type("Answer due on", "")
  tab.click("Save")
  expect tab.is_visible("The last day is Mar 18")
  tab.click("Edit this case")
  tab.type("Answer due on", "2027-03-02")
  tab.click("Save")
  expect tab.is_visible("The last day is Mar 2")

  tick(tab, ["Receipt", "Tracking"])
  wait(48h)
  send_answer(tab, "2027-03-03")
  expect tab.is_visible("The deadline had passed by that date.")
  tab.click("Cancel")
  send_answer(tab, "2027-03-02")
  tab.click("Edit this case")
  expect tab.is_disabled("Answer due on") and tab.value("Answer due on") == "2027-03-02"
}

test "a refund that was entered by hand is matched, and one that's taken back is imported anew" {
  set_time_limit(120s)
  tab = after_first_file()
  open_from_board(tab, "Rugs")
  tab.click("Refund")
  tab.type("Amount refunded", "50")
  for button in ["Record the refund", "Close"] { tab.click(button) }
  file = with_header("""
    N4,R-2,refund,2027-02-27,50,,,,
    N5,R-2,refund,2027-02-27,50.00,,,,
    n5,R-2,refund,2027-02-28,70,,,,
    n5,R-2,refund,2027-02-28,50,,,,
    """)
  expect import_file(tab, file) == ["4 Refused", "2 Matched", "3 Recorded", "5 Already imported"]
  open_from_board(tab, "Rugs")
  expect amounts(tab) == "$100.00 $0.00 $0.00 $0.00 $200.00 $300.00"
  tab.click("Take back the last step")
  expect amounts(tab) == "$50.00 $0.00 $0.00 $0.00 $250.00 $300.00"
  tab.click("Close")
  expect import_file(tab, file)
    == ["4 Refused", "2 Already imported", "3 Recorded", "5 Already imported"]
  open_from_board(tab, "Rugs")
  expect amounts(tab) == "$100.00 $0.00 $0.00 $0.00 $200.00 $300.00"
}

test "an answered case takes an early refund, an escalation with its due date, and a decision" {
  set_time_limit(120s)
  var desk = empty_desk()
  facts = Facts { ..facts_of(700.00, days_ago(19)), merchant: "Hotel", reference: code("H-7") }
  id = desk.add(facts, 70, 0, march(1))
  gather_and_answer(edit desk, id, days_ago(14))
  tab = open_desk(desk, address: "/import")
  file = with_header("N7,H-7,escalated,2027-02-26,,,,,2027-03-02\nN6,H-7,refund,2027-02-12,100,,,,")
  expect import_file(tab, file) == ["2 Recorded", "3 Recorded"]
  tab.click("Today")
  expect todays_plan(tab) == ["Hotel, 30 min"]
  for button in ["Hotel", "Copy the checklist"] { tab.click(button) }
  expect tab.texts(css("#history time"))[..2] == ["Feb 26", "Feb 15"]
  expect tab.is_visible("The last day is Mar 2")
  expect (tab.copied() else "").contains("Disputed: $700.00\nOpen: $700.00\n")
  tab.click("Close")
  import_file(tab, with_header("N8,H-7,decided,2027-03-01,450,,,,"))
  open_from_board(tab, "Hotel")
  expect amounts(tab) == "$100.00 $0.00 $450.00 $150.00 $0.00 $700.00"
}

test "each refusal comes first with its reason, and a refused row can be imported later" {
  set_time_limit(120s)
  tab = after_first_file()
  file = with_header("""
    N9,R-2,escalated,2027-02-28,,,,,
    N10,R-9,refund,2027-03-01,5,,,,
    N11,R-1,refund,2027-03-01,800.01,,,,
    N12,R-3,new,2027-03-02,90,Toys,Cy,13.1,
    N13,R-4,new,2027-03-01,1e3,Toys,Cy,13.1,
    N14,R-5,new,2027-03-01,90,Toys,Cy,99.9,
    N15,R-1,new,2027-02-26,1000,Bikes,Ann,13.1,
    N16,R-1,refund,2027-03-01,800,,,,
    """)
  choose_notices(tab, file.bytes)
  expect counts(tab) == "7 refused, 1 recorded"
  expect cells(tab, 5) == [
    "The case isn't at a stage where that can happen.",
    "No case has that reference.",
    "That's more than is still open.",
    "That date hasn't come yet.",
    "Its amount isn't like 1380 or 1380.50, or is over 9,999,999,999.99.",
    "None of your reasons has that name or code. List their codes under Rules.",
    "Another case has that reference.",
    "$800.00 refunded on Mar 1, 2027",
  ]
  tab.click("Confirm the import")
  open_from_board(tab, "Bikes, Inc.")
  expect amounts(tab) == "$1,000.00 $0.00 $0.00 $0.00 $0.00 $1,000.00"
  for button in ["Close", "Rugs"] { tab.click(button) }
  tick(tab, ["Receipt", "Tracking"])
  send_answer(tab, "2027-02-26")
  tab.click("Close")
  expect import_file(tab, file)
    == List.filled_by(6, at => "{at + 3} Refused") + ["2 Recorded", "9 Already imported"]
}

test "a case that was entered by hand is matched by its amount, and gains only its due date" {
  set_time_limit(120s)
  var desk = empty_desk()
  facts = Facts { ..facts_of(400.00, days_ago(4)), merchant: "Lamps", reference: code("l-5") }
  desk.add(facts, 50, 0, march(1))
  tab = open_desk(desk, address: "/import")
  file = with_header("N20,L-5,new,2027-02-24,410,Lamp Co,Di,13.1,2027-03-04")
  expect import_file(tab, file) == ["2 Refused"]
  choose_notices(tab, file.replace("410", "400").bytes)
  expect results(tab) == ["2 Matched"] and cells(tab, 3) == ["l-5 · Lamps"]
  expect cells(tab, 5)
    == ["You entered this, dated Feb 25, 2027 · was due Mar 7, 2027 · now due Mar 4, 2027"]
  tab.click("Confirm the import")
  expect saved_desk(tab)?.disputes.values().map(it => it.facts)
    == [Facts { ..facts, answer_due: march(4) }]
}

test "a matched escalation brings its reply's deadline forward, but not past the day entered" {
  (date, due, badge, detail) = each(
    ("2027-02-21", march(3), "Due in 2 days", "now due Mar 3, 2027"),
    (
      "2027-02-16",
      march(1),
      "Due today",
      "now due Mar 1, 2027 · the notice's deadline was Feb 26, 2027",
    ),
  )
  tab = open_desk(three_cases(), address: "/import")
  file = with_header("N1,B,escalated,{date},,,,,")
  choose_notices(tab, file.bytes)
  expect results(tab) == ["2 Matched"]
  expect cells(tab, 5) == ["You entered this, dated Mar 1, 2027 · was due Mar 11, 2027 · {detail}"]
  tab.click("Confirm the import")
  var expected = three_cases()
  expected.change(1001, :set_reply_due(due), march(1))
  expect saved_desk(tab)?.disputes == expected.disputes
  expect import_file(tab, file) == ["2 Already imported"]
  tab.click("Today")
  expect tab.texts(css("li:has(.hue-2) .deadline")) == [badge]
  tab.click("Undo the last change")
  expect saved_desk(tab) == three_cases()
}

test "a closed case takes a matched escalation's deadline, and has it when it's open again" {
  var desk = three_cases()
  desk.change(1001, :record(:concede(900.00), march(1)), march(1))
  tab = open_desk(desk, address: "/import")
  choose_notices(tab, with_header("N1,B,escalated,2027-02-21,,,,,").bytes)
  expect results(tab) == ["2 Matched"]
  expect cells(tab, 5)
    == ["You entered this, dated Mar 1, 2027 · was due Mar 11, 2027 · now due Mar 3, 2027"]
  tab.click("Confirm the import")
  open_from_board(tab, "Bikes")
  expect tab.texts(css("dialog .turn")) == ["Closed"]
  tab.click("Take back the last step")
  expect tab.texts(css("dialog .turn")) == ["Your turn"] and tab.is_visible("The last day is Mar 3")
  expect tab.texts(css("#history li span"))[0] == "Escalated by the shopper's bank · Notice N1"
}

const notice_for_cafe = with_header("1,C,new,2027-03-01,100,Cafe,Ann,Not as described,2027-03-31")

test "a matched due date that moves no deadline still outlasts new rules" {
  set_time_limit(120s)
  tab = open_desk(three_cases(), address: "/import")
  choose_notices(tab, notice_for_cafe.bytes)
  expect results(tab) == ["2 Matched"]
  expect cells(tab, 5) == ["You entered this, dated Mar 1, 2027 · still due Mar 31, 2027"]
  for button in ["Confirm the import", "Rules", "Edit Not as described"] { tab.click(button) }
  tab.type("Days to answer", "20")
  tab.click("Save")
  open_from_board(tab, "Cafe")
  expect tab.is_visible("The last day is Mar 31")
}

test "once a case's reference is cleared, its old row is refused under the row's own" {
  tab = open_desk(three_cases(), address: "/import")
  import_file(tab, notice_for_cafe)
  open_from_board(tab, "Cafe")
  tab.click("Edit this case")
  tab.type("Network reference", "")
  for button in ["Save", "Close"] { tab.click(button) }
  choose_notices(tab, notice_for_cafe.bytes)
  expect results(tab) == ["2 Refused"] and cells(tab, 3) == ["C · Cafe"]
  expect cells(tab, 5) == ["Its number belongs to another notice, on Cafe."]
}

test "a matched new row brings its answer's deadline forward, unless that's been sent" {
  is_answered = each(false, true)
  var desk = three_cases()
  if is_answered { answer_with_everything(edit desk, 1002, march(1)) }
  tab = open_desk(desk, address: "/import")
  expect import_file(tab, with_header("""
    N1,C,new,2027-02-17,100,Cafe,Ann,Duplicate charge,
    N2,R,new,2027-03-01,300,Rugs,Ann,Duplicate charge,2027-03-03
    """))
    == ["2 Matched", "3 Matched"]
  if not is_answered { desk = with_answer_due(desk, 1002, march(3)) }
  expect saved_desk(tab)?.disputes == with_answer_due(desk, 1003, march(3)).disputes
}

test "a matched row that's due no earlier only fills in a due date that's missing" {
  (row, filled_in, detail) = each(
    ("R,new,2027-03-01,300,Rugs,Ann,Duplicate charge,2027-03-25", none, ""),
    ("R,new,2027-02-17,300,Rugs,Ann,Duplicate charge,", none, ""),
    ("C,new,2027-03-01,100,Cafe,Ann,Not as described,", none, ""),
    (
      "C,new,2027-03-01,100,Cafe,Ann,Not as described,2027-04-05",
      Date.of(2027, 4, 5),
      " · was due Mar 31, 2027 · now due Apr 5, 2027",
    ),
  )
  tab = open_desk(three_cases(), address: "/import")
  choose_notices(tab, with_header("N1,{row}").bytes)
  expect results(tab) == ["2 Matched"]
  expect cells(tab, 5) == ["You entered this, dated Mar 1, 2027{detail}"]
  tab.click("Confirm the import")
  expect saved_desk(tab)?.disputes == with_answer_due(three_cases(), 1002, filled_in).disputes
}

test "a row whose number another notice has is refused, under its own reference" {
  tab = open_desk(empty_desk(), address: "/import")
  import_file(tab, with_header("1,A,new,2027-03-01,500,Bikes,Ann,13.1,"))
  before = saved_desk(tab)
  choose_notices(
    tab,
    with_header("""
      1,Z,new,2027-03-01,900,Rugs,Bo,13.1,
      1,A,refund,2027-03-01,100,,,,
      1,A,new,2027-03-01,550,Bikes,Ann,13.1,
      1,a,new,2027-02-20,500.00,Bikes,Ann,13.1,
      """).bytes,
  )
  expect results(tab) == ["2 Refused", "3 Refused", "4 Refused", "5 Already imported"]
  expect cells(tab, 3) == ["Z · Rugs", "A · Bikes", "A · Bikes", "A · Bikes"]
  expect cells(tab, 5)[..3].all(it => it == "Its number belongs to another notice, on A · Bikes.")
  tab.click("Confirm the import")
  expect saved_desk(tab) == before
}

test "of two new rows with one number, the second is refused each time" {
  tab = open_desk(empty_desk(), address: "/import")
  file = with_header("7,X,new,2027-03-01,90,Toys,Cy,13.1,\n7,Y,new,2027-03-01,90,Lamps,Di,13.1,")
  expect import_file(tab, file) == ["3 Refused", "2 Added"]
  before = saved_desk(tab)
  expect import_file(tab, file) == ["3 Refused", "2 Already imported"]
  expect saved_desk(tab) == before and before?.disputes.size == 1
}

test "a file of 2,000 new rows adds 2,000 cases, and one Undo removes them" {
  set_time_limit(5m)
  rows = List.filled_by(2_000, at => "N{at},R-{at},new,2027-03-01,{100 + at},Shop {at},Cy,13.1,")
  tab = open_desk(empty_desk(), address: "/import")
  choose_notices(tab, with_header(rows.join("\n")).bytes)
  expect counts(tab) == "2,000 added"
  tab.click("Confirm the import")
  expect saved_desk(tab)?.disputes.size == 2_000
  tab.click("Undo the last change")
  expect saved_desk(tab)?.disputes.size == 0
}
