import json
import test_tabs { BrowserTab, css, open_tab, role, wait }
import ../rules/desk { Desk }
import ../rules/helpers { first_file, with_header }
import ./scenes { empty_desk, open_desk, time_left, todays_plan }

with test_tabs

fn choose_file(tab: BrowserTab, bytes: [u8]) {
  if tab.address() != "/import" { tab.click(role(:link, "Import")) }
  tab.add_file("notices.csv", "text/csv", bytes)
  tab.click("Choose a file")
  tab.type(css("input[type=file]"), "notices.csv")
}

fn counts(tab: BrowserTab) -> Text { tab.texts(css("#counts li")).join(", ") }

fn cells(tab: BrowserTab, column: Int) -> List<Text> {
  tab.texts(css("tbody td:nth-child({column})"))
}

// Each row's line and result.
fn results(tab: BrowserTab) -> List<Text> {
  (lines, verdicts) = (cells(tab, 1), cells(tab, 4))
  List.filled_by(lines.size, at => "{lines[at]} {verdicts[at]}")
}

fn import_file(tab: BrowserTab, text: Str) -> ignorable List<Text> {
  choose_file(tab, text.bytes)
  shown = results(tab)
  tab.click("Confirm the import")
  shown
}

fn after_first_file() -> BrowserTab {
  tab = open_desk(empty_desk(), address: "/import")
  import_file(tab, first_file)
  tab
}

fn saved_desk(tab: BrowserTab) -> Desk? { json.try_decode<Desk>(try tab.stored(:unsent, "desk")) }

fn open_case(tab: BrowserTab, merchant: Str) {
  tab.click(role(:link, "Board"))
  tab.click(merchant)
}

// Refunded, conceded, won, lost, open and disputed.
fn amounts(tab: BrowserTab) -> Text { tab.texts(css("#money dd")).join(" ") }

test "a preview shows each row, and canceling it changes nothing" {
  tab = open_desk(empty_desk(), address: "/import")
  choose_file(tab, first_file.bytes)
  expect counts(tab) == "2 added, 1 recorded"
  expect results(tab) == ["2 Recorded", "3 Added", "4 Added"]
  expect cells(tab, 2) == ["N3 · refund", "N1 · new", "N2 · New"]
  expect cells(tab, 3) == ["R-1 · Bikes, Inc.", "R-1 · Bikes, Inc.", "R-2 · Rugs"]
  expect cells(tab, 5) == [
    "$200.00 refunded on Feb 26, 2027",
    "$1,000.00 disputed by Ann on Feb 26, 2027 · Not received · answer due Mar 2, 2027",
    "$300.00 disputed by Bo on Feb 25, 2027 · Not received",
  ]
  tab.click("Cancel")
  expect saved_desk(tab) == empty_desk() and not tab.is_visible("Confirm the import")
}

test "a confirmed file is planned, uses none of the day, and is already imported after a reload" {
  tab = after_first_file()
  expect tab.is_visible("Imported notices.csv: 2 added, 1 recorded")
  tab.click("Today")
  expect time_left(tab) == "2 h" and todays_plan(tab) == ["Bikes, Inc., 1 h", "Rugs, 1 h"]
  expect tab.texts(css(".worth strong")) == ["+$385.00", "+$135.00"]
  tab.click("Bikes, Inc.")
  expect tab.is_visible("#1001 · Ann · Not received · R-1")
    and tab.is_visible("The last day is Mar 2")
  expect amounts(tab) == "$200.00 $0.00 $0.00 $0.00 $800.00 $1,000.00"
  expect tab.texts(css("#history time")) == ["Feb 26", "Feb 26"]
  expect tab.texts(css("#history small")) == ["· Notice N3", "· Notice N1"]
  for button in ["Close", "Rugs"] { tab.click(button) }
  expect tab.is_visible("#1002 · Bo · Not received · R-2")
    and tab.is_visible("The last day is Mar 7")

  tab.reload()
  before = saved_desk(tab)
  expect import_file(tab, first_file).all(row => row.ends_with("Already imported"))
  expect tab.is_visible("Imported notices.csv: 3 already imported")
  expect saved_desk(tab) == before and tab.is_disabled("Undo the last change")
}

test "one Undo takes back a whole import, which can then be made anew" {
  tab = after_first_file()
  tab.click("Undo")
  expect saved_desk(tab)?.disputes.size == 0
  expect import_file(tab, first_file) == ["2 Recorded", "3 Added", "4 Added"]
  expect saved_desk(tab)?.disputes.size == 2
}

test "a file that won't do is refused whole, in place of the last preview" {
  (text, message) = each(
    ("notice,reference,date,amount\nN1,R-1,2027-03-01,5", "It has no type column."),
    (with_header(`N1,R-1,new,2027-03-01,5,"Toys,Cy,13.1,`), "On line 2, a quote isn't closed."),
  )
  tab = open_desk(empty_desk(), address: "/import")
  choose_file(tab, first_file.bytes)
  choose_file(tab, text.bytes)
  expect tab.is_visible("That file was refused. {message}")
    and not tab.is_visible("Confirm the import")
  choose_file(tab, concat([with_header("N1,R-1,new,2027-03-01,5,Caf"), [0xe9], ",Cy,13.1,"]))
  expect tab.has_text(css("main"), "Save it as CSV in UTF-8")
  choose_file(tab, "\u{feff}{first_file.replace("\n", "\r\n")}\r\n,,,,,,,,\r\n".bytes)
  expect results(tab) == ["2 Recorded", "3 Added", "4 Added"] and tab.count(css("main .alert")) == 0
}

test "the example can be imported on a first visit" {
  tab = open_tab("/import")
  tab.click("Download an example")
  choose_file(tab, tab.downloads()[0].text().bytes)
  expect counts(tab) == "2 added, 2 recorded"
}

test "a file that another tab has imported since the preview is shown again, and adds nothing" {
  first = open_desk(empty_desk(), address: "/import")
  choose_file(first, first_file.bytes)
  second = open_tab("/import")
  import_file(second, first_file)
  before = saved_desk(second)
  first.click("Confirm the import")
  expect counts(first) == "3 already imported" and saved_desk(first) == before
  expect first.has_text(css("main .alert"), "The results have changed")
  first.click("Confirm the import")
  expect saved_desk(first) == before and first.count(css("main .alert")) == 0
}

test "a backup that's restored in another browser has the notices' numbers" {
  office = after_first_file()
  for button in ["Rules", "Download a backup"] { office.click(button) }
  home = open_tab("/rules", browser: "home")
  home.add_file("backup.json", "application/json", office.downloads()[0].text().bytes)
  home.click("Restore a backup")
  home.type(css("input[type=file]"), "backup.json")
  home.click("Restore")
  choose_file(home, first_file.bytes)
  expect counts(home) == "3 already imported"
}
