import test_tabs { BrowserTab, css, wait }
import ../rules/desk { Desk }
import ../rules/helpers { march, small_book }
import ./scenes { add_dispute, busy_desk, open_desk }

with test_tabs

fn open_ledger() -> BrowserTab {
  var desk = busy_desk()
  desk.change(1005, :record(:concede(450.00), march(1)), march(1))
  desk.change(1005, :record(:decide(4_000.00), march(1)), march(1))
  open_desk(desk, address: "/ledger")
}

test "the totals add up, and follow the search" {
  tab = open_ledger()
  expect tab.texts(css("td .case-link")) == ["Rugs", "Gym", "Bikes", "Piano", "Cafe", "Hotel"]
  expect tab.texts(css("#totals dd")).join(" ")
    == "$200.00 $450.00 $4,000.00 $550.00 $1,920.00 $7,120.00"
  tab.type(css("input[type=search]"), "piano")
  wait(1s)
  expect tab.texts(css("#totals dd")).join(" ") == "$0.00 $450.00 $4,000.00 $550.00 $0.00 $5,000.00"
  expect tab.texts(css("tbody td"))[4..].join(" ") == "– $450.00 $4,000.00 $550.00 – $5,000.00"
}

test "the download has each case's amounts under their own headings" {
  tab = open_ledger()
  tab.click("Download as CSV")
  rows = csv.rows(tab.downloads()[0].text(), ',').map(row => row.join(","))
  expect rows.size == 7
  expect rows[0]
    == "id,merchant,shopper,reason,stage,received,refunded,conceded,won,lost,open,disputed,reference"
  expect rows[3]
    == "1001,Bikes,Ann,Not received,Received,2027-02-24,200.00,0.00,0.00,0.00,800.00,1000.00,"
  expect rows[4]
    == "1005,Piano,Ann,Not received,Decided,2027-02-20,0.00,450.00,4000.00,550.00,0.00,5000.00,"
}

test "a reference is shown, found and downloaded, in a way that a spreadsheet won't round" {
  tab = open_ledger()
  add_dispute(tab, "Lamps", reference: "l-5")
  add_dispute(tab, "Toys", reference: "74537604221431003881552")
  tab.click("Download as CSV")
  expect csv.rows(tab.downloads()[0].text(), ',').map(row => row[12]).sorted()[6..]
    == ["'74537604221431003881552", "l-5", "reference"]
  tab.type(css("input[type=search]"), "L-5")
  wait(1s)
  expect tab.texts(css("td .case small")) == ["#1007 · Bo · l-5"]
}

test "an empty ledger says so" {
  tab = open_desk(Desk(small_book()), address: "/ledger")
  expect tab.is_visible("There are no disputes yet.")
  expect tab.texts(css("#totals dd")).all(amount => amount == "$0.00")
}
