import test_tabs { BrowserTab, css }
import ../rules/helpers { days_ago, march }
import ./scenes { add_case, busy_desk, open_desk }

with test_tabs

fn column(tab: BrowserTab, stage: Stage) -> List<Text> {
  tab.texts(css("#stage-{stage.name} .case-link"))
}

fn drag(tab: BrowserTab, id: DisputeId, to: Stage) {
  tab.drag(css(".name small", text: "#{id} · Not received"), css("#stage-{to.name} ul"))
}

fn open_board() -> BrowserTab {
  tab = open_desk(busy_desk(), address: "/board")
  tab.resize(1400, 1200)
  tab
}

test "each column has its cases by deadline, with their open money and missing evidence" {
  tab = open_board()
  expect column(tab, :received) == ["Cafe", "Bikes", "Gym", "Rugs"]
  expect tab.texts(css(".count")) == ["4", "0", "1", "1", "0"]
  expect tab.texts(css(".column-heading small"))
    == ["$1,220.00 open", "$0.00 open", "$5,000.00 open", "$700.00 open", "$0.00 won"]
  expect tab.texts(css(".amount"))[..2] == ["$100.00", "$800.00 of $1,000.00"]
  expect tab.texts(css(".evidence"))[3..] == ["Missing: Receipt, Tracking", "Evidence is complete"]
  expect tab.texts(css(".case-card:has(.planned) .case-link")) == ["Cafe", "Bikes", "Hotel"]
  tab.type("Search the board", "bik")
  expect tab.texts(css(".case-link")) == ["Bikes"]
}

test "a drag can start the gathering, but can't answer without evidence or skip a stage" {
  tab = open_board()
  drag(tab, 1002, :gathering)
  expect column(tab, :gathering) == ["Cafe"] and tab.count(css("dialog")) == 0
  drag(tab, 1002, :answered)
  expect tab.is_visible("No acceptable set of evidence is complete yet.")
  drag(tab, 1002, :escalated)
  expect tab.is_visible("A case can't go from Gathering evidence to Escalated.")
  expect column(tab, :gathering) == ["Cafe"]
}

test "a card that's dropped on Decided moves only once its outcome is given" {
  tab = open_board()
  drag(tab, 1005, :decided)
  tab.click("Cancel")
  expect column(tab, :answered) == ["Piano"]
  drag(tab, 1005, :decided)
  tab.type("Amount won", "4000")
  tab.click("Close the case")
  expect column(tab, :decided) == ["Piano"]
  expect tab.texts(css(".outcome div")) == ["$4,000.00 won", "$1,000.00 lost"]
}

test "only the latest decisions have cards, but the heading counts them all" {
  var desk = busy_desk()
  for age in reverse 0..13 {
    id = add_case(edit desk, "Shop {age}", 10.00, 50, 20)
    desk.change(id, :record(:decide(10.00), days_ago(age)), march(1))
  }

  tab = open_desk(desk, address: "/board")
  expect column(tab, :decided) == List.filled_by(12, age => "Shop {age}")
  expect tab.is_visible("$130.00 won") and tab.is_visible("The rest are in the ledger")
}

test "a case that has its evidence can be dragged to Answered, to Escalated and to a loss" {
  var desk = busy_desk()
  desk.change(1005, :take_back, march(1))
  tab = open_desk(desk, address: "/board")
  tab.resize(1400, 1200)
  drag(tab, 1005, :answered)
  tab.click("Mark as answered")
  drag(tab, 1005, :escalated)
  tab.click("Record the escalation")
  expect column(tab, :escalated) == ["Hotel", "Piano"]
  drag(tab, 1005, :decided)
  tab.click("Nothing")
  tab.click("Close the case")
  expect tab.texts(css(".outcome div")) == ["$5,000.00 lost"]
}
