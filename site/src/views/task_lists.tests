import test_tabs { BrowserTab, css, wait }
import ../rules/desk { Desk }
import ../rules/dispute { Facts }
import ../rules/helpers { days_ago, facts_of, gather_and_answer, march, with_header }
import ../rules/hours { DayMinutes }
import ../samples/standard_rules { StandardKind, StandardReason, standard_book }
import ./scenes {
  add_case, add_dispute, busy_desk, choose_notices, empty_desk, marked, open_desk, put_first, tick,
  time_left, todays_plan,
}

with test_tabs

// Each takes an hour. Cafe is due today for $65, Bikes tomorrow for $585, Gym on the 9th for a loss
// of $5, and Rugs on the 11th for $135.
fn four_cases() -> Desk {
  var desk = empty_desk()
  add_case(edit desk, "Cafe", 100.00, 80, 10)
  add_case(edit desk, "Bikes", 1_000.00, 60, 9)
  add_case(edit desk, "Gym", 20.00, 50, 2)
  add_case(edit desk, "Rugs", 300.00, 50, 0)
  desk
}

fn open_with_time(minutes: DayMinutes) -> BrowserTab {
  var desk = four_cases()
  desk.hours.exception = (march(1), minutes)
  open_desk(desk)
}

fn coming_days(tab: BrowserTab) -> List<Text> { tab.texts(css(".week .cases")) }

fn expected_gain(tab: BrowserTab) -> Text { tab.texts(css(".figures .big"))[1] }

fn shows_a_cost(tab: BrowserTab) -> Bool { tab.is_visible(css("#cost")) }

fn left_out(tab: BrowserTab) -> List<(Text, Obstacle?)> {
  reasons = tab.texts(css("#left-out small"))
  merchants = tab.texts(css("#left-out .case-link"))
  List.filled_by(
    merchants.size,
    at => (
      merchants[at],
      Obstacle.all.first_where(obstacle => reasons[at].ends_with(explain(obstacle))),
    ),
  )
}

test "a case that's put first starts the plan, until the mark is cleared" {
  set_time_limit(120s)
  tab = open_desk(four_cases())
  put_first(tab, "Rugs")
  if each(false, true) { tab.reload() }
  expect todays_plan(tab) == ["Rugs, 1 h", "Cafe, 1 h"] and coming_days(tab) == ["Bikes, 1 h"]
  expect marked(tab) == ["Rugs"] and time_left(tab) == "2 h" and not shows_a_cost(tab)
  expect tab.has_text(css("#tasks hgroup"), "The case that you put first, and then those that gain")

  tab.click("Board")
  expect marked(tab) == ["Rugs"] and tab.texts(css("#stage-received .case-link")).has("Rugs")
  tab.click("Rugs")
  expect tab.texts(css("dialog .first")) == ["First"]
  tab.click("Stop putting first")
  expect tab.count(css(".first")) == 0
  for button in ["Close", "Today"] { tab.click(button) }
  expect todays_plan(tab) == ["Cafe, 1 h", "Bikes, 1 h"] and coming_days(tab) == ["Rugs, 1 h"]
  expect tab.has_text(css("#tasks hgroup"), "The cases that gain most")
  tab.click("Undo the last change")
  expect marked(tab) == ["Rugs"]
}

test "the mark costs the gain of a case that it pushes out" {
  tab = open_desk(four_cases())
  put_first(tab, "Rugs")
  tab.click("Time today: less")
  expect todays_plan(tab) == ["Rugs, 1 h", "Bikes, 30 min of 1 h"]
  expect left_out(tab) == [("Gym", :not_worth_it), ("Cafe", :no_time)]
  expect shows_a_cost(tab)
  expect tab.texts(css("#cost"))
    == ["Putting Rugs first costs $65.00 of expected gain, over all days."]
}

test "a case that's put first at a loss counts in the totals, and one Undo moves the mark back" {
  tab = open_desk(four_cases())
  for merchant in ["Rugs", "Gym"] { put_first(tab, merchant) }
  expect marked(tab) == ["Gym"] and todays_plan(tab) == ["Gym, 1 h", "Cafe, 1 h"]
  expect tab.texts(css(".worth strong")) == ["$5.00 loss", "+$65.00"]
  expect tab.texts(css(".worth .danger")) == ["$5.00 loss"] and expected_gain(tab) == "$60.00"
  expect coming_days(tab) == ["Bikes, 1 h · Rugs, 1 h"]
  expect tab.has_text(css("#cost"), "Gym first costs $5.00 ")
  tab.click("Undo the last change")
  expect marked(tab) == ["Rugs"] and left_out(tab) == [("Gym", :not_worth_it)]
}

test "a loss shows as one when it's all of today's gain, and when today has no time" {
  tab = open_with_time(60)
  put_first(tab, "Gym")
  expect expected_gain(tab) == "-$5.00" and tab.has_text(css("#cost"), "costs $70.00 ")
  for _ in 0..2 { tab.click("Time today: less") }
  expect marked(tab) == ["Gym"] and tab.texts(css("#later small"))[0] == "$5.00 loss for 1 h"
  expect coming_days(tab) == ["Gym, 1 h · Bikes, 1 h", "Rugs, 1 h"]
}

test "the case that's put first is finished the next day, before any other is begun" {
  tab = open_with_time(30)
  put_first(tab, "Rugs")
  expect todays_plan(tab) == ["Rugs, 30 min of 1 h"] and not shows_a_cost(tab)
  expect left_out(tab).has(("Cafe", :no_time))
  tab.click("Rugs")
  tick(tab, ["Receipt", "Tracking"])
  wait(16h)
  expect todays_plan(tab) == ["Rugs, 30 min", "Bikes, 1 h"]
}

test "a case that can't be done in time keeps the mark, and changes nothing" {
  tab = open_with_time(30)
  put_first(tab, "Cafe")
  expect marked(tab) == ["Cafe"] and left_out(tab).has(("Cafe", :no_time))
  expect todays_plan(tab) == ["Bikes, 30 min of 1 h"] and not shows_a_cost(tab)
  wait(16h)
  expect marked(tab) == ["Cafe"] and left_out(tab).has(("Cafe", :past_deadline))
  expect todays_plan(tab) == ["Bikes, 1 h", "Rugs, 1 h"]
}

test "a case that's put first is left out for its evidence, and not for its fee" {
  tab = open_desk(four_cases())
  put_first(tab, "Gym")
  tab.click(css(".case-link", text: "Gym"))
  tab.click("Can't get Receipt")
  expect left_out(tab) == [("Gym", :no_evidence)] and not shows_a_cost(tab)
  expect todays_plan(tab) == ["Cafe, 1 h", "Bikes, 1 h"]
}

test "of equal cases the first to come are planned, and putting another first costs nothing" {
  tab = open_desk(Desk(standard_book()), address: "/import")
  rows = ["Cafe", "Bikes", "Rugs"].map(
    name => "{name},{name},new,2027-03-01,500,{name},Ann,Not as described,2027-03-01"
  )
  choose_notices(tab, with_header(rows.join("\n")).bytes)
  for button in ["Confirm the import", "Today"] { tab.click(button) }
  expect todays_plan(tab) == ["Cafe, 1 h 30 min", "Bikes, 1 h 30 min"]
  expect left_out(tab) == [("Rugs", :no_time)]
  put_first(tab, "Rugs")
  expect todays_plan(tab) == ["Rugs, 1 h 30 min", "Cafe, 1 h 30 min"]
  expect left_out(tab) == [("Bikes", :no_time)] and not shows_a_cost(tab)
}

test "a case is left out for its deadline before its fee, and for its fee before its evidence" {
  var desk = Desk(standard_book())
  for (merchant, age) in [("Gym", 0), ("Toys", 15)] {
    facts = Facts {
      ..facts_of(20.00, days_ago(age)),
      merchant,
      reason: StandardReason.duplicate.id(),
    }

    id = desk.add(facts, 50, 0, march(1))
    desk.change(id, :set_status(StandardKind.receipt.id(), :unavailable), march(1))
  }

  expect left_out(open_desk(desk)) == [("Gym", :not_worth_it), ("Toys", :past_deadline)]
}

test "a reply can be put first" {
  var desk = four_cases()
  hotel = add_case(edit desk, "Hotel", 700.00, 70, 20)
  gather_and_answer(edit desk, hotel, days_ago(14))
  desk.change(hotel, :record(:escalate, days_ago(1)), march(1))
  tab = open_desk(desk)
  put_first(tab, "Hotel")
  expect todays_plan(tab) == ["Hotel, 30 min", "Cafe, 1 h", "Bikes, 30 min of 1 h"]
  expect tab.texts(css(".worth strong"))[0] == "+$430.00" and not shows_a_cost(tab)
}

test "a closed case hides its mark until that's taken back, and a deleted one loses it" {
  set_time_limit(120s)
  tab = open_desk(four_cases())
  put_first(tab, "Rugs")
  for button in ["Rugs", "Refund"] { tab.click(button) }
  tab.type("Amount refunded", "300")
  tab.click("Record the refund")
  expect tab.count(css(".first")) == 0 and todays_plan(tab) == ["Cafe, 1 h", "Bikes, 1 h"]
  expect not tab.is_visible("Put first") and not tab.is_visible("Stop putting first")
  for button in ["Close", "Board"] { tab.click(button) }
  expect tab.count(css(".first")) == 0

  for button in ["Rugs", "Take back the last step", "Close", "Today"] { tab.click(button) }
  expect marked(tab) == ["Rugs"] and todays_plan(tab) == ["Rugs, 1 h", "Cafe, 1 h"]
  for button in ["Rugs", "Delete this case"] { tab.click(button) }
  add_dispute(tab, "Toys")
  expect tab.count(css(".first")) == 0
  for _ in 0..2 { tab.click("Undo the last change") }
  expect marked(tab) == ["Rugs"]
}

test "a case that's with the shopper's bank can be put first, but gets no time" {
  tab = open_desk(busy_desk())
  before = todays_plan(tab)
  put_first(tab, "Piano")
  expect tab.texts(css("#waiting li:has(.first) .case-link")) == ["Piano"]
  expect todays_plan(tab) == before
}
