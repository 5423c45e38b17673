import test_tabs { css, open_tab, role }
import ./rules/desk { Desk }
import ./rules/dispute { Facts }
import ./rules/helpers { days_ago, facts_of, march, not_received, small_book }
import ./rules/hours { Hours }
import ./rules/rulebook { Reason }
import ./views/scenes { add_case, open_desk }

with test_tabs

test "every screen fits a phone" {
  set_time_limit(120s)
  tab = open_tab(each("/", "/board", "/ledger", "/import", "/rules"))
  tab.resize(390, 800)
  expect not tab.overflows_horizontally(css("html"))
}

test "the bar fits a small window" {
  set_time_limit(120s)
  tab = open_tab("/import")
  for width in [768, 769, 959, 960] {
    tab.resize(width, 800)
    expect not tab.overflows_horizontally(css("html"))
  }
}

test "an unknown address leads back to today's work" {
  tab = open_tab("/nowhere")
  tab.click("Go to today's work")
  expect tab.is_visible("Today's work")
}

test "random use never breaks the page" {
  set_time_limit(5m)
  tab = open_tab(each("/", "/board", "/ledger", "/import", "/rules"))
  tab.run_random_steps(80)
}

fn large_desk() -> Desk {
  var desk = Desk(small_book())
  for number in 0..1_000 {
    id = add_case(edit desk, "Shop {number}", 230.00, 50, number % 10)
    if number >= 200 { desk.change(id, :record(:decide(0), march(1)), march(1)) }
  }

  desk
}

test "a backlog of 200 cases, among 1,000, fills each working day until the last deadline" {
  set_time_limit(120s)
  tab = open_desk(large_desk())
  expect tab.texts(css(".figures .big")) == ["4 h", "$400.00", "$46,000.00", "$0.00"]

  // There are nine working days up to March 11, and each has time for four cases.
  expect (tab.count(css("#later li")), tab.count(css("#left-out li"))) == (32, 164)
}

test "in that backlog, a case that's put first at a loss costs that and one other case" {
  set_time_limit(120s)
  var desk = large_desk()
  gym = add_case(edit desk, "Gym", 20.00, 50, 0)
  desk.put_first(gym)
  tab = open_desk(desk)
  expect tab.texts(css(".figures .big"))[1] == "$295.00"
  expect tab.has_text(css("#cost"), "Gym first costs $105.00 ")
}

// Each case takes a whole day, so that few are needed.
test "a desk that's too large to plan says so, and its cases can still be worked on" {
  set_time_limit(120s)
  var desk = Desk(small_book())
  desk.hours = Hours { usual: [1440; 7] }
  desk.save_reason(not_received, Reason {
    ..copy desk.book.reason(not_received),
    writing_minutes: 1410,
  })

  for number in 0..1_042 {
    facts = Facts {
      ..facts_of(500.00, march(1)),
      merchant: "Shop {number}",
      answer_due: days_ago(-999),
    }

    desk.add(facts, 50, 0, march(1))
  }

  tab = open_desk(desk)
  expect tab.has_text(css("main .alert"), "This desk is too large to plan")
  tab.click(role(:link, "Board"))
  tab.click("Shop 7")
  expect tab.has_text(css("#worth"), "This desk is too large to plan.")
  for button in ["Delete this case", "Today"] { tab.click(button) }
  expect tab.count(css("main .alert")) == 0 and tab.count(css("#left-out li")) == 41
}
