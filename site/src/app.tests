import test_tabs { css, open_tab }
import ./rules/desk { Desk }
import ./rules/helpers { march, small_book }
import ./views/scenes { add_case, open_desk }

with test_tabs

test "every screen fits a phone" {
  set_time_limit(120s)
  tab = open_tab(each("/", "/board", "/ledger", "/import", "/rules"))
  tab.resize(390, 800)
  expect not tab.overflows_horizontally(css("html"))
}

test "the bar fits a small window" {
  set_time_limit(120s)
  tab = open_tab("/import")
  for width in [768, 769, 959, 960] {
    tab.resize(width, 800)
    expect not tab.overflows_horizontally(css("html"))
  }
}

test "an unknown address leads back to today's work" {
  tab = open_tab("/nowhere")
  tab.click("Go to today's work")
  expect tab.is_visible("Today's work")
}

test "random use never breaks the page" {
  set_time_limit(5m)
  tab = open_tab(each("/", "/board", "/ledger", "/import", "/rules"))
  tab.run_random_steps(80)
}

fn large_desk() -> Desk {
  var desk = Desk(small_book())
  for number in 0..1_000 {
    id = add_case(edit desk, "Shop {number}", 230.00, 50, number % 10)
    if number >= 200 { desk.change(id, :record(:decide(0), march(1)), march(1)) }
  }

  desk
}

test "a backlog of 200 cases, among 1,000, fills each working day until the last deadline" {
  set_time_limit(120s)
  tab = open_desk(large_desk())
  expect tab.texts(css(".figures .big")) == ["4 h", "$400.00", "$46,000.00", "$0.00"]

  // There are nine working days up to March 11, and each has time for four cases.
  expect (tab.count(css("#later li")), tab.count(css("#left-out li"))) == (32, 164)
}

test "in that backlog, a case that's put first at a loss costs that and one other case" {
  set_time_limit(120s)
  var desk = large_desk()
  gym = add_case(edit desk, "Gym", 20.00, 50, 0)
  desk.put_first(gym)
  tab = open_desk(desk)
  expect tab.texts(css(".figures .big"))[1] == "$295.00"
  expect tab.has_text(css("#cost"), "Gym first costs $105.00 ")
}
