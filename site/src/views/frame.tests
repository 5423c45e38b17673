import test_tabs { css }
import ./scenes { busy_desk, open_desk }

with test_tabs

test "each link in the bar leads to its screen, and is marked while that shows" {
  tab = open_desk(busy_desk(), address: "/board")
  for label in tab.texts(css("header nav a")) {
    tab.click(label)
    expect tab.title() == "{label} · Dispute Desk"
    expect tab.texts(css("header nav [aria-current]")) == [label]
  }
}
