import test_tabs { BrowserTab, css, open_tab }
import ./scenes { busy_desk, open_desk }

with test_tabs

fn choose_backup(tab: BrowserTab, text: Str) {
  tab.add_file("backup.json", "application/json", text.bytes)
  tab.click("Restore a backup")
  tab.type(css("input[type=file]"), "backup.json")
}

fn saved_desk(tab: BrowserTab) -> Desk? { json.try_decode<Desk>(try tab.stored(:unsent, "desk")) }

test "a backup restores the whole desk in another browser, once that's confirmed" {
  office = open_desk(busy_desk(), address: "/rules")
  office.click("Download a backup")
  home = open_tab("/rules", browser: "home")
  choose_backup(home, office.downloads()[0].text())
  home.click("Cancel")
  expect saved_desk(home) is none
  choose_backup(home, office.downloads()[0].text())
  home.click("Restore")
  expect saved_desk(home) == busy_desk()
}

test "a backup whose money doesn't add up is refused" {
  tab = open_desk(busy_desk(), address: "/rules")
  choose_backup(tab, json.encode(busy_desk()).replace(`"open":800.00`, `"open":900.00`))
  expect tab.is_visible("That file isn't a backup of a desk, or it's damaged.")
  expect saved_desk(tab) == busy_desk()
}

test "removing the samples keeps the analyst's own cases" {
  tab = open_tab("/board")
  tab.click("Add a dispute")
  tab.type("Merchant", "Toys")
  tab.type("Shopper", "Bo")
  tab.type("Reason", "Duplicate charge")
  tab.type("Amount disputed", "90")
  tab.click("Add the dispute")
  tab.click("Close")
  tab.click("Remove the samples")
  tab.reload()
  expect tab.texts(css(".case-link")) == ["Toys"] and not tab.is_visible("Remove the samples")
}

test "a saved desk that can't be read is reported" {
  tab = open_tab("/")
  tab.store(:unsent, "desk", "oops")
  tab.reload()
  expect tab.has_text(css(".notice"), "Your saved desk couldn't be read")
}
