import test_tabs { css, open_tab, role }
import ../rules/helpers { first_backup }
import ./scenes {
  add_dispute, busy_desk, choose_backup, marked, open_desk, put_first, saved_desk, todays_plan,
}

with test_tabs

test "a backup restores the whole desk in another browser, once that's confirmed" {
  office = open_desk(busy_desk(), address: "/rules")
  office.click("Download a backup")
  home = open_tab("/rules", browser: "home")
  choose_backup(home, office.downloads()[0].text())
  home.click("Cancel")
  expect saved_desk(home) is none
  choose_backup(home, office.downloads()[0].text())
  home.click("Restore")

  // The samples that it replaced had used more ids.
  expected = json.encode(busy_desk())
    .replace(`"last_id":5`, `"last_id":19`)
    .replace(`"last_id":1006`, `"last_id":1016`)
  expect saved_desk(home) == json.decode<Desk>(expected)
}

test "a case that's added after an old backup is restored doesn't get another's number" {
  tab = open_desk(busy_desk(), address: "/rules")
  expect add_dispute(tab, "Toys") == 1007
  choose_backup(tab, json.encode(busy_desk()))
  tab.click("Restore")
  expect add_dispute(tab, "Lamps") == 1008
}

test "restoring a backup that changes nothing doesn't offer to undo the change before it" {
  tab = open_desk(busy_desk(), address: "/rules")
  tab.click("Monday: more")
  tab.click("Download a backup")
  choose_backup(tab, tab.downloads()[0].text())
  tab.click("Restore")
  expect tab.is_visible("The backup was restored") and not tab.is_visible("Undo")
}

test "a backup whose money doesn't add up is refused" {
  tab = open_desk(busy_desk(), address: "/rules")
  choose_backup(tab, json.encode(busy_desk()).replace(`"open":800.00`, `"open":900.00`))
  expect tab.is_visible("That file isn't a backup of a desk, or it's damaged.")
  expect saved_desk(tab) == busy_desk()
}

test "a backup that disagrees with its history, or would use an id again, is refused" {
  tab = open_desk(busy_desk(), address: "/rules")
  (from, to) = each((`"phase":"answered"`, `"phase":"gathering"`), (`"last_id":5`, `"last_id":0`))
  choose_backup(tab, json.encode(busy_desk()).replace(from, to))
  expect tab.is_visible("That file isn't a backup of a desk, or it's damaged.")
  expect saved_desk(tab) == busy_desk()
}

test "a desk that the first version left in the browser opens, and can be changed" {
  tab = open_tab("/")
  tab.store(:unsent, "desk", first_backup.utf8_lossy().replace("Ember Coffee Gear", "Old Cafe"))
  tab.reload()
  tab.click("Time today: more")
  tab.reload()
  expect tab.texts(css("#tasks .case-link")).has("Old Cafe")
  expect tab.texts(css("output")) == ["4 h 30 min"]
}

test "removing the samples keeps the analyst's own cases" {
  tab = open_tab("/board")
  tab.click("Add a dispute")
  tab.type("Merchant", "Toys")
  tab.type("Shopper", "Bo")
  tab.type("Reason", "Duplicate charge")
  tab.type("Amount disputed", "90")
  tab.click("Add the dispute")
  tab.click("Close")
  tab.click("Remove the samples")
  tab.reload()
  expect tab.texts(css(".case-link")) == ["Toys"] and not tab.is_visible("Remove the samples")
}

test "removing the samples keeps one whose details were changed, under its old number" {
  tab = open_tab("/board")
  for button in ["Quillpad", "Edit this case"] { tab.click(button) }
  tab.type(role(:field, "Merchant"), "Real Shop")
  for button in ["Save", "Close", "Alder Furniture"] { tab.click(button) }
  tab.click(role(:checkbox, "Inspection report"))
  for button in ["Close", "Encore Tickets", "Edit this case", "Save", "Close"] { tab.click(button) }
  tab.click("Remove the samples")
  expect tab.texts(css(".case-link")) == ["Real Shop"] and not tab.is_visible("Remove the samples")
  expect tab.is_visible("#1015 · Canceled subscription")
}

test "removing the samples keeps those that were edited before a desk kept track of that" {
  tab = open_tab("/board")
  edited = first_backup.utf8_lossy()
    .replace("Quillpad", "Real Shop")
    .replace(`"received":"2027-02-27"`, `"received":"2027-02-26"`)
    .replace(`"received","since":"2027-02-27"`, `"received","since":"2027-02-26"`)
  tab.store(:unsent, "desk", edited)
  tab.reload()
  tab.click("Remove the samples")
  expect tab.texts(css(".case-link")) == ["Skylark Drones", "Real Shop"]
  expect not tab.is_visible("Remove the samples")
}

test "a saved desk that can't be read is reported" {
  tab = open_tab("/")
  tab.store(:unsent, "desk", "oops")
  tab.reload()
  expect tab.has_text(css(".notice"), "Your saved desk couldn't be read")
}

test "every screen says that changes aren't being saved, for as long as they aren't" {
  set_time_limit(120s)
  tab = open_desk(busy_desk(), address: each("/", "/board", "/ledger", "/rules"))
  tab.set_storage_full(true)
  add_dispute(tab, "Toys")
  tab.click("Dismiss")
  add_dispute(tab, "Lamps")
  expect tab.has_text(css("body"), "Your latest changes aren't saved")
  tab.set_storage_full(false)
  add_dispute(tab, "Clocks")
  expect not tab.has_text(css("body"), "Your latest changes aren't saved")
  expect saved_desk(tab)?.disputes.size == 9
}

test "a saved desk that can't be read can be downloaded, before and after it's saved over" {
  damaged = json.encode(busy_desk()).replace(`"open":800.00`, `"open":900.00`)
  tab = open_tab("/rules")
  expect not tab.is_visible("Download the unreadable desk")
  tab.store(:unsent, "desk", damaged)
  if each(false, true) { tab.reload() }
  if each(false, true) { tab.click("Monday: more") }
  if each(false, true) { tab.reload() }
  tab.click("Download the unreadable desk")
  expect tab.downloads().map(file => file.text()) == [damaged]
}

test "a backup has the mark, and restoring one that has none clears it" {
  set_time_limit(120s)
  office = open_desk(busy_desk())
  put_first(office, "Rugs")
  for button in ["Rules", "Download a backup"] { office.click(button) }
  home = open_tab("/rules", browser: "home")
  choose_backup(home, office.downloads()[0].text())
  for button in ["Restore", "Today"] { home.click(button) }
  expect marked(home) == ["Rugs"] and todays_plan(home) == ["Rugs, 1 h", "Cafe, 1 h"]
  home.click("Rules")
  choose_backup(home, first_backup.utf8_lossy())
  for button in ["Restore", "Today"] { home.click(button) }
  expect marked(home).is_empty()
}

test "a sample that's been put first still goes with the samples" {
  tab = open_tab("/board")
  put_first(tab, "Quillpad")
  expect marked(tab) == ["Quillpad"]
  tab.click("Remove the samples")
  expect tab.count(css(".case-link")) == 0 and saved_desk(tab) is some(desk) and desk.first is none
}
