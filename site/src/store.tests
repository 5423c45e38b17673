import json
import test_tabs { css, open_tab, role, wait }
import ./views/scenes { add_dispute, busy_desk, marked, open_desk }

with test_tabs

test "a shorter day drops the case that can't be finished in time, and Undo brings it back" {
  tab = open_desk(busy_desk())
  expect tab.is_disabled("Undo the last change")
  for _ in 0..3 { tab.click("Time today: less") }
  expect tab.texts(css("#tasks .case-link")) == ["Hotel"]
  expect tab.has_text(css("#left-out"), "$100.00 · There isn't time for it")
  tab.click("Undo the last change")
  expect tab.texts(css("#tasks .case-link")) == ["Cafe"]
  tab.click("Redo")
  tab.click("Time today: less")
  expect tab.is_disabled("Time today: less")
  expect tab.is_visible("There's no time left today. Add hours to plan more.")
}

test "today's time outlasts a reload, but not the day" {
  tab = open_desk(busy_desk())
  tab.click("Time today: more")
  tab.reload()
  expect tab.texts(css("output")) == ["2 h 30 min"]
  wait(16h)
  expect tab.texts(css("output")) == ["2 h"]
}

test "two tabs build on each other's changes, and neither can undo the other's" {
  first = open_desk(busy_desk())
  second = open_tab("/")
  first.click("Time today: more")
  second.click("Time today: more")
  expect first.texts(css("output")) == ["3 h"]
  expect first.is_disabled("Undo the last change") and second.is_enabled("Undo the last change")
}

test "a tab that missed another's save builds on it, and doesn't undo it" {
  tab = open_desk(busy_desk())
  tab.click("Time today: more")
  var other = busy_desk()
  other.put_first(1006)
  tab.store(:unsent, "desk", json.encode(other), is_heard: false)
  tab.click(each("Time today: less", "Undo the last change"))
  tab.reload()
  expect marked(tab) == ["Rugs"]
}

test "a change is refused while another tab is saving, but not for ever if that tab was killed" {
  tab = open_desk(busy_desk())
  tab.store(:local, "desk.saving", "{Clock.now().ms()}")
  tab.click("Time today: more")
  expect tab.texts(css("output")) == ["2 h"] and tab.is_disabled("Undo the last change")
  wait(1m)
  expect tab.has_text(css("body"), "Your last change here was refused")
  tab.click("Time today: more")
  tab.reload()
  expect tab.texts(css("output")) == ["2 h 30 min"]
}

test "two tabs that each put a case first end with the same one mark" {
  first = open_desk(busy_desk())
  second = open_tab("/")
  first.click("Rugs")
  second.click("Gym")
  for tab in [first, second] { tab.click("Put first") }
  expect marked(first) == ["Gym"] and marked(second) == ["Gym"]
  first.click("Put first")
  expect marked(first) == ["Rugs"] and marked(second) == ["Rugs"]
}

test "a case that's added after an Undo doesn't get the undone one's number" {
  tab = open_desk(busy_desk())
  expect add_dispute(tab, "Toys") == 1007
  tab.click("Undo the last change")
  tab.reload()
  expect add_dispute(tab, "Lamps") == 1008
}

// These are all the forms that edit something that's saved.
table Form | address: Str | buttons: List<Str>         | name_field: Str | number_field: Str {
  facts    | "/"          | ["Cafe", "Edit this case"] | "Merchant"      | "Amount disputed"
  reason   | "/rules"     | ["Edit Not received"]      | "Name"          | "Days to answer"
  kind     | "/rules"     | ["Edit Photo"]             | "Name"          | "Minutes to gather"
}

test "a form is refused just when another tab has changed what it edits" {
  set_time_limit(120s)
  (form, is_same_thing) = (each(Form.facts, :reason, :kind), each(true, false))
  tab = open_desk(busy_desk(), address: form.address)
  for button in form.buttons { tab.click(button) }
  tab.type(role(:field, form.name_field), "Renamed")

  other = open_tab(if is_same_thing { form.address } else { "/" })
  if is_same_thing {
    for button in form.buttons { other.click(button) }
    other.type(form.number_field, "77")
    other.click("Save")
  } else {
    other.click("Time today: more")
  }

  before = other.stored(:unsent, "desk")
  tab.click("Save")
  expect (other.stored(:unsent, "desk") == before) == is_same_thing
  expect tab.has_text(css("body"), "was changed in another tab") == is_same_thing
}
