#!/usr/bin/env python3
"""A change that one tab saves while another is busy is kept, or its tab says that it's refused."""
import json
import time

from support.chromium import open_browser

HEADER = "notice,reference,type,date,amount,merchant,shopper,reason,due\n"
SAVED = "Object.entries(localStorage).find(([key]) => key.endsWith('/desk'))[1]"
REFUNDED = ["$300.00", "$0.00", "$0.00", "$0.00", "$600.00", "$900.00"]


def open_desk(browser):
    """Returns a tab on the Import screen of a desk with one $900 case."""
    tab = browser.open_tab("/import")
    tab.click("Remove the samples")
    tab.choose_file("one.csv", HEADER + "B,B,new,2027-03-01,900,Bikes,Ann,Duplicate charge,")
    tab.click("Confirm the import")
    tab.wait_for("document.body.innerText.includes('Imported one.csv')")
    return tab


def open_refund_form(browser):
    tab = browser.open_tab("/")
    tab.click("Bikes")
    tab.click("Refund")
    tab.type("Amount refunded", "300")
    return tab


def shows(text):
    return f"document.body.innerText.includes({text!r})"


def a_large_import_and_a_refund(browser):
    first, second = open_desk(browser), open_refund_form(browser)
    first.choose_file("large.csv", HEADER + "".join(
        f"N{i},R{i},new,2026-12-31,500,Shop {i},Ann,Not as described,\nD{i},R{i},decided,2027-02-24,200,,,,\n"
        for i in range(6000)))
    first.wait_for("control('Confirm the import')")
    confirmed = first.start("control('Confirm the import').click()")
    time.sleep(1)
    second.click("Record the refund")
    second.wait_for(f"{shows('$300.00 refunded')} || {shows('was refused')}")
    confirmed()
    first.wait_for(f"{shows('Imported large.csv')} || {shows('was refused')}")
    is_import_refused, is_refund_refused = (tab.run(shows("was refused")) for tab in (first, second))
    assert not (is_import_refused and is_refund_refused)

    second.visit("/board")
    assert second.texts(".count") == ["1", "0", "0", "0", "0" if is_import_refused else "6000"]
    second.click("Bikes")
    assert (second.texts("#money dd") == REFUNDED) != is_refund_refused, "the refund was erased"


# Each change has its screen, what's clicked to get ready, its script, and what it leaves in storage.
CHANGES = {
    "hours": ("/rules", [], "control('Monday: more').click()", '"usual":[270'),
    "a tick": ("/", ["Bikes"], "control('Receipt').click()", "in_hand"),
    "typing": ("/", ["Bikes"], "enter('Notes', 'Phoned')", "Phoned"),
    "a form": ("/", ["Bikes", "Concede", "All $900.00"], "control('Concede this amount').click()", '"concede"'),
    "Undo": ("/", ["Bikes", "Put first", "Stop putting first"], "control('Undo the last change').click()", '"first":1017'),
    "Redo": ("/", ["Bikes", "Put first", "Undo the last change"], "control('Redo').click()", '"first":1017'),
}


def a_change_in_a_busy_tab(browser, name, is_busy_first):
    """The tab is busy just before the change, as when a click waits its turn, or just after it."""
    path, clicks, script, trace = CHANGES[name]
    first = open_desk(browser)
    first.visit(path)
    for click in clicks:
        first.click(click)
    time.sleep(0.5)
    second = browser.open_tab("/rules")
    with first.busy(**{"after" if is_busy_first else "before": script}):
        second.click("Friday: more")
        second.wait_for(f"{SAVED}.includes('270,0,0]')")
        time.sleep(0.5)

    first.wait_for(f"{SAVED}.includes({json.dumps(trace)}) || {shows('was refused')}")
    time.sleep(0.5)
    saved = browser.open_tab("/rules").run(SAVED)
    assert "270,0,0]" in saved, f"{name} erased the other tab's change"
    assert (trace in saved) != first.run(shows("was refused")), f"{name} was lost without a warning"


for name in CHANGES:
    for is_busy_first in (True, False):
        with open_browser() as browser:
            a_change_in_a_busy_tab(browser, name, is_busy_first)

with open_browser() as browser:
    a_large_import_and_a_refund(browser)
