#!/usr/bin/env python3
"""A change that one tab saves while another is busy is kept, or its tab says that it's refused."""
import json
import time

from support.chromium import open_browser
from support.desks import ONE_CASE, SAVED, open_desk, shows

# Each change has its screen, what's clicked to get ready, its script, and what it leaves in storage.
CHANGES = {
    "hours": ("/rules", [], "control('Monday: more').click()", '"usual":[270'),
    "a tick": ("/", ["Bikes"], "control('Receipt').click()", "in_hand"),
    "typing": ("/", ["Bikes"], "enter('Notes', 'Phoned')", "Phoned"),
    "a form": ("/", ["Bikes", "Concede", "All $900.00"], "control('Concede this amount').click()", '"concede"'),
    "Undo": ("/", ["Bikes", "Put first", "Stop putting first"], "control('Undo the last change').click()", '"first":1017'),
    "Redo": ("/", ["Bikes", "Put first", "Undo the last change"], "control('Redo').click()", '"first":1017'),
}


def a_change_in_a_busy_tab(browser, name, is_busy_first):
    """The tab is busy just before the change, as when a click waits its turn, or just after it."""
    path, clicks, script, trace = CHANGES[name]
    first = open_desk(browser, ONE_CASE)
    first.visit(path)
    for click in clicks:
        first.click(click)
    time.sleep(0.5)
    second = browser.open_tab("/rules")
    with first.busy(**{"after" if is_busy_first else "before": script}):
        second.click("Friday: more")
        second.wait_for(f"{SAVED}.includes('270,0,0]')")
        time.sleep(0.5)

    first.wait_for(f"{SAVED}.includes({json.dumps(trace)}) || {shows('was refused')}")
    time.sleep(0.5)
    saved = browser.open_tab("/rules").run(SAVED)
    assert "270,0,0]" in saved, f"{name} erased the other tab's change"
    assert (trace in saved) != first.run(shows("was refused")), f"{name} was lost without a warning"


for name in CHANGES:
    for is_busy_first in (True, False):
        with open_browser() as browser:
            a_change_in_a_busy_tab(browser, name, is_busy_first)
