#!/usr/bin/env python3
"""A change is saved even if every pause is long, as on a slow computer or a screen with thousands of cards."""
from support.chromium import open_browser
from support.desks import ONE_CASE, SAVED, open_desk

STAY_BUSY = """const { port1, port2 } = new MessageChannel();
  port1.onmessage = () => { for (const end = performance.now() + 30; performance.now() < end;); port2.postMessage(0) };
  port2.postMessage(0)"""

with open_browser() as browser:
    tab = open_desk(browser, ONE_CASE)
    tab.visit("/rules")
    tab.run(STAY_BUSY)
    tab.click("Friday: more")
    tab.wait_for(f"{SAVED}.includes('270,0,0]')")
