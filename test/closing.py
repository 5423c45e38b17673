#!/usr/bin/env python3
"""A change is saved even if its tab is closed straight away, on a desk that takes a while to draw."""
from support.chromium import open_browser
from support.desks import open_cases, open_desk

with open_browser() as browser:
    other = open_desk(browser, open_cases(3000, ""))
    other.visit("/")
    tab = browser.open_tab("/")
    tab.click("Time today: more")
    tab.close()
    other.wait_for("texts('output')[0] == '4 h 30 min'")
