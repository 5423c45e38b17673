#!/usr/bin/env python3
"""The built site plans 3,000 cases that are due in 999 days."""
import time

from support.chromium import open_browser
from support.desks import IN_999_DAYS, open_cases, open_desk, plan_sizes


def work_eight_hours(tab):
    tab.visit("/rules")
    for day in ["Monday", "Tuesday", "Wednesday", "Thursday", "Friday"]:
        for _ in range(8):
            tab.click(f"{day}: more")
    time.sleep(1)


def cases_due_in_999_days(browser):
    tab = open_desk(browser, open_cases(3000, IN_999_DAYS))
    for open_today in (lambda: tab.click("Today"), lambda: tab.visit("/")):
        open_today()
        tab.wait_for("document.querySelector('#tasks')")
        assert tab.texts("#tasks .time") == ["1 h 30 min", "1 h 30 min", "1 h of 1 h 30 min"]
        assert sum("There isn't time" in row for row in tab.texts("#left-out li")) == 1094
    tab.visit("/board")
    assert tab.count(".case-card") == 3000 and tab.count(".planned") == 3

    work_eight_hours(tab)
    tab.visit("/")
    tab.click("Shop 2999")
    tab.click("Put first")
    tab.wait_for("texts('#tasks .case-link')[0] == 'Shop 2999'")
    tab.visit("/")
    assert tab.texts("#tasks .case-link")[0] == "Shop 2999"
    assert plan_sizes(tab) == (6, 2994, 0)


with open_browser() as browser:
    cases_due_in_999_days(browser)
