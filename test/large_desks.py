#!/usr/bin/env python3
"""Large desks are planned by the built site, within a browser's memory and README.md's time."""
import time

from support.chromium import open_browser

HEADER = "notice,reference,type,date,amount,merchant,shopper,reason,due\n"
IN_999_DAYS = "2029-11-24"


def open_desk(browser, count, due):
    """Each case is for $500, and takes 1 h 30 min."""
    tab = browser.open_tab("/import")
    tab.click("Remove the samples")
    tab.choose_file("cases.csv", HEADER + "".join(
        f"N{i},R{i},new,2027-03-01,500,Shop {i},Ann,Not as described,{due}\n" for i in range(count)))
    tab.click("Confirm the import")
    tab.wait_for("document.body.innerText.includes('Imported cases.csv')")
    return tab


def count(tab, selector):
    return tab.run(f"document.querySelectorAll({selector!r}).length")


def work_eight_hours(tab):
    tab.visit("/rules")
    for day in ["Monday", "Tuesday", "Wednesday", "Thursday", "Friday"]:
        for _ in range(8):
            tab.click(f"{day}: more")
    time.sleep(1)


def cases_due_in_999_days(browser):
    tab = open_desk(browser, 3000, IN_999_DAYS)
    for open_today in (lambda: tab.click("Today"), lambda: tab.visit("/")):
        open_today()
        tab.wait_for("document.querySelector('#tasks')")
        assert tab.texts("#tasks .time") == ["1 h 30 min", "1 h 30 min", "1 h of 1 h 30 min"]
        assert sum("There isn't time" in row for row in tab.texts("#left-out li")) == 1094
    tab.visit("/board")
    assert count(tab, ".case-card") == 3000 and count(tab, ".planned") == 3

    work_eight_hours(tab)
    tab.visit("/")
    tab.click("Shop 2999")
    tab.click("Put first")
    tab.wait_for("texts('#tasks .case-link')[0] == 'Shop 2999'")
    tab.visit("/")
    assert tab.texts("#tasks .case-link")[0] == "Shop 2999"
    assert (count(tab, "#tasks .task"), count(tab, "#later li"), count(tab, "#left-out li")) == (6, 2994, 0)


with open_browser() as browser:
    cases_due_in_999_days(browser)
