#!/usr/bin/env python3
"""Confirming 6,000 cases doesn't erase a refund that another tab records a second later."""
import time

from support.chromium import open_browser
from support.desks import HEADER, ONE_CASE, open_desk, shows

REFUNDED = ["$300.00", "$0.00", "$0.00", "$0.00", "$600.00", "$900.00"]


def a_large_import_and_a_refund(browser):
    first = open_desk(browser, ONE_CASE)
    second = browser.open_tab("/")
    second.click("Bikes")
    second.click("Refund")
    second.type("Amount refunded", "300")
    first.choose_file("large.csv", HEADER + "".join(
        f"N{i},R{i},new,2026-12-31,500,Shop {i},Ann,Not as described,\nD{i},R{i},decided,2027-02-24,200,,,,\n"
        for i in range(6000)))
    first.wait_for("control('Confirm the import')")
    confirmed = first.start("control('Confirm the import').click()")
    time.sleep(1)
    second.click("Record the refund")
    second.wait_for(f"{shows('$300.00 refunded')} || {shows('was refused')}")
    confirmed()
    first.wait_for(f"{shows('Imported large.csv')} || {shows('was refused')}")
    is_import_refused, is_refund_refused = (tab.run(shows("was refused")) for tab in (first, second))
    assert not (is_import_refused and is_refund_refused)

    second.visit("/board")
    assert second.texts(".count") == ["1", "0", "0", "0", "0" if is_import_refused else "6000"]
    second.click("Bikes")
    assert (second.texts("#money dd") == REFUNDED) != is_refund_refused, "the refund was erased"


with open_browser() as browser:
    a_large_import_and_a_refund(browser)
