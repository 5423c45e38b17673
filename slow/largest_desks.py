#!/usr/bin/env python3
"""At each corner of what storage holds, Today has the plan within half a minute, or says that there's none.

Run `stet build`, and then this from the project's top, with SITE=site/tmp/site.
"""
import sys
import time

sys.path.insert(0, "test")
from support.chromium import open_browser
from support.desks import IN_999_DAYS, SAVED, open_cases, open_desk, plan_sizes, shows

TOO_LARGE = "too large to plan"


def open_today(tab):
    start = time.monotonic()
    tab.visit("/")
    print(f"{time.monotonic() - start:.1f} s")
    assert time.monotonic() - start < 30


# The starting hours have time for 2 cases by tonight, 61 by March 31, and 1,906 in 999 days.
for count, due, planned in [(11_000, "2027-03-01", 2), (11_000, "", 61), (8_741, IN_999_DAYS, 1_906),
                            (8_742, IN_999_DAYS, None), (11_000, IN_999_DAYS, None)]:
    with open_browser() as browser:
        tab = open_desk(browser, open_cases(count, due))
        open_today(tab)
        assert tab.run(shows(TOO_LARGE)) == (planned is None), (count, due)
        today, later, left_out = plan_sizes(tab)
        assert (today + later, left_out) == ((planned, count - planned) if planned else (0, 0)), (count, due)

        # The other screens work, and a mark, which plans twice, doesn't take too long.
        tab.visit("/ledger")
        assert tab.run(shows(f"${count * 500:,}.00"))
        tab.visit("/board")
        assert tab.count(".case-card") == count
        tab.click("Shop 7")
        tab.click("Put first")
        tab.wait_for(f"{SAVED}.includes('\"first\":1')")
        open_today(tab)
        assert tab.texts("#tasks .case-link")[:1] == (["Shop 7"] if planned else [])
