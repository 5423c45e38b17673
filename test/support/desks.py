"""Desks for the scripts, which are made by importing a file."""

HEADER = "notice,reference,type,date,amount,merchant,shopper,reason,due\n"
IN_999_DAYS = "2029-11-24"
ONE_CASE = "B,B,new,2027-03-01,900,Bikes,Ann,Duplicate charge,"

# A script whose value is the saved desk's text.
SAVED = "Object.entries(localStorage).find(([key]) => key.endsWith('/desk'))[1]"


def shows(text):
    return f"document.body.innerText.includes({text!r})"


def open_desk(browser, rows):
    """Returns a tab on the Import screen, with the starting rules and hours, and just these rows' cases."""
    tab = browser.open_tab("/import")
    tab.click("Remove the samples")
    tab.choose_file("cases.csv", HEADER + rows)
    tab.click("Confirm the import")
    tab.wait_for(shows("Imported cases.csv"))
    return tab


def open_cases(count, due):
    """Each case is for $500, and takes 1 h 30 min."""
    return "".join(f"N{i},R{i},new,2027-03-01,500,Shop {i},Ann,Not as described,{due}\n" for i in range(count))


def plan_sizes(tab):
    """Returns how many cases Today has for today, for later, and left out."""
    return tab.count("#tasks .task"), tab.count("#later li"), tab.count("#left-out li")
