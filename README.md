# Payment Dispute Desk

A page for a bank's analyst who answers card disputes for merchants. It tracks whose turn it is, what evidence is missing, and which cases deserve the day's hours. It has no server, and keeps its data in the browser. It's written in Stet, whose pages are experimental.

    stet run --watch    # Serves it at http://127.0.0.1:8080. Needs Node 22.15 or later.
    stet test           # Some tests need Chromium.
    stet prove
    stet release        # Writes the site to site/dist. Have the host send index.html for any unknown path.

## Using it

A first visit has sample cases, which one click removes.

- **Today** proposes the day's work, with the sum behind each case, and says why any case is left out. Change the day's time, and the plan follows.
- **Open a case** to tick off its evidence, set its odds, copy the checklist for its response, and record an answer, an escalation, a refund, a concession or the outcome.
- **Board** has a column for each stage. Drag a card to move it on.
- **Ledger** shows where every disputed cent is, and downloads as CSV.
- **Rules** has the deadlines, fees and acceptable evidence for each reason, your usual week, and backups. The figures that it starts with are examples, and no card network's own.

Any change can be undone until the page is reloaded or another tab saves, and a case's last step can be taken back at any time. Ctrl+K or ⌘K finds a case, and lists the other keys.

## The rules that it keeps

The claims are in site/src/rules, and cover calls that return.

**Refunded, conceded, won, lost and open amounts add up to the disputed amount.**
- Proved: this holds for every case and every total, and no part of a case is negative. A step moves just the amount that it names, and a decision loses the rest. A case is closed exactly when nothing is open.
- Only tested: that taking a step back leaves the case as it was, and that a saved desk or a backup that doesn't add up is refused.

**A case can't be answered without one complete set of acceptable evidence.**
- Proved: recording an answer, or a reply to an escalation, succeeds only if every piece of one of the reason's sets is in hand, and its date is no later than the deadline. One that's in turn, in time and has its evidence is never refused. An assembled response begins with a complete set, and lists nothing that isn't in hand. A set can't be empty.
- Only tested: working out the deadline. A restored backup's past answers aren't judged again, since the rules may have changed.

**A case awaiting the other side never takes up planned hours.**
- Proved: no day of the plan has time for a case that's with the shopper's bank, the card network or the merchant, or that's closed. No day is planned beyond its hours.
- Only tested: looking up a day's hours, and when a case counts as being with the merchant, except that it's proved to be back on its last day.

**The plan is the best use of the time.**
- Proved: given each case's minutes, its gain and the time before its deadline, the chosen cases all finish in time, and no other choice that's worked in the same order gains more.
- Only tested: working out those three figures, that the order of the deadlines is the best order, and that each case's time is laid out before its deadline.

Everything that the screens show is only tested, and so are saving and Undo. It has been tried in Chromium alone.

## Where the brief was silent

- A case's expected gain is its open amount times its odds, less the fee to answer. After an escalation, the fee is the arbitration's, times the odds of losing. The odds are for the whole fight, and a later escalation's cost isn't counted in advance. Fees aren't in the ledger.
- The plan looks past today, so a small case that's due tonight goes before a large one that can wait. A case's work can be split between days. No time is held for cases that may come back.
- Evidence that's ticked today, and responses that are sent today, use up today's time at their estimates.
- Deadlines are in calendar days, and the last day counts. An answer can be recorded late, if it was sent in time. Nothing closes by itself, so a missed deadline waits for you to record the outcome.
- A case that's left with the merchant comes back on the day to chase it, or when its evidence is complete. That day can't be after the last working day before it's due.
- A change to the rules applies to open cases at once. A response keeps the list of evidence that it was sent with, but a copied checklist has the amounts as they are now.
- Amounts are in US dollars. The page keeps a reference to each piece of evidence, and not the file. A browser's storage holds a few thousand cases.

## Stet's parts

The page uses the starter's look, icons, data_table, sortable, undo, the uploads' file button, and the widgets dialog, toasts, tooltips, shortcuts and combobox (MultiSelect). These were left:

- **tabs**, since each screen has its own address, and so is a link.
- **menus**, since a case's few actions are better all in sight.
- **panes**, since a case opens in a drawer, which leaves the board its five columns.
- **data_table's grid**, since it can't edit a list, and a reason's sets of evidence are lists. A form edits the whole reason.
