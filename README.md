# Payment Dispute Desk

A page for a bank's analyst who answers card disputes for merchants. It tracks whose turn it is, what evidence is missing, and which cases deserve the day's hours. It has no server, and keeps its data in the browser. It's written in Stet, whose pages are experimental.

    stet run --watch    # Serves it at http://127.0.0.1:8080. Needs Node 22.15 or later.
    stet test           # Some tests need Chromium. With --scripts, they need Python 3 too.
    stet prove
    stet build && SITE=site/tmp/site slow/largest_desks.py    # Takes minutes, so the gate leaves it out.
    stet release        # Writes the site to site/dist. Have the host send index.html for any unknown path.

## Using it

A first visit has sample cases, which one click removes. A sample whose details you've changed, or that you've given a reference or a due date, is your own, and stays.

- **Today** proposes the day's work, with the sum behind each case, and says why any case is left out. Change the day's time, and the plan follows.
- **Open a case** to put it first, tick off its evidence, enter the minutes done on a piece or the response, set its odds, copy the checklist for its response, and record an answer, an escalation, a refund, a concession or the outcome.
- **Board** has a column for each stage. Drag a card to move it on.
- **Ledger** shows where every disputed cent is, and downloads as CSV.
- **Import** reads a CSV file of the day's notices, and shows what each row would do before you confirm it.
- **Rules** has the codes, deadlines, fees and acceptable evidence for each reason, your usual week, and backups. The figures that it starts with are examples, and no card network's own.

The last 100 changes can be undone until the page is reloaded or another tab saves, and a case's last step can be taken back at any time. Ctrl+K or ⌘K finds a case, and lists the other keys.

## The rules that it keeps

The proofs are in site/src/rules. They show that a result is right, and not that the browser has the memory or the time to reach it. What's "checked on reading" is checked whenever a saved desk or a backup is read, and one that fails is refused whole. A saved desk that's refused can still be downloaded, under Rules.

Several of the rules below share two gaps:
- What the screens show, which change each control asks for, saving and Undo are only tested, and in Chromium alone.
- The proofs about the plan take your free time as given. Working it out is only tested: looking up a day's hours, taking today's work off them, and adding up the days before a deadline.

**Refunded, conceded, won, lost and open amounts add up to the disputed amount.**
- Proved: this holds for every case and every total, and no part of a case is negative. Each part of a total is the sum of its cases'. A step moves just the amount that it names, and a decision loses the rest. A case is closed exactly when nothing is open.
- Checked on reading: that each case adds up.

**A case's stage and amounts are those that its history records.**
- Proved: every case stands just where its steps lead. What's refunded, conceded and won is the sum of those steps, and an open case's stage matches its answers and escalations.
- Proved: a change to a case does just what you asked, and leaves the other cases alone. It has three side effects: marking evidence starts a new case's gathering, a correction or a due date can make a sample real, and taking back a step forgets its notice.
- Proved: a change that the rules allow is never refused, and one that's refused changes nothing.
- Proved: only taking a step back alters what's been recorded, and it exactly undoes that step.
- Proved: a correction keeps the history, and what was refunded, conceded and won. Once a case is answered, its reason, its date and its answer's due date can't be corrected.
- Checked on reading: that each case stands where its history leads. A file whose history has been rewritten to match is accepted.

**A case can't be answered without one complete set of acceptable evidence.**
- Proved: an answer, or a reply to an escalation, is recorded only if every piece of one of the reason's sets is in hand. A set can't be empty.
- Proved: the date that you give it is no later than the deadline. That's the case's own due date if it has one, and is otherwise counted from the day that it came, or was escalated. A response that's in turn, in time and has its evidence is never refused.
- Proved: the history keeps the response with its answer. It begins with a complete set, and lists just the acceptable pieces that were in hand, with their names and references.
- Proved: the latest response's checklist counts just the refunds and concessions that were recorded before it, and has nothing won or lost. Its disputed amount follows a correction. No later step changes its amounts or its evidence, but a reply's checklist replaces the answer's.
- Proved: a due date is 0 to 999 days after the case came or was escalated, and can be set or cleared exactly until its response is recorded.
- Checked on reading: that each due date is in that range, and that each answer has a response. Its evidence and its deadline aren't judged again, since the rules may have changed.
- Only tested: the date by which the other side is expected.

**A form records only the step that it names.**
- Proved: sending an answer records a case's first response or nothing, and sending a reply its second or nothing. If the case awaits that response, it's refused only by the rules above.
- Only tested: that each form asks for its own step, and says why it's refused, whatever stage another tab has left its case at.

**A case awaiting the other side never takes up planned hours.**
- Proved: no day of the plan has time for a case that's with the shopper's bank, the card network or the merchant, or that's closed. No day is planned beyond its hours.
- Proved: the day to chase the merchant has to be after the day of asking, and no later than the case's last working day.
- Proved: a case stays with the merchant until the day to chase comes, a set is complete, or its last working day comes. Any step but a refund or a concession also ends or replaces the wait.
- Proved: a case that's been with the shopper's bank or the network since before today is charged none of today's time, even if it was entered today.
- Proved: ticking evidence while its case is with the merchant adds nothing to the time that's charged for any day, even if it completes a set. The piece stays the merchant's until it's unticked. Leaving a case with the merchant doesn't change whose the other pieces are.

**The plan is the best use of the time.**
- Proved: each case that's your turn is listed once, either as a task or as left out for a reason that's true of it. "There isn't time" means that a case wasn't in the best choice, or was put first and can't fit even alone.
- Proved: the tasks all fit before their deadlines. Unless the plan starts with a case that's put first, no other choice of cases that would fit gains more, in any order.
- Proved: the time that's left today is filled, unless the work runs out. A task that's due within the days shown gets just its minutes by its deadline, and none afterward.
- Proved: a case's likely recovery and its fee are as "Where the brief was silent" says, to the nearest cent. Gathering what a task lists would complete a set.
- Proved: a task's minutes are what's left of its pieces and its response, and no set that can still be completed is quicker.
- Only tested: which desks are too large to plan, and that the others are planned in the time that "Limits" gives.
- Only tested: that a case's gain is its likely recovery less its fee, and that the nearest deadline comes first. A plain model checks the plan's gain on generated desks.

**If the case that you put first is in the plan, nothing comes before it.**
- Proved: when it's your turn on that case, it's planned unless its deadline has passed, no set can be completed, or all your time by its deadline isn't enough. It's then left out for the first of those that fits. Once planned, it heads the plan and each day that it's in, and has every minute until it's done.
- Proved: no other choice of the other cases that would fit in the time that it leaves gains more, in any order.
- Proved: with no mark, or a marked case that isn't planned, the other cases get the usual plan, which is the best choice of all. The mark's cost is the usual plan's gain less that of the plan with the mark.
- Proved: a case can be put first exactly when it's open. That and clearing the mark change nothing else on the desk. Otherwise the mark changes only when its case is removed, or a desk is restored.
- Checked on reading: that the mark's case is there.
- Only tested: that the usual plan takes no notice of the mark, even in a tie, that the others keep their usual order, that the cost is never negative, and that an import leaves the mark alone. A plain model checks the plan and its cost on generated desks.

**If you do just what today's plan says and record it, the rest of that plan still fits tomorrow.**
- Proved: minutes done are accepted exactly when it's your turn, they're on the response or a missing piece, and they're from 0 to one less than the estimate. They never put a piece in hand, and a reply starts with none.
- Proved: a day is charged the minutes done that you added on it, and what was left of each piece that you ticked or response that you sent. "Counting time" has the exceptions. Finding the evidence that went out on an earlier day is only tested.
- Only tested: the rule as a whole, by following the plans of generated desks for eleven days, with each case's evidence before its response. Reading what's typed as a whole number is also only tested.

**No notice counts twice, and none is passed off as another.**
- Proved: the desk has each notice number at one case or step, for just as long as that remains. A row is already imported exactly when the case or step that has its number has its reference, type and amount too. Any other row whose number is in use is refused, and every row is shown under its own reference.
- Proved: a row whose number is free and whose cells can be read is taken exactly when it matches what you entered, or the desk's rules allow it. Its number then goes to a case or step that had none. A step that could be matched is never recorded a second time.
- Proved: importing the same rows again, straight away and on the same day, changes nothing. That includes the rows that were refused.
- Checked on reading: that each number's case and step are there.
- Only tested: reading the file and its cells, finding a row's reason, and the order of the rows. A plain model checks that order, and each row's result, on generated files and desks.

**A matched notice's earlier deadline is never hidden.**
- Proved: if a case is waiting for the answer or the reply that a matched row is about, its deadline becomes just what "Importing notices" says. No other match moves a deadline.
- Only tested: the due date that a closed case gets, and the old deadline and the row's own as the preview gives them. The plain model checks the first.

**No two cases share a reference.**
- Proved: this holds of every desk, and a reference that's free is never the reason for a refusal.
- Checked on reading: that none is shared.
- Only tested: that references which differ just in their capitals or outer spaces count as the same.

**An import does exactly what its preview showed.**
- Proved: confirming succeeds exactly when a new preview would be the same as the one that was shown, and otherwise changes nothing.
- Proved: row by row, a result that's refused or already imported changes nothing. Any other changes no case but the one with the row's reference, which gains just the details, the step or the due date that its result gives. Today's work on it may also be excused, as "Counting time" says.
- Proved: no case is charged more of today than before, and a new one is charged nothing.
- Only tested: the counts, and how each row's merchant and result are worded.

**A change that was shown as saved isn't lost without a warning.**
- Checked on every save: that no other tab has saved since the change was begun, or is saving now. Otherwise the change is refused, and its tab says so until you dismiss that. "Limits" has the moment that this leaves.
- Only tested: all of it, with two tabs that run at once in Chromium.

**A real case is never taken for a sample.**
- Proved: a sample stops being one exactly when its merchant, shopper, reason, amount or date received is changed, or it's given a reference or a due date. Removing the samples leaves every other case as it was.
- Only tested: finding those that were edited in an earlier version, which are kept too. A changed date shows only against the other samples' dates, so it's missed if no others are left, or if most were moved by the same number of days.

**An id is never used again.**
- Proved: a new case, reason or kind of evidence gets an id above all that the desk has given to its like. So it replaces nothing, a new kind has no ticks, and a new case isn't taken for a sample. Saving a reason or a kind that's been removed is refused.
- Checked on reading: that no id is above its counter. A rulebook that the page's first version saved has its counter raised instead, since that version could leave it too low.
- Proved: restoring a desk takes all that it holds, and lowers no counter. So what was removed comes back under its own id. A backup from another browser keeps its own numbers, which this one may have given to other cases.
- Only tested: that Undo and backups restore a desk in that way.

Reading a case replays its history through `Standing.after`. So a stricter rule there could make saved desks unreadable, and belongs in `Dispute.record`.

## Putting a case first

Any open case can be put first. One case at most has the mark, which shows on Today, on its board card and in the case.

- The plan starts with that case, which gets all the time that it still needs before any other gets any. It's planned even if it gains nothing or makes a loss, and a loss counts in the totals. The other cases are chosen and ordered as usual, in the time that's left.
- It's left out if its deadline has passed, no set can be completed, or all your time by its deadline isn't enough, and for the first of those that fits. It then keeps the mark, and the plan is as if no case had it.
- While it's with the merchant, the shopper's bank or the network, it keeps the mark but gets no time, like any case that awaits the other side. It's first again when it comes back, even for a reply.
- Today shows what the mark costs, unless that's nothing. That's the whole plan's expected gain without the mark, less that with it, over all days.
- The mark lasts until you clear it, put another case first, or delete the case. A closed case doesn't show it, but has it again if its last step is taken back.
- Setting, moving or clearing it is one step for Undo. That uses none of your day, adds nothing to a history, and doesn't make a sample real. It's saved and is in backups, and earlier desks open with no mark.

## References and due dates

- A case may have a network reference, which no other case has. It's on the case, its checklist, the ledger and the last column of its download, and every search finds it. In the download, one that a spreadsheet would round or change has a ' before it.
- References, notice numbers, reasons' names and codes, and a file's headings and types are compared without their outer spaces or capitals.
- A case may have a due date for its answer, and once it's escalated, one for its reply. Each replaces the reason's days, and is 0 to 999 days after the case came or was escalated. "Edit this case" changes or clears it until that response is recorded.
- A date received can't be corrected to one that its due date doesn't fit. Taking back an escalation drops its reply's due date.

## Importing notices

The file is CSV, in UTF-8. Its header names the columns in any order: notice, reference, type, date and amount, and where they're needed, merchant, shopper, reason and due. Other columns and blank rows are ignored. Dates are like 2027-03-01, and amounts like 1380 or 1380.50. A file is refused whole if it lacks one of the first five columns, names one of the nine twice, has a stray or unclosed quote, or has a row with more or fewer cells than its header.

| Type | What it does | It also needs |
|-|-|-|
| new | Adds a case at 50% odds, with any due date | An amount, a merchant, a shopper, and the name or a code of exactly one reason |
| refund | Records the amount, no earlier than the day that the case came, was answered, was escalated or was replied to | An amount |
| escalated | Records the escalation, with any due date for the reply | |
| decided | Closes the case | The amount won |

New rows go first, in the file's order. The others follow by date, and within a day it's refunds, escalations, decisions, and then the file's order. Those whose type or date can't be read go last. Each row gets the first result that fits:

1. **Already imported:** the desk has its notice number, and its reference, type and amount agree with the case or step that has it, as those now stand. An escalation's amount is ignored. A number is remembered for as long as its case and its step remain.
2. **Refused:** its number is in use, and the reason names the case that has it. Or a cell that it needs is blank or bad, as a reason that doesn't fit is, or its date is after today.
3. **Matched:** you entered its case or its step by hand, with the same amount, and no notice has matched that yet. The first that you entered takes the number. Its due date may change, as below, and nothing else on the case does.
4. **Refused:** a new row's reference is in use, another row's is unknown, or the desk's rules forbid the step or its due date.
5. **Added** or **Recorded**.

When a new or escalated row is matched, and that response isn't recorded yet, even on a case that's closed:
- The row's deadline is its due date. If neither it nor the case has one, it's the row's date plus the reason's days. A new row uses its own reason, and an escalation the case's.
- If that's earlier than the case's deadline, it becomes the case's due date. The preview gives the old deadline and the new one.
- If it's before the day that you entered for the case or its escalation, the due date is that day instead, and the preview also gives the row's deadline.
- A missing due date is filled in from the row's, even a later one, unless that's over 999 days after the day that you entered.

Confirming is one step for Undo, and uses none of your day. If any row's result has changed since the preview, nothing is imported, and you're shown the new results.

## Counting time

- What's left of a piece or a response is its estimate less the minutes done, and at least a minute. A tick or an answer charges that to its day.
- Today is also charged what the minutes done have risen by since it began. That's for each piece and response by itself, so lowering one below what it began with gives no time back.
- A tick is free if its case was with the merchant, if the piece went out on an earlier day, or while it's marked "Already had it". Any tick of today's but the merchant's can be marked, even after the answer. Unticking a piece forgets whose it was, and keeps its minutes done.
- Minutes that you entered today stay charged when the piece is marked, can't be had, or comes from the merchant. But a case that's been with the shopper's bank or the network since before today is charged nothing.
- If a notice escalates or closes such a case, what you'd entered on it today stays free: the minutes count as done before today, and the ticks are marked "Already had it". Recording that step by hand charges them.
- Entering minutes doesn't move a case along the board. Taking back an escalation drops the minutes on its reply.

## Where the brief was silent

- A case's expected gain is its open amount times its odds, less the fee to answer. After an escalation, the fee is the arbitration's, times the odds of losing. The odds are for the whole fight, and a later escalation's cost isn't counted in advance. Fees aren't in the ledger.
- The plan looks past today, so a small case that's due tonight goes before a large one that can wait. A case's work can be split between days.
- Deadlines are in calendar days, and the last day counts. An answer can be recorded late, if it was sent in time. Nothing closes by itself, so a missed deadline waits for you to record the outcome.
- A case that's left with the merchant comes back on the day to chase it, or when its evidence is complete. That day can't be after the last working day before it's due. If a change of deadline or hours brings that working day forward, the case comes back then.
- A change to the rules applies to open cases at once, but doesn't move a due date. A response keeps the evidence and the amounts that it was sent with. Its checklist still follows a correction of the case's details, or a new name for its reason.
- A form isn't saved if another tab has changed its case's details, its reason or its kind since it opened. An answer's or a reply's form records nothing, and says that the case has changed, if the case no longer awaits that response.

## Limits

- A refund that you entered by hand is matched by any notice of the same amount, so an equal but separate refund is matched too.
- If you correct a case's reference or amount, an old row for it may be refused, where it was already imported. Two notices that share their number, reference, type and amount are taken to be one.
- When a notice is matched, the earlier deadline wins, even if yours was right. "Edit this case" puts it back. A row with no due date never moves one that the case has, however early the row is dated.
- No time is held for a case that may come back. So one that's with the merchant can return with too little time to answer, and one that's put first can return and push others out.
- An answer may be dated before its ticks, so a missed deadline can be recorded as met.
- A backup's answers aren't judged again, so one that's been edited by hand can have an answer without a complete set.
- A browser has no lock on its storage, so if two tabs begin to save within about 10 ms of each other, one change can be lost without a warning. That was measured in Chromium on a desk of 6,001 cases: in 120 tries at a collision, the widest gap that lost a change was 6 ms. A slower or busier computer may leave more, and a board of 11,000 cards adds about 25 ms. A tab that's still running an earlier build takes no such care, so reload it.
- A change shows a moment before it's saved. Closing its tab in that moment still saves it, unless another tab has just saved, and there's then no tab to say so. If a tab is killed while it saves, changes are refused for the next 10 seconds.
- A desk that the first version saved from two tabs may not open, and earlier builds may not read what this one saves.
- The starting figures are examples, and amounts are in US dollars alone.
- The host has to send index.html for any unknown path.
- Case numbers can skip after Undo, or after a backup is restored.
- The page keeps a reference to each piece of evidence, and not the file. A browser's storage holds a few thousand cases, and every screen warns when it's full. Each change plans again, which takes seconds if thousands of cases are open, and up to half a minute if they're also due years ahead.
- A desk is too large to plan if the cases that are worth your time, times the working minutes that they could fill by their deadlines, come to over 1.5 billion. Any 1,041 cases are planned. If each takes 1 h 30 min and is due in 999 days, 8,741 are planned with the starting hours, and 4,370 with 8 hours on each weekday. Beyond that Today says so, and the other screens still work.

## Stet's parts

The page uses the starter's look, icons, data_table, sortable, undo, the uploads' file button, and the widgets dialog, toasts, tooltips, shortcuts and combobox (MultiSelect, for sets of evidence and for codes). These were left:

- **tabs**, since each screen has its own address, and so is a link.
- **menus**, since a case's few actions are better all in sight.
- **panes**, since a case opens in a drawer, which leaves the board its five columns.
- **data_table's grid**, since it can't edit a list, and a reason's sets of evidence are lists. A form edits the whole reason.
