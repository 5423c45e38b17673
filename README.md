# Payment Dispute Desk

When a shopper challenges a card payment, a bank's analyst has limited time to answer for the merchant. This page is that analyst's desk. It tracks whose turn it is, what evidence is missing, and which cases deserve the day's hours. It has no server, and keeps its data in the browser.

A case is received, has its evidence gathered, and is answered. The shopper's bank may then escalate it, and the analyst replies before the card network decides. Here a *response* is either the answer or the reply, and a *notice* is a row of a file that reports a new case, a refund, an escalation or a decision.

## Try it

The page is written in Stet, whose pages are experimental, and needs Node 22.15 or later. Run this, and open http://127.0.0.1:8080.

    stet run --watch

These steps give the same figures on any day, in a browser that hasn't opened the page before.

1. Press **Remove the samples**.
2. Go to **Import**, and press **Download an example**. Its four notices are dated today. They bring a $1,380.50 case for Bikes, Inc. with a $200 refund, and a $300 case for Rug House that has been won.
3. Press **Choose a file**, and choose that download. The preview says "2 added" and "2 recorded". Press **Confirm the import**.
4. Go to **Today**. The plan has one task, "Bikes, Inc.", which is due in 14 days and takes 45 min. It gains $565.25, as $1,180.50 × 50% − $25.00, and lists the evidence to gather.
5. Go to **Ledger**. It has $200.00 refunded, $300.00 won and $1,180.50 open, of $1,680.50 disputed.
6. Back on **Today**, open Bikes, Inc., and tick "3-D Secure record" and "Receipt". Press **Answer**, and then **Mark as answered**. The case moves to "With others", and 3 h 15 min of the day is left.

Today also says why any case is left out, and its plan follows when you change the day's time. Open a case to put it first, set its odds, copy its checklist, or record a step such as a refund or the outcome. **Board** has a column for each stage, and you drag a card to move it on. **Ledger** downloads as CSV. **Rules** has your usual week, backups, and each reason's codes, deadlines, fees and acceptable evidence. Its starting figures are examples, and no card network's own. Ctrl+K or ⌘K finds a case, and lists the other keys.

## The rules

### Money and history

- A case's refunded, conceded, won, lost and open amounts add up to its disputed amount, and none is negative. Each part of a total is the sum of its cases' parts. Fees aren't in the ledger.
- A step moves just the amount that it names, and a decision loses the rest. A case is closed exactly when nothing is open.
- A case's stage and amounts are those that its history records. Only taking back the last step alters what's been recorded. You can do that at any time, and it exactly undoes the step.
- A change that the rules allow is never refused, and one that's refused changes nothing. A change does just what you asked, and leaves other cases alone. Its only side effects are that working on evidence starts a new case's gathering, that a sample may become real, and that a step's notice goes with the step.
- A correction keeps the history, and what was refunded, conceded and won. Once a case is answered, its reason and its date can't be corrected.

### Evidence and responses

- A response is recorded only if every piece of one of the reason's sets is in hand, and a set can't be empty. Its date can't be after the deadline, but it can be recorded late if it was sent in time.
- The history keeps the response. That begins with a complete set, and lists just the acceptable pieces that were in hand, with their names and references.
- A response's checklist counts just the refunds and concessions that were recorded before it, and has nothing won or lost. No later step changes it, but a reply's checklist replaces the answer's. It does follow a correction of the case's details, or a new name for its reason.
- An answer's form records only a case's first response, and a reply's only its second. If the case no longer awaits that one, the form records nothing, and says that the case has changed.

### Deadlines

- A response's deadline is its due date, if it has one. Otherwise it's the reason's days, counted from the day that the case came or was escalated. These are calendar days, and the last one counts.
- A due date is 0 to 999 days after the day that the case came or was escalated, so a date received can't be corrected to one that it doesn't fit. "Edit this case" sets or clears it until its response is recorded. Taking back an escalation drops its reply's due date.
- A change to the rules applies to open cases at once, but doesn't move a due date or alter a response that was sent.
- Nothing closes by itself, so a missed deadline waits for you to record the outcome.
- You can leave a case with the merchant until a day to chase it. That has to be after the day of asking, and no later than the last working day before the case is due.
- The case comes back when the day to chase comes, a set is complete, or its last working day comes, even if new rules or hours have brought that forward. Any step but a refund or a concession also ends or replaces the wait.

### References and ids

- A case may have a network reference, which no other case has. It's on the case, its checklist, the ledger and the last column of the ledger's download, and every search finds it. In the download, one that a spreadsheet would round or change has a ' before it.
- References, notice numbers, reasons' names and codes, and a file's headings and types are compared without their outer spaces or capitals.
- A new case, reason or kind of evidence gets an id above all that the desk has given to its like. So it replaces nothing, a new kind has no ticks, and a new case isn't taken for a sample. Saving a reason or a kind that's been removed is refused.

### Importing notices

The file is CSV, in UTF-8. Its header names the columns in any order: notice, reference, type, date and amount, and where they're needed, merchant, shopper, reason and due. Other columns and blank rows are ignored. Dates are like 2027-03-01, and amounts like 1380 or 1380.50. A file is refused whole if it lacks one of the first five columns, names one of the nine twice, has a stray or unclosed quote, or has a row with more or fewer cells than its header.

| Type | What it does | What else it needs |
|-|-|-|
| new | It adds a case at 50% odds, with any due date. | It needs an amount, a merchant, a shopper, and the name or a code of exactly one reason. |
| refund | It records the amount, no earlier than the day that the case came, was answered, was escalated or was replied to. | It needs an amount. |
| escalated | It records the escalation, with any due date for the reply. | |
| decided | It closes the case. | It needs the amount won. |

New rows go first, in the file's order. The others follow by date, and within a day it's refunds, escalations, decisions, and then the file's order. Those whose type or date can't be read go last. Each row is shown under its own reference, and gets the first result that fits:

1. It's **already imported** if the desk has its notice number, and its reference, type and amount agree with the case or step that has it, as those now stand. An escalation's amount is ignored.
2. It's **refused** if its number is in use, and the reason names the case that has it. It's also refused if its date is after today, or a cell that it needs is blank or bad, as a reason that doesn't fit is.
3. It's **matched** if you entered its case or its step by hand, with the same amount, and no notice has matched that yet. The first that you entered takes the number.
4. It's **refused** if a new row's reference is in use, another row's is unknown, or the desk's rules forbid the step or its due date.
5. Otherwise it's **added** or **recorded**.

A row that's refused or already imported changes nothing, and any other changes only the case with its reference. The desk keeps each number at one case or step, for just as long as that remains, so no notice counts twice. Importing the same rows again, straight away and on the same day, changes nothing, even if some were refused.

A match changes nothing on its case but a due date. It does that only for a new or escalated row whose response isn't recorded yet, even on a case that's closed:

- The row's deadline is its due date. If neither it nor the case has one, it's the row's date plus the reason's days. A new row uses its own reason, and an escalation the case's.
- If that's earlier than the case's deadline, it becomes the case's due date. The preview gives the old deadline and the new one.
- If it's before the day that you entered for the case or its escalation, the due date is that day instead, and the preview also gives the row's deadline.
- A missing due date is filled in from the row's, even a later one, unless that's over 999 days after the day that you entered.

Confirming does exactly what the preview showed, as one step for Undo. If any row's result has changed since then, nothing is imported, and you're shown the new results.

### The plan

- Each case that's your turn is listed once, either as a task or as left out for a reason that's true of it. "There isn't time" means that it wasn't in the best choice, or was put first and can't fit even alone.
- A case that's closed, or with the shopper's bank, the card network or the merchant, gets no time on any day. No day is planned beyond its hours.
- A case's expected gain is its open amount times its odds, less the fee to answer. After an escalation, the fee is the arbitration's, times the odds of losing. Each product is rounded to the nearest cent. The odds are for the whole fight, and a later escalation's cost isn't counted in advance.
- A task lists what's missing from the quickest set that can still be completed. Its time is what's left of those pieces and of its response.
- The tasks all fit before their deadlines, and no other choice of cases that would fit gains more, in any order. The nearest deadline comes first, so a small case that's due tonight goes before a large one that can wait.
- The time that's left today is filled, unless the work runs out. A task can be split between days. It gets just its minutes by its deadline, and none afterward.
- If you do just what today's plan says and record it, the rest of that plan still fits tomorrow.

### Putting a case first

Any open case can be put first. One case at most has this *mark*, which shows on Today, on its board card and in the case.

- That case heads the plan and each day that it's in, and has every minute until it's done. It's planned even if it gains nothing or makes a loss, and a loss counts in the totals. The other cases are chosen and ordered as usual, in the time that's left.
- It's left out if its deadline has passed, no set can be completed, or all your time by its deadline isn't enough, and for the first of those that fits. It then keeps the mark, and the plan is as if no case had it.
- It also keeps the mark while it's with others, and is first again when it comes back, even for a reply.
- Today shows what the mark costs, unless that's nothing. That's the whole plan's expected gain without the mark, less that with it, over all days.
- The mark lasts until you clear it, put another case first, delete the case or restore a desk. A closed case doesn't show it, but has it again if its last step is taken back.
- Setting, moving or clearing it is one step for Undo, and changes nothing else on the desk. It's saved and is in backups, and earlier desks open with no mark.

### Counting time

- While it's your turn, you can enter the minutes done on the response or on a missing piece, from 0 to one less than the estimate. They never put a piece in hand or move a case along the board. A reply starts with none, and taking back its escalation drops them.
- What's left of a piece or a response is its estimate less the minutes done, and at least a minute. Ticking the piece or sending the response charges that to its day.
- Today is also charged what the minutes done have risen by since it began. That's for each piece and response by itself, so lowering one below what it began with gives no time back.
- A tick is free if the piece went out on an earlier day, or while you say that you "Already had it". You can say that of any tick of today's but the merchant's, even after the answer.
- A piece that's ticked while its case is with the merchant is the merchant's, and is free even if it completes a set. Leaving a case with the merchant doesn't change whose the other pieces are. Unticking a piece forgets whose it was, and keeps its minutes done.
- Minutes that you entered today stay charged, even if you already had the piece, can't get it, or get it from the merchant.
- A case that's been with the shopper's bank or the network since before today is charged nothing, even if it was entered today.
- An import uses none of your day. So if a notice escalates or closes such a case, what you'd entered on it today stays free: the minutes count as done before today, and the ticks as already had. Recording that step by hand charges them.

### Saving, Undo and samples

- The last 100 changes can be undone, until the page is reloaded or another tab saves.
- No change that was shown as saved is lost without a warning, apart from the moments that "Limits" gives. A change is refused if another tab has saved since it was begun, or is saving now, and its tab says so until you dismiss that. A form isn't saved if another tab has changed its case's details, its reason or its kind since it opened.
- Undo and backups restore all that a desk holds, and lower no counter of ids. So what was removed comes back under its own id, and case numbers can skip. A backup from another browser keeps its own numbers, which this one may have given to other cases.
- A saved desk or a backup that fails a check on reading is refused whole. You can still download such a saved desk, under Rules.
- A first visit has sample cases. A sample becomes your own case exactly when you change its merchant, shopper, reason, amount or date received, or give it a reference or a due date. Removing the samples leaves every other case as it was.

## What's proved, and what's only tested

A proof covers every input. It shows that a result is right, and not that the browser has the memory or the time to reach it. The proofs are about the code in site/src/rules. What the screens show, which change each control asks for, saving and Undo are only tested, and in Chromium alone.

- **Money and history** are proved.
- **Evidence and responses** are proved, and so is that a response that's in turn, in time and has its evidence is never refused. That each form asks for its own step, and says why it's refused, is only tested.
- **Deadlines** and waiting for the merchant are proved. The date by which the other side is expected is only tested.
- **References and ids** are proved to be unique, and a free reference is proved never to be the reason for a refusal. That capitals and outer spaces don't count is only tested.
- **Importing** is proved to give each row its result, to do just what the preview showed, to count no notice twice, to change nothing when it's repeated, and to heed a matched deadline on a case that awaits that response. Reading the file and its cells, finding a row's reason, the order of the rows, the due date that a closed case gets, and the preview's counts, words and dates are only tested. A plain model checks the order, the results and the due dates on generated files.
- **The plan** is proved to list each case once, to be the best choice that's in time, and to give no time to a case that's with others. So are each task's recovery, fee, evidence and minutes, and how the tasks fill the days that are shown. These proofs take your free time as given: looking up a day's hours, taking today's work off them, and adding up the days are only tested. So are that a gain is the recovery less the fee, that the nearest deadline comes first, and which desks are too large. A plain model checks the gain on generated desks, and a test follows their plans for eleven days, with each case's evidence before its response, to see that the rest still fits.
- **Putting a case first** is proved, with its cost. It's only tested that the usual plan takes no notice of the mark even in a tie, that the others keep their order, that the cost is never negative, and that an import leaves the mark alone. The plain model checks this plan and its cost too.
- **Counting time** is proved, and so is that an import charges no case more than before. Finding the evidence that went out on an earlier day, and reading what's typed as a whole number, are only tested.
- **Restoring a desk and the rule about samples** are proved. That Undo and backups restore in that way is only tested. So is finding the samples that an earlier version let you edit, which are kept too.
- **Other tabs** are checked for on every save. That check is only tested, with two tabs that run at once.

Whenever a saved desk or a backup is read, it's checked that each case adds up and stands where its history leads, that each answer has its response, and that each due date is in range. It's also checked that no reference is shared, that the mark and each notice number have their case or step, and that no id is above its counter. A rulebook that the page's first version saved has its counter raised instead, since that version could leave it too low.

## Limits

- A refund that you entered by hand is matched by any notice of the same amount, so an equal but separate refund is matched too.
- A refund that was entered as one sum counts again when its parts are imported.
- A file that's cut short in its last cell is taken.
- If you correct a case's reference or amount, an old row for it may be refused, where it was already imported. Two notices that share their number, reference, type and amount are taken to be one.
- A matched notice's earlier deadline wins even if yours was right, but "Edit this case" puts yours back. A row with no due date never moves one that the case has, however early the row is dated.
- No time is held for a case that may come back. So one that's with the merchant can return with too little time to answer, and one that's put first can return and push others out.
- An answer may be dated before its ticks, so a missed deadline can be recorded as met.
- After the clock jumps, the page keeps the old day for up to a minute.
- A saved answer's evidence and deadline aren't judged again, since the rules may have changed. So a backup that's been edited by hand can have an answer without a complete set, or a history that's been rewritten to match.
- A damaged desk of 6,000 cases can't be replaced by a backup.
- A browser has no lock on its storage, so if two tabs begin to save within about 10 ms of each other, one change can be lost without a warning. That was measured in Chromium on a desk of 6,001 cases: in 120 tries at a collision, the widest gap that lost a change was 6 ms. A slower or busier computer may leave more, and a board of 11,000 cards adds about 25 ms. A tab that's still running an earlier build takes no such care, so reload it.
- A change shows a moment before it's saved. Closing its tab in that moment still saves it, unless another tab has just saved, and there's then no tab to say so. If a tab is killed while it saves, changes are refused for the next 10 seconds.
- A tab that couldn't save stays unsaved once another tab has saved, even when there's room.
- A desk that the first version saved from two tabs may not open, and earlier builds may not read what this one saves.
- If an earlier version let you change a sample's date, that shows only against the other samples' dates. So it's missed if no others are left, or if most were moved by the same number of days.
- The ledger's search finds a case by 1017, but not by #1017.
- Amounts are in US dollars alone. The page keeps a reference to each piece of evidence, and not the file.
- A browser's storage holds a few thousand cases, and every screen warns when it's full. Each change plans again, which takes seconds if thousands of cases are open, and up to half a minute if they're also due years ahead.
- A desk is too large to plan if the cases that are worth your time, times the working minutes that they could fill by their deadlines, come to over 1.5 billion. Any 1,041 cases are planned. If each takes 1 h 30 min and is due in 999 days, 8,741 are planned with the starting hours, and 4,370 with 8 hours on each weekday. Beyond that Today says so, and the other screens still work.

## Working on it

    stet test           # Some tests need Chromium. With --scripts, they need Python 3 too.
    stet prove
    stet build && SITE=site/tmp/site slow/largest_desks.py    # It takes minutes, so the gate leaves it out.
    stet release        # This writes site/dist. Have the host send index.html for any unknown path.

In site/src, rules/ has the rules and their claims. Start with dispute.stet for one case, desk.stet for all of them, importing.stet and plan.stet. The screens are in views/, and change the desk only through store.stet. A spec function or a test's model may look like a copy of the code that it checks, and is kept apart so that one slip can't change both.

Reading a case replays its history through `Standing.after`. So a stricter rule there could make saved desks unreadable, and belongs in `Dispute.record`.

The page uses Stet's starter look, icons, data_table, sortable, undo and the uploads' file button, and the widgets dialog, toasts, tooltips, shortcuts and combobox, whose MultiSelect edits sets of evidence and codes. It leaves these parts:

- It has no **tabs**, since each screen has its own address, and so is a link.
- It has no **menus**, since a case's few actions are better all in sight.
- It has no **panes**, since a case opens in a drawer, which leaves the board its five columns.
- It doesn't use **data_table's grid**, which can't edit a list such as a reason's sets of evidence. A form edits the whole reason.
