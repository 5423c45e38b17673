# Reviews

## 2027-01-08, of 0d133bc

I read the rules and the views, and drove the site that `stet build` makes in Chromium. I tried odd amounts and half-typed dates, odd text and dates in a file, repeated notice numbers, the ledger's download, double clicks, two tabs, full storage, restoring a backup and undoing that, a damaged backup, the mark on a case that's waiting, and imports of 2,000 to 10,000 cases. I found nothing wrong with the mark's order or cost, or with the ledger's sums.

### Bugs

For the first two, remove the samples on a first visit, and keep the starting rules and hours. Import a file with this header, and a row like this one for each `i`:

    notice,reference,type,date,amount,merchant,shopper,reason,due
    N{i},R{i},new,{today},500,Shop {i},Ann,Not as described,{due}

**1. With 3,000 cases that are due years ahead, opening the page crashes the tab.**
- Input: 3,000 rows, each due 999 days from today. Confirm the import, go to Today, and reload.
- Right: the plan. README.md says that storage holds a few thousand cases, and that planning takes up to half a minute if they're due years ahead. This desk is saved, and fills about a quarter of the storage.
- Seen: Today shows once, after 6 s. The reload crashes the tab, which is out of memory. So does each later visit to Today, in a new tab or by way of the ledger. On a like desk with a mark, Board crashed too, while Ledger and Rules opened by their addresses. 2,500 cases open with 4 h a day, but crashed with 8 h a day and a mark.

**2. With 9,000 open cases, Today is blank.**
- Input: 9,000 rows with no due date. Confirm the import, and go to Today.
- Right: the plan, or a refusal or a warning at the import. The only limit that README.md puts on the number of cases is full storage, and these are saved with room to spare.
- Seen: "9,000 added", and then only "Something went wrong." on Today, even after a reload. The console has "Maximum call stack size exceeded". 8,000 cases take 4 s.

**3. An answer's form that was left open can record a reply that was never sent.**
- Input: take a case that came ten days ago and has its evidence, press Answer, and leave the form open. In a second tab, record its answer as sent five days ago, and its escalation today. Back in the first, press "Mark as answered".
- Right: a refusal, since the case has been answered already. The form still says "Answer the dispute", and that the case goes to the shopper's bank.
- Seen: it's recorded as the reply. The case is "With the card network" and leaves the plan, so its reply's deadline can pass unnoticed.

### For the owner to decide

README.md names or allows each of these. I tried each, and it could cost money.

- **A refund can be missed.** A case is entered with $50 already refunded, and a notice then comes for a second $50. It's "Matched", so $50 too much stays open.
- **A refund can count twice.** A $1,000 case is entered with $300 already refunded, and notices then come for its two parts, $100 and $200. Both are recorded, so only $400 is open.
- **A notice whose number is in use is passed over, whatever it says.** A `new` row for another reference and amount is "Already imported", under the first case's name. Its dispute never reaches the desk.
- **No time is held for a marked case that's with the merchant, and no cost is shown until it's back.** With 1 h a day, Rugs ($135) came back on its last day, and pushed out Bikes ($585), which the day before had been planned.
- **A missed deadline can be recorded as met.** Evidence that was ticked today, 16 days late, went with an answer dated 20 days ago.
- **A file that's cut short in its last cell is taken.** With amount as the last column, a decision cut from 1380 to 13 is previewed as $13.00 won.
- **A backup that's edited by hand can have an answer without a complete set,** and is restored without a warning.

One more isn't in README.md. If a tab couldn't save because storage was full, and another tab then saves, the first doesn't save again even when there's room. Its warning stays, but its advice to delete old cases no longer helps.

## 2027-01-08, of 3e5ee90

I drove the built site in Chromium, and looked where the last review hadn't. These showed nothing wrong:
- Dragging cards, the reason's form, shortcuts while a form is open, a form that's half refused, and a case and a reason on a phone's screen.
- Far time zones, amounts typed in five other locales, notice numbers such as `__proto__`, and lines that end in a lone CR.
- Undo in a tab that was frozen or brought back by Back, and restarting or killing the browser.
- 110 changes to a desk with 3,000 closed cases, at about 0.1 s each.
- 7,000 random clicks and entries over several weeks of the page's clock. Nothing panicked, each saved desk could be read, and each Undo and Redo that I tried was exact.

I didn't try the three bugs above again. The code hasn't changed since.

### Bugs

Both need a large desk. Remove the samples on a first visit, and make a file with this header, and these two rows for each `i` up to 6,000. Its cases fill about 60% of the storage.

    notice,reference,type,date,amount,merchant,shopper,reason,due
    N{i},R{i},new,{60 days ago},500,Shop {i},Ann,Not as described,
    D{i},R{i},decided,{5 days ago},200,,,,

**1. Confirming a large import silently erases what another tab saves meanwhile.**
- Input: have one $900 case. In a second tab, open its Refund form and enter 300. In the first, choose the file and press "Confirm the import". A second later, press "Record the refund" in the second tab.
- Right: both changes are kept, or one is refused or warned of. The refund had been saved, and README.md says that only taking a step back alters what's been recorded.
- Seen: the second tab says "$300.00 refunded", and storage has the refund. About a second later the import is saved, and the case is back to $900 open with an empty history, even after a reload. Neither tab warns. A tick is lost in the same way. The time at risk was about 0.5 s with 3,000 cases in the file, 2 s with 6,000, and 6 s with 8,000. A refund that's recorded after it is kept.

**2. If a large saved desk can't be read, no backup can take its place.**
- Input: download a backup of three cases, and then import the file. Damage the saved desk, as by changing one `"won":200` to `"won":201` in the browser's storage. Reload, and restore the backup under Rules.
- Right: the backup is saved, or the page offers a way to let the damaged desk go. Its own notice says that you can "restore a backup".
- Seen: "The backup was restored", with a warning that it isn't saved, and advice to delete old cases. Deleting every case doesn't help, a new case isn't saved either, and a reload brings back the samples. The damaged desk can still be downloaded, but I found nothing on the page that lets it save again. With 4,000 cases, the same steps work.

### For the owner to decide

- **A matched notice's earlier date is passed over without a word, so a deadline can be missed.** README.md allows this. An escalation was entered by hand with the form's date of today, and its notice is dated 8 days ago. The row says just "Matched" and "You entered this, dated" today, and the case is due in 10 days where the notice makes it 2. It's the same for a `new` row that's dated 12 days earlier under a reason with fewer days (30 days, for 2), and for one whose due date is earlier than the one that was entered (20 days, for 2).
- **After the clock jumps, the page keeps the old day for up to a minute.** This isn't in README.md. I moved an open page's clock from Friday to Monday, as a laptop's sleep might, though I tried no real sleep. For about a minute it showed Friday's plan. Ticks were charged to Friday, and a case that had lapsed on Sunday took an answer with the form's own date, which was Friday's.
- **The ledger's search doesn't find `#1017`,** though that's how the ledger shows the number. `1017` finds it.
