# Reviews

## 2027-01-08, of 0d133bc

I read the rules and the views, and drove the site that `stet build` makes in Chromium. I tried odd amounts and half-typed dates, odd text and dates in a file, repeated notice numbers, the ledger's download, double clicks, two tabs, full storage, restoring a backup and undoing that, a damaged backup, the mark on a case that's waiting, and imports of 2,000 to 10,000 cases. I found nothing wrong with the mark's order or cost, or with the ledger's sums.

### Bugs

For the first two, remove the samples on a first visit, and keep the starting rules and hours. Import a file with this header, and a row like this one for each `i`:

    notice,reference,type,date,amount,merchant,shopper,reason,due
    N{i},R{i},new,{today},500,Shop {i},Ann,Not as described,{due}

**1. With 3,000 cases that are due years ahead, opening the page crashes the tab.**
- Input: 3,000 rows, each due 999 days from today. Confirm the import, go to Today, and reload.
- Right: the plan. README.md says that storage holds a few thousand cases, and that planning takes up to half a minute if they're due years ahead. This desk is saved, and fills about a quarter of the storage.
- Seen: Today shows once, after 6 s. The reload crashes the tab, which is out of memory. So does each later visit to Today, in a new tab or by way of the ledger. On a like desk with a mark, Board crashed too, while Ledger and Rules opened by their addresses. 2,500 cases open with 4 h a day, but crashed with 8 h a day and a mark.

**2. With 9,000 open cases, Today is blank.**
- Input: 9,000 rows with no due date. Confirm the import, and go to Today.
- Right: the plan, or a refusal or a warning at the import. The only limit that README.md puts on the number of cases is full storage, and these are saved with room to spare.
- Seen: "9,000 added", and then only "Something went wrong." on Today, even after a reload. The console has "Maximum call stack size exceeded". 8,000 cases take 4 s.

**3. An answer's form that was left open can record a reply that was never sent.**
- Input: take a case that came ten days ago and has its evidence, press Answer, and leave the form open. In a second tab, record its answer as sent five days ago, and its escalation today. Back in the first, press "Mark as answered".
- Right: a refusal, since the case has been answered already. The form still says "Answer the dispute", and that the case goes to the shopper's bank.
- Seen: it's recorded as the reply. The case is "With the card network" and leaves the plan, so its reply's deadline can pass unnoticed.

### For the owner to decide

README.md names or allows each of these. I tried each, and it could cost money.

- **A refund can be missed.** A case is entered with $50 already refunded, and a notice then comes for a second $50. It's "Matched", so $50 too much stays open.
- **A refund can count twice.** A $1,000 case is entered with $300 already refunded, and notices then come for its two parts, $100 and $200. Both are recorded, so only $400 is open.
- **A notice whose number is in use is passed over, whatever it says.** A `new` row for another reference and amount is "Already imported", under the first case's name. Its dispute never reaches the desk.
- **No time is held for a marked case that's with the merchant, and no cost is shown until it's back.** With 1 h a day, Rugs ($135) came back on its last day, and pushed out Bikes ($585), which the day before had been planned.
- **A missed deadline can be recorded as met.** Evidence that was ticked today, 16 days late, went with an answer dated 20 days ago.
- **A file that's cut short in its last cell is taken.** With amount as the last column, a decision cut from 1380 to 13 is previewed as $13.00 won.
- **A backup that's edited by hand can have an answer without a complete set,** and is restored without a warning.

One more isn't in README.md. If a tab couldn't save because storage was full, and another tab then saves, the first doesn't save again even when there's room. Its warning stays, but its advice to delete old cases no longer helps.
