# Reviews

The three bugs below have since been fixed. So have the first review's point 1, and the second's points 1, 2 and 5. The owner has left the other points as they are.

## 2027-01-09, at e43f7a6

Two bugs, both seen in Chromium against the built server.

### Bugs

**1. A technician isn't warned when plot numbers that they saw on the labels or the map change.**

- Input: order 1 has 2 plots each of Apex, Blaze and Comet, drawn in 2 blocks. A technician opens /orders/1/labels in a new tab, and it gives Apex plot 1002. The owner swaps 1002 with Blaze's 1003. Without reloading, the technician presses "Back to the order", ticks off each variety, and packs.
- Right answer: they're told that Apex's and Blaze's numbers have changed, and can't tick until they've answered. NOTES.md promises that for numbers that "change after a technician has seen them", until the page is reloaded, and the labels are where the packets get their numbers.
- What it did: no warning, and the order was packed. The field book has Blaze in 1002, where the labels that they saw put Apex. The only hint is "revision 1" on the screen.
- There's no warning either from /orders/N/map in a new tab. Nor is there in one tab, if they go from the order to its labels, those show a swap, and the owner swaps back before they return.

**2. The form can't save a large order that's within the limits, and blames the server.**

- Input: an open order of 200 varieties, each with 15 kinds of plot, placed by a call to `ordering/place`. Its owner opens Change, types a note, and presses "Save the changes".
- Right answer: it's saved in a few seconds at most. NOTES.md allows 200 varieties of 20 kinds each, and the server places that order in about 10 ms.
- What it did: the tab froze for one to three minutes, and then said "That wasn't saved, because the server can't be reached. Please try again." The server was up, and the browser never sent it the change. Three presses in a row ended the same way, as did 150 × 20 and 200 × 20.
- Smaller orders are saved, ever more slowly: 200 × 1 in 0.3 s, 200 × 5 in 3 s, and 200 × 10 in 11 s. Typing in a new order of 15 kinds is slow too. The 101st to 125th varieties took about 9 s each to add, and I didn't get as far as placing it.

### For the owner to decide

I saw each of these. They look deliberate, or no rule forbids them, but each could hurt someone.

1. **A reload drops the warning of changed weights.** A1 was retested at 60% while Apex showed 150 g. After a reload with the warning unanswered, Apex was ticked off at 200 g with no word of the change. The same goes for plot numbers.
2. **Seed that's still in packets can be promised again.** All 600 g of a lot were ticked off. After a poorer test, the researcher moved that variety to another lot. Before anyone had emptied the packets, the first lot showed 600 g free, and a new order on it was "Ready to pack".
3. **A late entry takes a plot that was emptied for being waterlogged** (NOTES.md, question 3). Apex was swapped out of 1002, and Dart, added next, was put there.
4. **"Draw again" throws away swaps without mentioning them,** even one that's made elsewhere while its dialog is open. They can't be got back.
5. **Print gives only the page that's showing.** An order of 300 packets prints 240 labels. Nothing near the button says so, and the page numbers are below the last label.
6. **A renamed variety changes the paper with no revision.** Two maps with the same draw and revision gave plot 1002 as Dart and as Echo.
7. **A test that's saved with too late a date can't be withdrawn,** and the dialog suggests today. A poorer result that's then entered under its true, earlier date changes no weight.
8. **The field book puts no ' before a name or a lot code such as MAR-1 or SEPT2,** which spreadsheets commonly turn into a date. It does for 007, 3-4, 1E5 and formulas. I had no spreadsheet to open it in.

### Tried, with nothing wrong

- About 6,600 random calls on scarce lots, with the server killed and restarted along the way. None got a 500, and no lot promised more than it held. Each swap changed just its two plots, a draw and revision always named one map, and the field book's weights matched exact fractions.
- 16 swaps at once from one map, 16 orders racing for one lot, a swap repeated across a restart, and the fairness of 1,800 draws.
- A stranger's and a technician's swap, a stranger's, a visitor's and a disabled researcher's field book, and a technician acting on equal and higher accounts.
- Double clicks, two changes to one order at once, a 21st row, odd plot and page numbers, years 1 and 9999, German number formats, names that differ by case or spaces, the printed map and labels, and the map on a phone.
- A reweighing after someone else's packing, with a test or an edit of one's own in between.
- The largest plan's screen, map, labels and swap, among 2,000 lots, and the list of 1,000 open orders. Each took under a second.

## 2027-01-09, second review, at 380ca9c

One more bug, seen in Chromium against the built server. The code hasn't changed since the review above, so its two bugs are still open, and I didn't try them again.

### Bugs

**1. A reweighing isn't stopped, and puts packed seed back in the lot, if the packing happened while the technician's own save was delayed.**

- Input: a lot has 5,000 g, of which an order has 600 g ticked off. A technician opens the lot's screen, weighs it at 4,990 g, packets included, and types a result under "Enter a test". Their connection drops, someone else packs the order, and they press "Save the test". The connection is back 3 s later, and the test is saved. On the same screen they press Reweigh, type 4990 and save.
- Right answer: that press is stopped, and the lot stays at 4,400 g. NOTES.md says that "a reweighing is stopped once if the lot's weight has changed since its screen was opened". It is stopped with the same outage and no test, and with the same test and no outage.
- What it did: it saved 4,990 g at the first press, three times out of three, and the history says "Reweighed, +590 g". The lot then has 600 g on the books that have left the cold room. The only hint is "The books say 4,400 g" in the dialog.
- It's the same with Edit in place of the test, and with the test saved just after the connection is back. With no outage, it happens if the order is packed while the test's save takes 1.5 s to arrive. After each of those last two, a new order for 4,950 g was accepted as ready to pack.

### For the owner to decide

I saw each of these. They look deliberate, or no rule plainly forbids them, but each could hurt someone.

1. **An outdated tick comes back by itself.** Apex was ticked off at 150 g. After a test at 60%, the screen said "Empty these packets back into lot A1". Nobody pressed "I've emptied them", and the test was corrected to 80%. Another technician then saw Apex as weighed, and packed it, though its packets may have been empty. NOTES.md says that an outdated tick "has to be renewed".
2. **Looking at another screen drops the stop on a reweighing.** A technician went from a lot of 5,000 g to one of its orders, which someone else then packed. After Back, 5000 was saved at the first press, with the same harm as in the bug. Going to another site and pressing Back likewise drops the warning of changed weights, as a reload does.
3. **Clearing a tick for a swap can cost an order its seed.** A refused swap says to have the tick cleared. On a lot of 1,100 g with two orders of 600 g, that gave the seed to the earlier one, which had been short. The later one, whose packets were full, couldn't be ticked off again. Nothing warned of it.
4. **Of two technicians who weigh one variety, the second clears the first's tick.** The button says "Weighed" either way. Pressed 3 s after the other's tick, it left the variety unweighed, with no message.
5. **Typing a variety's whole name and Enter can order another.** The order form takes the first match in the alphabet, species included. "TF-1" added ATF-12, "Race" added Grace, and "Blue" added Award, a Kentucky bluegrass. The card does show what was added. A name that's typed there and never picked is left out of the order without a word.
6. **An order can grow on a closed lot, and neither its form nor its screen says that the lot is closed.** C1 tested at 10% and was closed. Its order went from 1,200 g to 4,800 g there, and was "Ready to pack", though an open lot at 90% had room. No move is offered.
7. **Some paper doesn't say what it's from.** A map of 2 blocks of 40 plots printed on three sheets, and the third had no order, draw or revision. A canceled order's labels, left open, look just like an open order's, and still have Print.
8. **An unsent order stays in the browser's storage after signing out,** where the next person at that computer could read its trial's name. The page doesn't show it to a visitor.

### Tried, with nothing wrong

- 128 random sessions in the order form, of about 12 steps each. They added and removed varieties and rows, reloaded, went Back, and met changes from elsewhere. Each saved just the plots and weights that it showed.
- Upgrading the data of the releases at e94f40c and 417d0b4, with their pages still open. Also a second server on the same data, and a journal that's cut short, which are both refused.
- The warning of changed weights after Back and Forward, a download, an outage, an ended session and a late script, and over another dialog. Plots picked for a swap before a new draw, and then Back.
- A reweighing after a typing mistake, and ten minutes after the packing. Two edits of one lot at once, and the form for a new lot with similar names and a reload.
- Two dozen ways to write a number in seven locales, the time zones −11 and +14, markup in names, sorting and searching the lots, and an order that needs nearly 10¹⁶ g.
- Two managers demoting each other at once, inviting a member again, a technician demoted with an order open, Back after signing out, and a restart with the first manager disabled.
- Packing 200 varieties of 20 kinds in the browser, a form of 150 varieties out of 5,000, and a list of 4,000 orders. Each took under two seconds.

I didn't try a real mail relay, `stet release` or a backup.
