# Reviews

## 2027-01-09, at e43f7a6

Two bugs, both seen in Chromium against the built server.

### Bugs

**1. A technician isn't warned when plot numbers that they saw on the labels or the map change.**

- Input: order 1 has 2 plots each of Apex, Blaze and Comet, drawn in 2 blocks. A technician opens /orders/1/labels in a new tab, and it gives Apex plot 1002. The owner swaps 1002 with Blaze's 1003. Without reloading, the technician presses "Back to the order", ticks off each variety, and packs.
- Right answer: they're told that Apex's and Blaze's numbers have changed, and can't tick until they've answered. NOTES.md promises that for numbers that "change after a technician has seen them", until the page is reloaded, and the labels are where the packets get their numbers.
- What it did: no warning, and the order was packed. The field book has Blaze in 1002, where the labels that they saw put Apex. The only hint is "revision 1" on the screen.
- There's no warning either from /orders/N/map in a new tab. Nor is there in one tab, if they go from the order to its labels, those show a swap, and the owner swaps back before they return.

**2. The form can't save a large order that's within the limits, and blames the server.**

- Input: an open order of 200 varieties, each with 15 kinds of plot, placed by a call to `ordering/place`. Its owner opens Change, types a note, and presses "Save the changes".
- Right answer: it's saved in a few seconds at most. NOTES.md allows 200 varieties of 20 kinds each, and the server places that order in about 10 ms.
- What it did: the tab froze for one to three minutes, and then said "That wasn't saved, because the server can't be reached. Please try again." The server was up, and the browser never sent it the change. Three presses in a row ended the same way, as did 150 × 20 and 200 × 20.
- Smaller orders are saved, ever more slowly: 200 × 1 in 0.3 s, 200 × 5 in 3 s, and 200 × 10 in 11 s. Typing in a new order of 15 kinds is slow too. The 101st to 125th varieties took about 9 s each to add, and I didn't get as far as placing it.

### For the owner to decide

I saw each of these. They look deliberate, or no rule forbids them, but each could hurt someone.

1. **A reload drops the warning of changed weights.** A1 was retested at 60% while Apex showed 150 g. After a reload with the warning unanswered, Apex was ticked off at 200 g with no word of the change. The same goes for plot numbers.
2. **Seed that's still in packets can be promised again.** All 600 g of a lot were ticked off. After a poorer test, the researcher moved that variety to another lot. Before anyone had emptied the packets, the first lot showed 600 g free, and a new order on it was "Ready to pack".
3. **A late entry takes a plot that was emptied for being waterlogged** (NOTES.md, question 3). Apex was swapped out of 1002, and Dart, added next, was put there.
4. **"Draw again" throws away swaps without mentioning them,** even one that's made elsewhere while its dialog is open. They can't be got back.
5. **Print gives only the page that's showing.** An order of 300 packets prints 240 labels. Nothing near the button says so, and the page numbers are below the last label.
6. **A renamed variety changes the paper with no revision.** Two maps with the same draw and revision gave plot 1002 as Dart and as Echo.
7. **A test that's saved with too late a date can't be withdrawn,** and the dialog suggests today. A poorer result that's then entered under its true, earlier date changes no weight.
8. **The field book puts no ' before a name or a lot code such as MAR-1 or SEPT2,** which spreadsheets commonly turn into a date. It does for 007, 3-4, 1E5 and formulas. I had no spreadsheet to open it in.

### Tried, with nothing wrong

- About 6,600 random calls on scarce lots, with the server killed and restarted along the way. None got a 500, and no lot promised more than it held. Each swap changed just its two plots, a draw and revision always named one map, and the field book's weights matched exact fractions.
- 16 swaps at once from one map, 16 orders racing for one lot, a swap repeated across a restart, and the fairness of 1,800 draws.
- A stranger's and a technician's swap, a stranger's, a visitor's and a disabled researcher's field book, and a technician acting on equal and higher accounts.
- Double clicks, two changes to one order at once, a 21st row, odd plot and page numbers, years 1 and 9999, German number formats, names that differ by case or spaces, the printed map and labels, and the map on a phone.
- A reweighing after someone else's packing, with a test or an edit of one's own in between.
- The largest plan's screen, map, labels and swap, among 2,000 lots, and the list of 1,000 open orders. Each took under a second.
