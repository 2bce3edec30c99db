# Notes

There are no open questions about the spec. README.md explains *tick*, *queue* and *turn*.

## Rules that must always hold

### Who may do what
- Nobody gets in without an invitation, and a visitor sees nothing.
- A **researcher** sees every variety and lot, and only their own orders and plans. Of anyone else's order they learn only its total from each lot, without its name, and what its place in the queue tells, such as that it's ticked off. That total is shown even if it's a single packet's weight.
- An order is in the name of whoever placed it. Only they can change what it asks for, draw or remove its field plan, or swap its plots.
- A **technician** can also see every order and plan, move or cancel any order, and invite or disable researchers. Only a technician can make or clear a tick, pack an order, or change a variety or a lot.
- A **manager** can do all that a technician can, and gives out the roles.

### Packets and packing
- A packet weighs the plot's area × the live seeds wanted per m² ÷ (seeds per gram × germination). Each is rounded up by itself, so no plot gets too few live seeds, and none gets a spare gram.
- All of an order's packets of one variety come from a single lot of that variety. That lot changes only when someone accepts a move or changes the variety's plots.
- An order is packed whole and only once, at the weights that its lots' latest tests give. It has to fit, the screen has to show those weights, and each variety needs a tick at them that isn't outdated.
- Packing takes from each lot exactly what the packets weigh, and the order keeps the germination and the seeds per gram that its lots had then.
- Once an order is packed or canceled, its plots, plot numbers, lots and weights never change.

### Seed
- No gram is promised twice, and a lot never holds less than nothing.
- An order is only placed, changed or moved onto a lot that has room for it. Ticked or not, it never grows into seed that another holds.
- An order gets the last turn on a lot that it joins, and keeps that turn for as long as it stays there.
- Whether a variety that's ticked off from its lot fits never depends on one that isn't.
- A lot's weight is what its history adds up to, and its history is never rewritten.
- A lot's germination is that of its most recently dated test.
- No reweighing is saved unchallenged over a change of weight since that page showed the lot.

### Ticks
- A technician never ticks off a variety, unwarned, at other weights or plot numbers than they've seen.
- A tick is outdated by any change to its variety's lot, or to its packets' counts, sizes, rates or weights, and by nothing else. A new size or rate outdates it even if the packets weigh the same, since their labels give both.
- An outdated tick stays outdated, even if all of that changes back, until a technician ticks the variety off again.
- Any tick, even an outdated one, stops whatever would lose track of its packets, whoever asks. Until it's cleared:
  - its order isn't canceled, and its variety isn't taken out;
  - its variety isn't ticked off from another lot;
  - its variety's plot numbers don't change. So no plan is drawn or removed, none of its plots is swapped, and with a plan its counts aren't changed.

### Field plans
- In a plan, every packet has exactly one plot, no two share a number, and every block has an equal share of each kind of plot.
- A packet never moves to another block, short of a new draw or a change to its variety's counts.
- Drawing, removing and swapping change no lot, turn or weight, and a swap changes only its two plots.
- An order's draws are numbered from 1, and never reuse a number. Two maps with the same draw and revision have the same packet in every plot.

## Other rules

### Varieties, lots and tests
- No two varieties have the same name, and no two lots the same code, whatever their case. A corrected name or code shows everywhere, even on packed orders.
- Nothing is deleted. An order is canceled, and a lot is closed or weighed down to nothing.
- A lot's variety can't be corrected. A lot that was entered under the wrong one is weighed down to nothing, given another code, and entered again, which leaves its open orders short.
- Germination is a percentage with at most one decimal. Purity isn't part of the sum, since a lot is taken to be clean seed.
- Of two tests with the same date, the one entered last counts, which is how a typing mistake is corrected. A test with an earlier date only goes in the history.
- A test can't be dated in the future, or withdrawn. If one was given too late a date, the right result has to be entered under that date too.
- Correcting a lot's weight or its seeds per gram affects its open orders just as a test does.
- The server doesn't know the station's time zone, so a date counts as today while it's today anywhere.

### Sharing out the seed
- Of the lots that can fill all of a variety's packets, the app takes the oldest harvest, so that old seed is used first. A tie goes to the better germination, and then to the lot's code.
- A lot that tests at 0% fills no order. A closed lot takes no new orders, and still serves those that it has.
- A lot's queue is served and shown with the varieties that are ticked off from that lot first, even if their ticks are outdated, and then the others. Each group goes by turn, whatever the sowing dates. A tick from another lot gives no such place, until its variety returns to that lot.
- A variety that doesn't fit is *short*, and is passed over, so a smaller one behind it may still fit. When seed comes free, the one that's served earlier gets it back, even if that leaves a later one short.
- While any order on a lot is short, the lot takes no new orders, and those that fit on it can't grow there.
- A short variety is offered another lot, which its researcher or a technician may accept as a move.
- When an order is changed, a variety whose plots aren't changed keeps its lot, even if it's short, and the form shows that lot. One whose plots are changed keeps its lot if that has room, and otherwise joins another.

### Orders and their form
- An order has up to 200 varieties, each with up to 20 kinds of plot, and up to 1,000 plots of each kind. A plot is given as length × width, to the centimeter, and a side is at most 100 m.
- The form saves any such order within five seconds, and takes under one over a key or a new variety.
- Once an order has over 200 rows of plots, its form shows the fields of only the five varieties that were last opened or added, and of any that have a mistake. Each of the others shows its lot and its total, and opens at a press.
- In "Add a variety", a variety's whole name, in any case, comes first in the list, and Enter adds it. If it's in the order already, the form says so and Enter adds nothing, though other matches can still be picked. While any text but spaces is left in that field, the order isn't sent, and the form says why.
- An order can't be given a sowing date that has passed. One whose date passes stays open, and is marked as late.
- There's no quota on a researcher's orders. A technician can disable one who ties up the seed, and cancel their orders.

### At the scale
- "Ready to pack" says that every variety fits, whether or not it's ticked off yet.
- A technician ticks off each variety with a press of its own. Until each has a tick that isn't outdated, the pack bar says how many are left, and a refusal to pack names one of them. The researcher's screen says in words which have such a tick.
- A variety with an outdated tick has to be weighed again. If its lot and packets are back as they were, the technician is told only to check them and tick them off again. If it's short, or its tick is from another lot, they're told instead to empty its packets back into the lot that they came from.
- A tick is refused unless the screen showed the variety's present weights, and its present numbers for each kind of plot. A new draw that gives it the very same numbers doesn't stop one.
- Clearing a tick is refused if its lot or weights differ from those that the screen showed. If it has been cleared already, nothing happens.
- A refusal that's due to a tick names the ticked variety, and says that its tick has to be cleared first. One to cancel also says that a technician must empty its packets.
- Whatever an open order's screen, labels or map has shown a technician counts as seen, in any tab of that browser and after a reload. That includes figures that came and went, even behind a warning, and any page of the labels or the map counts as all of them. If any of it differs from today's, the order's screen says which varieties changed and what they were, and the technician can't go on until they've answered. A researcher is never warned.
- A reweighing is stopped once if the lot's weight has changed since its screen first showed it, even if it has changed back, and whatever the technician saved, packed or visited meanwhile. The stop gives both weights, and asks them to weigh again.
- The reweighing dialog gives the grams in open orders' ticked packets from that lot, if there are any. They count as they were weighed, even if their variety has since moved, and aren't added to the typed weight.

### Field plans
- An open order's plan has 1 to 20 blocks, each shuffled separately and fairly. A block holds up to 999 plots. Block 1's are numbered from 1001, block 2's from 2001, and so on.
- Each count of plots must divide by the number of blocks, and a refusal names a variety whose count doesn't. A change to the order that breaks this, or overfills a block, is refused whole, and the form warns of that first.
- Drawing or removing is refused if the order's draw isn't the one that the screen showed, except that removing a plan that's already gone does nothing.
- When an order is changed, a variety keeps its numbers, row for row, if its list of counts stays the same, whatever the sizes and rates. Otherwise, or if it's removed, it gives them all up.
- Plots that need a number take their block's lowest unused ones, in random order. A number that was given up is shown as empty until it's taken, even at the end of a block.
- Two plots are swapped on the map, by picking them or typing their numbers. Each takes what the other had, so a swap with an empty plot moves a packet there, and later changes treat the new numbers as they did the old. The controls work by keyboard, and aren't printed.
- A swap is refused, with its reason, if a number isn't on the map, or the map showed another draw or revision when the first plot was picked. Otherwise it does nothing if both plots are empty, or have the same variety, size and rate, whatever their blocks, rows or ticks. Any other swap has to stay within one block.
- A swap, or a change to the order that adds, fills, empties or resizes a plot or alters its rate, is one revision and not a draw. Nothing else is one, not even a corrected name or new rows that leave the same packet in every plot. A new draw has no revision.

### Paper
- Until an order is packed, its labels leave the lot and the weight blank, so that nobody weighs from outdated paper. Its map never shows either.
- With a plan, the order's screen lists the plot numbers beside each weight, and a label has its plot number in place of "Packet 1 of 4". Labels are sorted by variety, as the order's screen lists them, or by plot.
- The map shows each block's plots in order, with their variety, size and rate. A very large one comes in pages of whole blocks.
- The map, each label and the order's screen give the draw and any revision, as in "Draw 1, revision 2". So does the field book's file name, as in order-1-draw-1-revision-2.csv.
- The field book is a CSV file with a row for each packet, in plot order. Its lot, germination and grams are blank unless the order is packed, and germination has no % sign. A name that a spreadsheet would run as a formula, or change as it would 007, gets a ' before it.
- A canceled order keeps its map and its field book.
