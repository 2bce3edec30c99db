# Notes

## Open questions
1. **Should a new plot size or rate outdate a tick, if its packets weigh the same?** It does, as when 2 × 1.5 m becomes 3 × 1 m, since their labels give the size and the rate.

## Rules that must always hold

### Who may do what
- Nobody gets in without an invitation. A visitor sees nothing.
- A **researcher** sees every variety and lot, and only their own orders. Of other people's orders they learn only how much seed those take from each lot, and what their places in line tell, such as that one is ticked off. They see each one's total without its name, even if it's for a single plot, and so is its packet's weight.
- An order is in the name of whoever placed it, and only they can change what it asks for, draw or remove its field plan, or swap its plots.
- A **technician** can also see every order, move it to another lot, cancel it, and invite or disable researchers. Only a technician can weigh or pack an order, or change a variety or a lot.
- A **manager** can do all that a technician can, and gives out the roles.

### Packets
- A packet weighs the plot's area × the live seeds wanted per m² ÷ (seeds per gram × germination), rounded up to a whole gram. Each packet is rounded by itself, so no plot gets too few live seeds, and none gets a spare gram.
- All of an order's packets of one variety come from a single lot, which is a lot of that variety.
- A new test changes the weights of open orders only. Once an order is packed or canceled, its plots, lots and weights never change.
- An order is packed at the weights that each lot's latest test gives. Packing from a screen that shows any other weights is refused.
- A technician never ticks off a variety, unwarned, at other weights or plot numbers than they've seen.
- An order is packed only if each variety is ticked off at just the weights that it's packed at, and no tick is outdated.
- An order is canceled only if it has no tick, not even an outdated one, whoever asks.
- A packed order keeps the germination and the seeds per gram that its lots had then.
- An order is packed whole, and only once.

### Seed
- No gram is promised twice. The orders that fit on a lot never need more than it holds.
- An order is only placed, changed or moved onto a lot that has room for it.
- An order never grows into seed that another holds. It gets the last turn on a lot that it joins, and keeps its turn for as long as it stays there, ticked or not.
- Whether a variety that's ticked off from its lot fits never depends on one that isn't.
- A variety changes lot only when someone accepts a move or changes its plots.
- An order that no longer fits can't be packed.
- Only a technician makes an outdated tick good again, by ticking it off. It stays outdated even if the weights or the lot change back.
- Only a technician can make or clear a tick, so a variety that's ticked off can't be taken out of its order.
- Packing takes from each lot exactly what the packets weigh, and a lot never holds less than nothing.
- A lot's weight is what its history adds up to, and its history is never rewritten.
- No reweighing is saved unchallenged over a change of weight since that page showed the lot.
- A lot's germination is that of its most recently dated test.
- A variety whose tick is from another lot can't be ticked off until that tick is cleared.

### Field plans
- In a plan, every packet has exactly one plot, no two share a number, and every block has an equal share of each kind of plot.
- A packet never moves to another block, short of a new draw or a change to its variety's counts.
- A variety's plot numbers never change while it's ticked off, or once its order is packed or canceled.
- Drawing or removing a plan changes no lot, turn or weight.
- A swap changes only its two plots, and no lot, turn or weight.
- Two maps of an order with the same draw and revision have the same packet in every plot.
- An order's draws are numbered from 1, and never reuse a number.
- Only an order's owner and technicians see its plan. Other researchers learn nothing of it.

## Other rules
- Of the lots that can fill all of a variety's packets, the app takes the oldest harvest, so that old seed is used first. A tie goes to the better germination, and then to the lot's code. A technician can close a lot that's too weak to sow.
- Purity isn't part of the sum. A lot is taken to be clean seed.
- Plots are given as length × width, to the centimeter. Germination is a percentage with at most one decimal.
- Of two tests with the same date, the one entered last counts, which is how a typing mistake is corrected. A test with an earlier date goes in the history and changes nothing else. A test can't be dated in the future.
- A test can't be withdrawn. One with too late a date outranks every test that's dated before it, so the right result has to be entered under that later date.
- A lot that tests at 0% fills no order.
- A lot first serves the varieties that are ticked off from it, by turn, even if their ticks are outdated. It then serves the others, by turn, whatever their sowing dates. A tick from another lot gives no such place, until its variety returns to that lot. A lot's line is shown in the order that it's served.
- A variety that doesn't fit is passed over, so a smaller one behind it may still fit. When seed comes free, the one that's served earlier gets it back, even if that leaves a later one short.
- A ticked variety gets no more room than another when its plots are changed. It can't take seed that an unticked one holds.
- A lot that's short takes no new orders until its short ones are moved, reduced or canceled. Until then, the orders that fit on it can't grow there.
- A closed lot takes no new orders, and still serves those that it has.
- A short variety is offered another lot, which its researcher or a technician may accept as a move.
- When an order is changed, a variety whose plots aren't changed keeps its lot and its turn, even if it's short, and the form shows that lot. One whose plots are changed keeps them if it has room there, and otherwise goes to the back of another lot's line.
- Whatever an open order's screen, labels or map has shown a technician counts as seen, in any tab of that browser and after a reload, until they answer a warning or sign out. That includes figures that came and went, even behind a warning. If any of it differs from today's, the order's screen tells them which varieties changed and what those were, and they can't go on until they've answered. A researcher is never warned.
- An open order's labels and map show its plots and their numbers, and no lots or weights. Any page of them counts as all of their pages.
- A technician ticks off each variety as they weigh it, with a press for each. Until every variety has a tick that isn't outdated, the pack bar says how many are left, with no other count, and a refusal to pack names one of them.
- An open order's screen tells its researcher in words which varieties have a tick that isn't outdated.
- "Ready to pack" says that every variety fits, whether or not it's ticked off yet.
- A tick is outdated by any change to its variety's lot, or to its packets' counts, sizes, rates or weights, and by nothing else.
- A variety with an outdated tick has to be weighed again. If its lot and packets are back as they were, the technician is told only to check them and tick them off again. If it's short, or its tick is from another lot, the technician is told instead to empty its packets back into the lot that they came from.
- A lot doesn't hold back the seed in a moved or short variety's packets, since that's to be poured back.
- Clearing a tick is refused if its lot or weights differ from those that the screen showed. If it has been cleared already, nothing happens.
- A refusal to cancel names a ticked variety, and says that a technician must empty its packets and clear its tick first.
- Orders that were packed without ticks, or canceled with them, under earlier rules stay as they are.
- Once an order has over 200 rows of plots, its form shows the fields of only the five varieties that were last opened or added, and of any that have a mistake. Each of the others shows its lot and its total, and opens at a press.
- In the order form, a variety's whole name, in any case, comes first in the list, and Enter adds it. If it's in the order already, the form says so and Enter adds nothing, though other matches can still be picked. While any text but spaces is left in that field, the order isn't sent, and the form says why.
- An order can't be given a sowing date that has passed. One whose date passes stays open, and is marked as late.
- Until an order is packed, its labels leave the lot and the weight blank, so that nobody weighs from outdated paper.
- Correcting a lot's weight or its seeds per gram affects its open orders just as a test does.
- A reweighing is stopped once if the lot's weight has changed since its screen first showed it, even if it has changed back, and whatever the technician saved, packed or visited meanwhile. The stop gives both weights, and asks them to weigh again. A stop, their own reweighing or a reload starts afresh.
- The reweighing dialog gives the grams in open orders' ticked packets from that lot, if there are any. They count as they were weighed, even if their variety has since moved. The typed weight is saved unchanged.
- A lot's variety can't be corrected. A lot that was entered under the wrong one is weighed down to nothing, given another code, and entered again. Its open orders stay on it, and are short.
- Correcting a variety's name or a lot's code shows everywhere, even on packed orders.
- An order has up to 200 varieties, each with up to 20 kinds of plot, and up to 1,000 plots of each kind. A plot's side is at most 100 m. The form saves any such order within five seconds, and takes under one over a key or a new variety.
- There's no quota on a researcher's orders. A technician can disable one who ties up the seed, and cancel their orders.
- The server doesn't know the station's time zone, so a date counts as today while it's today anywhere.
- Nothing is deleted. An order is canceled, and a lot is closed or weighed down to nothing.
- No two varieties have the same name, and no two lots the same code, whatever their case.

### Field plans
- An open order's owner can draw a plan of 1 to 20 blocks, draw it again, or remove it. Each count of plots must divide by the number of blocks, and a refusal names a variety whose count doesn't.
- A block holds up to 999 plots. Block 1's are numbered from 1001, block 2's from 2001, and so on. Each block is shuffled separately and fairly.
- Drawing or removing is refused if the order's draw isn't the one that the screen showed, except that removing a plan that's already gone does nothing.
- While an order has any tick, even an outdated one, no plan can be drawn or removed. With a plan, a ticked variety's counts can't be changed. These refusals name a ticked variety.
- Changing an order doesn't count as a draw. A variety keeps its numbers, row for row, if its list of counts stays the same, whatever the sizes and rates. Otherwise, or if it's removed, it gives them all up.
- Plots that need a number take their block's lowest unused ones, in random order. A number that was given up is shown as empty until it's taken, even at the end of a block, and has no packet.
- A change whose counts don't divide, or overfill a block, is refused whole, and the form warns of that first. Tests and moves leave the plan alone.
- On the map, an open order's owner can swap two plots, by picking them or typing their numbers. Each takes what the other had, so swapping with an empty plot moves a packet there. A swap isn't a draw, and later changes treat the new numbers as they did the old. The controls work by keyboard, and aren't printed.
- Swapping two plots that hold the same thing does nothing, whatever their blocks or ticks. They do if both are empty, or they have the same variety, size and rate, even from different rows of the order.
- Any other swap is refused if its plots are in different blocks, or either's variety has a tick, even an outdated one. A refusal says why, and changes nothing.
- A swap is refused if a number isn't on the map, or the map showed another draw or revision when the first plot was picked.
- A swap counts as one revision. So does a change to the order that adds, fills or empties a plot, or alters one's size or rate. Nothing else does, such as a corrected name, or a change of rows that leaves the same packet in every plot.
- A new draw has no revision, and nor has a plan that was saved before revisions were counted, until it next changes.
- The order's screen lists the plot numbers beside each weight. A tick is refused unless the screen showed that variety's present numbers for each kind of plot. A new draw that gives it the very same ones doesn't stop a tick.
- The map shows each block's plots in order, with their variety, size and rate. A very large one comes in pages of whole blocks.
- A label has its plot number in place of "Packet 1 of 4". Labels are sorted by variety, as the order's screen lists them, or by plot.
- The map, each label and the order's screen give the draw's number and any revision, as in "Draw 1, revision 2". So does the field book's file name, as in order-1-draw-1-revision-2.csv.
- The field book is a CSV file with a line for each packet, in plot order. Its lot, germination and grams are blank unless the order is packed. Germination is a percentage without its sign. A name that a spreadsheet would run as a formula, or change as it would 007, gets a ' before it.
- A canceled order keeps its map and its field book.
