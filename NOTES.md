# Notes

## Open questions
The brief doesn't settle these. Each has the answer that the app gives today.

1. **Which lot should the app choose?** Of the lots that can fill all of a variety's packets, it takes the oldest harvest, so that old seed is used first. A tie goes to the better germination, and then to the lot's code. A technician can close a lot that's too weak to sow.
2. **Who loses out when a lot runs short?** Whoever came to that lot last, whatever their sowing date. An order that doesn't fit is passed over, so a smaller one behind it may still fit. When seed comes free, the earlier order gets it back, even if that leaves the later one short. So a better test, a cancellation or someone else's change can make an order short, even one that has been weighed out. The alternative is for an order that fits, or is ticked off, to keep its seed.
3. **Should a short order move to another lot by itself?** It doesn't, since a researcher may care which lot they sow. The app offers a lot, and the researcher or a technician accepts it. But saving any change to the order, even to its note, also takes the lot that the form shows, and gives up its turn on the old one.
4. **Is purity part of the sum?** No. The brief gives only seeds per gram and germination, so a lot is taken to be clean seed.
5. **May a researcher see each other order's total from a lot?** They do, without its name, so that they can see their own place in line. If that order is for a single plot, its total is its packet's weight.
6. **Must every variety be ticked off before packing?** No. So if packets are weighed with no tick, and the page is then reloaded or another technician takes over, nothing says that a test has changed them. Requiring ticks would close that, at one press for each variety.
7. **What becomes of packets that are weighed out and no longer wanted?** A researcher can't remove a variety until a technician clears its tick. They can still cancel the whole order, which frees its seed at once, and nobody is asked to empty its packets.
8. **Can a test be withdrawn?** No. One with too late a date, such as the suggested today, outranks every test that's dated before it. The right result then has to be entered under that later date.
9. **Should one researcher's orders be limited?** They aren't. Anyone who is invited can tie up all the free seed, or place and cancel orders until the server's memory is full, at about 200 kB for the largest. A technician can disable them and cancel their orders.

## Rules that must always hold

### Who may do what
- Nobody gets in without an invitation. A visitor sees nothing.
- A **researcher** sees every variety and lot, and only their own orders. Of other people's orders they learn only how much seed those take from each lot.
- An order is in the name of whoever placed it, and only they can change what it asks for.
- A **technician** can also see every order, move it to another lot, cancel it, and invite or disable researchers. Only a technician can weigh or pack an order, or change a variety or a lot.
- A **manager** can do all that a technician can, and gives out the roles.

### Packets
- A packet weighs the plot's area × the live seeds wanted per m² ÷ (seeds per gram × germination), rounded up to a whole gram. Each packet is rounded by itself, so no plot gets too few live seeds, and none gets a spare gram.
- All of an order's packets of one variety come from a single lot, which is a lot of that variety.
- A new test changes the weights of open orders only. Once an order is packed or canceled, its plots, lots and weights never change.
- An order is packed at the weights that each lot's latest test gives. Packing from a screen that shows any other weights is refused.
- A packed order keeps the germination and the seeds per gram that its lots had then.
- An order is packed whole, and only once.

### Seed
- No gram is promised twice. The orders that fit on a lot never need more than it holds.
- An order is only placed, changed or moved onto a lot that has room for it.
- An order never grows into seed that another holds. It joins a lot's line at the back, and keeps its turn for as long as it stays there.
- An order that no longer fits can't be packed.
- Only a technician can make or clear a tick, so a variety that's ticked off can't be taken out of its order.
- Packing takes from each lot exactly what the packets weigh, and a lot never holds less than nothing.
- A lot's weight is what its history adds up to, and its history is never rewritten.
- A lot's germination is that of its most recently dated test.

## Other rules
- Plots are given as length × width, to the centimeter. Germination is a percentage with at most one decimal.
- Of two tests with the same date, the one entered last counts, which is how a typing mistake is corrected. A test with an earlier date goes in the history and changes nothing else. A test can't be dated in the future.
- A lot that tests at 0% fills no order.
- A lot that's short takes no new orders until its short ones are moved, reduced or canceled. Until then, the orders that fit on it can't grow there.
- A closed lot takes no new orders, and still serves those that it has.
- When an order is changed, each variety keeps its lot and its place in line if it still fits there, and otherwise goes to the back of another lot's line. A variety that's short with nowhere to go may be left as it is.
- If an order's weights change after a technician has seen them, they're told which varieties changed and what those were, and can't go on until they've answered. The page remembers what they saw until it's reloaded.
- A technician may tick off each variety as they weigh it. If its weights change afterward, the order can't be packed until that tick is renewed or cleared.
- An order can't be given a sowing date that has passed. One whose date passes stays open, and is marked as late.
- Until an order is packed, its labels leave the lot and the weight blank, so that nobody weighs from outdated paper.
- Correcting a lot's weight or its seeds per gram affects its open orders just as a test does.
- A reweighing is stopped once if the lot's weight has changed since its screen was opened, since the reading may include seed that has left.
- A lot's variety can't be corrected. A lot that was entered under the wrong one is weighed down to nothing, given another code, and entered again. Its open orders stay on it, and are short.
- Correcting a variety's name or a lot's code shows everywhere, even on packed orders.
- An order has up to 200 varieties, each with up to 20 kinds of plot, and up to 1,000 plots of each kind. A plot's side is at most 100 m.
- The server doesn't know the station's time zone, so a date counts as today while it's today anywhere.
- Nothing is deleted. An order is canceled, and a lot is closed or weighed down to nothing.
- No two varieties have the same name, and no two lots the same code, whatever their case.
