# Seed Packets

This is a web app for a turfgrass breeding station. Researchers order grass seed by the plot, and the app chooses a lot and works out each packet's weight from how well that lot sprouted in its latest test. Technicians keep the lots, weigh out the packets, and see which open orders no longer fit after a poorer test. An order can also have a field plan, which shuffles its plots into blocks and gives it a map, numbered labels and a field book.

## Your first order

You need Stet, and Node 22.15 or later. Start the server from this folder:

    ADMIN_EMAIL=you@example.com ADMIN_PASSWORD=a-long-password stet run --watch

Open http://127.0.0.1:8081, and sign in with that address and password. You're the manager, so you can take every step yourself.

1. **Add a variety.** Under Varieties, press "Add a variety". Enter the name Apex and the species Tall fescue, and press "Add".
2. **Add a lot.** Under Seed lots, press "Add a lot", and choose Apex. Enter the code A1, the harvest year 2025, a weight of 1000 g, 500 seeds per gram and 80% germination. Leave the test's date as it is, and press "Add the lot".
3. **Place an order.** Under Orders, press "Order seed". Call the trial Shade trial, and choose a sowing date that hasn't passed. Type Apex in "Add a variety", and press Enter. Enter a length of 2, a width of 1.5, 4 plots and 20000 live seeds per m². Each plot wants 60,000 live seeds and a gram has 400, so the form shows **150 g** for each packet, and "600 g from lot A1". Press "Place the order".
4. **Enter a poorer test.** Follow the link "Lot A1", and press "Enter a test". If you type 45, the dialog says that the order won't fit, since it would need 1,068 g. Type 60 instead, which takes it from 600 g to 800 g, and press "Save the test".
5. **Tick it off.** Follow the link "No. 1, Shade trial". You've seen other weights, so you're warned that "Apex was 4 × 150 g from lot A1." Press "Use the new weights". The order now shows **4 × 200 g**. Press "Weighed", as you would once those packets were filled.
6. **Pack it.** Press "Mark as packed", and then "Yes, it's packed". Lot A1 has **200 g** left, and no later test changes the order.

At a real station, you'd invite researchers and technicians under People, which is the only way to join. With no mail settings, their links are printed in the terminal. A manager can do all that a technician can, and can demote or disable any other manager.

A *tick* is the mark that you made in step 5. It's *good* until that variety moves to another lot or its packets change, and then it's *outdated*. A lot's *queue* is its open orders, and an order's *turn* says when it joined that queue. NOTES.md has the rules in full.

## Limits

- A technician's warning rests on what that browser has shown them, which it keeps until they answer or sign out. Another browser knows nothing of it, and a printout or a field book isn't tracked once the warning has been answered.
- A reweighing is stopped once if the lot's weight has changed since its screen first showed it in that tab. A stop, the technician's own reweighing, a reload or a new tab starts afresh, so weigh the lot after those and not before.
- Pressing "Weighed" on a ticked variety clears its tick, even if another technician made it.
- Clearing a tick can give that seed to an earlier order.
- Seed that's still in the packets of a short or moved variety counts as back in its lot, so it can be promised again.
- An order can still grow on a closed lot.
- An unsent order stays in the browser after signing out.
- A plot can't be taken out of use. Its packet can be swapped with an empty plot of its block, but a variety that's added later may then take the plot again.
- "Draw again" throws away any swaps.
- Print gives only the 240 labels that are showing, so print each page of a larger order.
- The field book doesn't guard a name such as MAR-1 from being read as a date by a spreadsheet.

## What's proved

`stet prove` proves these things about the server, for every input. The page shares its code for weights, for choosing a lot and for fitting an order into blocks. The proofs take the store and the sign-in on trust, and don't rule out a panic.

- **Weights.** A packet has the fewest whole grams that hold its plot's live seeds, and a poorer test never makes it lighter.
- **Lots.** Only a technician changes a variety or a lot. A lot's weight is what its history adds up to, that history is never rewritten, and the lot goes by its most recently dated test.
- **Sharing the seed.** No gram is promised twice. A queue serves those that are ticked off from its lot first, and otherwise goes by turn, and an order fits just when those ahead of it leave enough. An order that's placed, changed or moved only asks for seed that no other holds.
- **Choosing a lot.** A lot is found whenever one has room. It's the order's own if that has room, and otherwise one of the oldest harvest. Three things are only tested: how ties are settled, how much room an order has on a lot that's short, and that it's saved on the chosen lot and not another with room.
- **Orders.** An order is saved with just the plots that were asked for, and only its owner changes them. Each variety comes from one lot of that variety. A packed or canceled order never changes, though a corrected name or code shows on it.
- **Ticks.** Only a technician makes or clears a tick. While a variety has one, it stays in its order and keeps its plot numbers, and the order isn't canceled. Another lot or other packets outdate the tick, nothing else does, and only a technician makes it good again.
- **Packing.** Only a technician packs an order, and only if it fits and every variety has a good tick at the latest weights. Each lot then loses just what its packets weigh.
- **Outdated screens.** Ticking and packing are refused unless the page sent today's weights, and a tick needs today's plot numbers too. Clearing a tick, reweighing a lot and swapping two plots are refused unless the page sent the present tick, weight or revision. That the page sends what the person saw is only tested.
- **Field plans.** Each packet has exactly one plot, and each block has an equal share of every kind of plot. Only an open order's owner changes its plan, and a swap changes just its two plots. Two maps with the same draw and revision have the same variety, size and rate in every plot, unless one is from before revisions were counted.
- **Acceptance.** A new order isn't refused if its date hasn't passed, it lists each variety once, and each has a lot with enough free seed. Nor is the packing of an open order that fits and has all good ticks. When a date has passed, and that the checks below stop neither, are only tested.
- **Privacy.** Of someone else's order, a researcher can tell that it exists and, on each lot, its turn, its total and whether it's ticked off from that lot. A lot's history also shows how much was packed, when and by whom. Nothing else about that order affects their replies. This covers the calls that src/privacy.stet lists, and not how long they take or the checks below.

## What's only checked or tested

Some rules aren't proved, but are checked on every change, which isn't saved if it breaks one. An order that joins a lot gets its last turn. An order that's placed, moved or resized has to fit, and unless it shrank, so does each that fitted on that lot before. Only staff set someone else's name, and no two varieties or lots share a name or a code.

Everything else is only tested, with `stet test --scripts`, and some of those tests need Chromium. That includes all that the screens, the paper and the field book show, and who may open the last two. It also includes the page's warnings, a fair shuffle, the acceptance of every other request, signing in, races, lost replies, crashes and the largest orders. src/agreement.tests takes random steps on the server and on a plain model of the rules, and compares them. src/readme.tests follows the example above. slow/largest_new_order.py types in the largest order, and is run by hand.

## Finding your way

- share/ has what the server and the page both use, such as the arithmetic.
- src/ is the server. Start with seed.stet, order.stet and plan.stet for what's saved, state.stet for the rules of every change, access.stet for who may do what, and ticks.stet for what a tick forbids. The files waiting.stet, accepting.stet and privacy.stet are only for proofs.
- site/ is the page, which starts in site/src/app.stet.
- The .tests files are named for their subjects, and share the helpers in src/station.tests. The scripts in test/ run the built server.

After changing a saved type, run `stet accept` and commit saved/. A release from before revisions or outdated ticks were saved refuses data that has them, so going back that far takes a backup.

The lists of orders, lots and varieties use extra/data_table. An order's packets, a lot's queue and history, and the People screen don't, since their order is fixed and their rows hold notices or buttons. Nor does the map, which is for paper and mustn't be sorted or filtered. Plots aren't swapped with extra/sortable, since its move shifts every plot in between. A large order's form folds its varieties, and isn't a list that draws only the rows in sight, since the browser's Find would draw all of its fields. A species is suggested by a datalist and not a combobox, since it's free text with seven hints.

## Putting it online
Stet's pages are experimental, and `stet doc KNOWN.pages` lists their known bugs.

For a hosting service, run `stet release --verify --target x86_64-linux-gnu` and then `stet deploy docker`, which adds a Dockerfile and out/backup. Ship everything in out/, and give it these settings. `stet doc DEPLOY BACKUPS` has the rest.
- HOST=0.0.0.0 serves other machines, and PORT is 8080 by default. HOSTS lists the names that people call it by, separated by commas, such as notes.example.com or a router's nas.lan or nas.fritz.box. The server refuses any other, apart from an address or a local name such as localhost.
- STET_BEHIND_PROXY=https says that a proxy in front of it handles TLS. With no proxy, as on a local network, set it to `none`. Passwords and cookies then travel unencrypted.
- DATA is the folder that it saves in, which has to be on a disk that lasts. After the first start, set DATA_THERE=1, so that it won't start empty if that disk is missing. Back it up with `out/backup --from FOLDER --to NEW_FOLDER`, and never with cp.
- ADMIN_EMAIL and ADMIN_PASSWORD add a manager. Use an address that's yours, since its mail can reset the password. If no manager can sign in, a new address adds another.
- SMTP is the mail relay's HOST:PORT, and SMTP_LOGIN is user:password@HOST if it needs a login. MAIL_FROM is the sender's address, and SITE_URL is where a mail's links lead.
