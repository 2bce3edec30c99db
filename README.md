# Seed Packets

A web app for a turfgrass breeding station. Researchers order varieties by plot size, number of plots and live seeds per square meter. The app chooses a lot for each variety, and works out every packet's weight from that lot's latest germination test. Technicians keep the lots, weigh out and label the packets, and see which open orders no longer fit after a poorer test. An order can have a field plan, which shuffles its plots into blocks and numbers each packet by its plot, with a map, labels and a field book. Its owner can swap two plots on the map, and the paper gives each change a revision. NOTES.md has the rules, and any open questions.

## Starting it

    ADMIN_EMAIL=you@example.com ADMIN_PASSWORD=a-long-password stet run --watch

Open http://127.0.0.1:8081 and sign in as that manager. Add a variety and a lot, and invite people under People, which is the only way to join. With no mail settings, their links are printed in the terminal. A manager can demote or disable any other manager. This and `stet test` need Node 22.15 or later, and a few of the tests need Chromium.

## Limits

- A technician is warned when an order's weights or plot numbers differ from any that its screen, labels or map have shown them. That's kept in their browser until they answer or sign out, so another browser knows nothing of it. Nor is a printout or a field book tracked once the warning has been answered.
- A reweighing is stopped once if the lot's weight has changed since its screen first showed it in that tab. A stop, the technician's own reweighing or a reload starts afresh, as does a new tab, so weigh the lot after those and not before.
- A plot can't be taken out of use. Its packet can be swapped with an empty plot of its block, if there is one, but a late entry may then take the plot again.

## What's proved

`stet prove` shows what follows, and it's all about the server. What the screens, the paper and the field book show, and what a form or a button sends, is only tested. The page does share three proved things with the server: the arithmetic, the choice of a lot, and the test of whether an order fits its blocks. No proof rules out a panic, and all take the store and the sign-in on trust.

A *tick* is a technician's mark that a variety's packets have been weighed. A lot's *line* is its open orders, and an order's *turn* says when it joined that line. What a technician can do, a manager can too.

**Packets and lots**

- A packet's weight is the least whole number of grams that has the live seeds that its plot needs, and a poorer test never makes it lighter.
- A lot's line has each of its open orders once, at the weights that its latest test gives. Those that are ticked off from that lot come first, and then the others, each in the order of their saved turns. No gram is promised twice, and an order fits exactly when those ahead of it leave enough for it. Seed that's still in the packets of a short or moved variety counts as back in its lot, so it can be promised again.
- Whether a variety that's ticked off from its lot fits doesn't depend on any that isn't.
- For new or changed plots, a lot is chosen whenever any lot of the variety has room. It's the order's own lot if that has room, and otherwise one of the oldest harvest. Three things are only tested: how ties are settled, that the order is saved on that lot and not another with room, and that it gets all the room that it should on a lot that's short.
- An order that's placed or changed is saved with just the plots that were asked for. A variety whose plots aren't changed keeps its lot, its turn and its tick.
- A variety is ticked off, or an order packed, only if the screen sent today's weights. A tick also needs today's plot numbers.
- A tick is cleared only if the screen sent that tick's lot and weights.
- A reweighing is saved only if the page sent the lot's present weight. Any count of its changes that the page sent has to be the present one too. The counting is only tested.

The screen updates itself, so the last three don't show that anything was weighed or labeled from today's figures. For that, the page remembers what it has shown a technician, as "Limits" says, and warns or stops them. That's only tested.

**Field plans**

- An order's screen is sent, for each kind of plot, just the numbers that the saved plan gives that kind, each once.
- A draw has the next number and the blocks that were asked for, and removing a plan leaves none. Changing an order isn't a draw, and doesn't remove its plan.
- A swap succeeds only if both numbers are on the map, and the page sent the plan's present draw and revision. Each of the two plots then has what the other had, the revision goes up by one, and no other plot, plan, order or lot changes. If it's refused, or they hold the same thing, nothing changes.
- An order is found to fit its blocks exactly when every count divides by the number of blocks, and no block would have over 999 plots.

That the shuffle is fair, and that a late entry takes the lowest unused numbers, are only tested. Each draw or change seeds its shuffles with 64 random bits.

**Every change that the server can make,** including any that's added later

- An order that's placed, changed or moved only asks for seed that no other order holds, and a closed or short lot takes no new order. An order keeps its turn for as long as it stays on a lot. Once there's enough for a short order, it can still take the seed of one that's served after it.
- A variety's packets come from a lot of that variety. It changes lot only when its plots are changed, or by a move, which leaves the order open and doesn't touch its trial or its other varieties. That a move goes only to the lot that was accepted is only tested.
- An order is packed only by a technician, only if it fits, and only if each variety was already ticked off at just the weights that it's packed at, with a tick that isn't outdated. It's saved with its lots' germination and seeds per gram, and the weights that those give. Each of those lots loses just what its packets weigh.
- A packed or canceled order never changes, though a corrected variety name or lot code shows on it.
- An order stays in its owner's name, and only they change what it asks for.
- Only a technician makes or clears a tick, and a variety that's ticked off stays in its order. A tick isn't replaced by one from another lot. An order with a tick isn't canceled.
- A change to a variety's lot or packets leaves its tick outdated, even if they're changing back, and no other change outdates one. It's only made good again by a technician, in a change that touches no lot or trial, and leaves those packets as they are. That only pressing "Weighed" makes such a change is tested.
- In a plan, every block has an equal share of the packets for each kind of plot, and no other packets, so each packet has exactly one plot.
- Only an order's owner changes its plan, and not once it's packed or canceled. A variety that's ticked off keeps its plot numbers, though its sizes and rates can still be changed.
- Any other variety gets new plot numbers only by a change to its counts, a new draw, or a swap of two plots in one block.
- A new draw has no revision. After that, a change adds one revision if it alters any plot's variety, size or rate, or fills or empties one, and otherwise none. So two maps of an order with the same draw and revision have the same variety, size and rate in every plot. A packet's lot and weight may still differ, as may a name that's been corrected. This doesn't cover paper from before revisions were counted.
- Drawing or removing a plan touches no order, lot or variety, and so no turn or weight.
- Only a technician changes a variety or a lot, and neither is ever removed.
- A lot's germination is that of a test in its history, and no test there has a later date. Of two tests with one date, the last one entered counts. That's proved of entering a test, and checked on every other change.
- A lot's weight is what its history adds up to, and that history is never rewritten.

An order has one lot for each variety, no two packets share a plot number, and a lot's weight can't be negative, because the saved types can hold nothing else.

**What's accepted** (src/accepting.stet)

- A new order isn't refused if its sowing date hasn't passed, it lists each variety once, and each has a lot with enough free seed. When a date has passed is only tested.
- If an open order fits and is all ticked off, with no tick outdated, a technician is sent it as ready to pack, and packing it at the weights that they were sent isn't refused.

Either could still be stopped by the checks under "What's checked or tested". That it isn't is only tested, as is the acceptance of a change, a move, a tick, a clearing, a cancellation, a draw, a swap or a plan's removal.

**What's private** (src/privacy.stet)

- A researcher can tell that someone else's order exists and, on each lot, its turn, its total grams and whether it's ticked off from that lot. Nothing else about it, such as its plots, packet weights, field plan, trial or owner, makes any difference to what they're told, or to what's saved for their own order. That holds when they read orders, lots and varieties, when they place, change, move or cancel an order, and when they draw or remove a plan or swap plots.
- A lot's history shows a researcher how much was packed, when and by whom, but not for which order.
- Only a trial's owner or a technician can open the saved row that has its name, date and note.

The first covers only the calls that are listed in that file, and not how long they take or the checks in the next section. The map, the labels and the field book are made from what the order's screen is sent. That they refuse other researchers is only tested.

## What's checked or tested

These aren't proved of every change, but are checked on each, which isn't saved if it breaks one:

- An order that's new to a lot gets its last turn. That rests on the store's new ids sorting after its old ones.
- Once an order has been placed, moved or resized, it fits. Unless it shrank, so does each order that fitted on that lot before. One on a lot that it left may not. (It's proved of a single line that growing into what's left, or joining at the back, hurts nobody.)
- Only staff set someone else's name, and no two varieties or lots share a name or a code.

A new release also checks the rows that it finds against `State.invariants`, which has the facts that the proofs assume of them.

The rest is only tested, with `stet test --scripts`. That includes all that the screens show, the grams in a lot's ticked packets, signing in and roles, outdated screens, races, lost replies and crashes, and the largest order and plan that are allowed. test/largest_form.py times the form on the largest order in Chromium, and slow/largest_new_order.py, which is run by hand, types one in from nothing. src/agreement.tests takes random steps on the real server and on a plain model of NOTES.md, and compares every lot, order and plan, and each acceptance or refusal. src/warnings.tests changes an order at random while a technician works from its screens in two tabs, and src/reweighing.tests does the same to a lot.

## Finding your way

- share/ has the arithmetic, the choice of a lot and the numbering of plots, which the server and the page both use.
- src/ is the server. Start with seed.stet, order.stet and plan.stet for what's saved, state.stet for the rules, and access.stet for who may do what. waiting.stet, accepting.stet and privacy.stet are only for proofs. The .tests files are beside what they test.
- site/ is the page, which starts in site/src/app.stet.
- After changing a saved type, run `stet accept` and commit saved/. An earlier release refuses data that has revisions or ticks marked as outdated, if it's from before those, so going back takes a backup.

The lists of orders, lots and varieties use extra/data_table. An order's packets, a lot's line and history, and the starter's People screen are cards and plain lists instead, since their order is fixed and their rows hold notices or buttons. The map is a grid of plots and not a data table, since it's for paper and mustn't be sorted or filtered. It and the labels use that package's pagination. Plots aren't swapped with extra/sortable, since its move shifts every plot in between, but the arrow keys come from widgets/list_keys. A large order's form folds its varieties, and isn't a long list that draws only the rows in sight, since the browser's Find would draw all of its fields. A species is suggested by the browser's own datalist and not by a combobox, since it's free text with seven hints.

## Putting it online
Stet's pages are experimental, and `stet doc KNOWN.pages` lists their known bugs.

For a hosting service, run `stet release --verify --target x86_64-linux-gnu` and then `stet deploy docker`, which adds a Dockerfile and out/backup. Ship everything in out/, and give it these settings. `stet doc DEPLOY BACKUPS` has the rest.
- HOST=0.0.0.0 serves other machines, and PORT is 8080 by default. HOSTS lists the names that people call it by, separated by commas, such as notes.example.com or a router's nas.lan or nas.fritz.box. The server refuses any other, apart from an address or a local name such as localhost.
- STET_BEHIND_PROXY=https says that a proxy in front of it handles TLS. With no proxy, as on a local network, set it to `none`. Passwords and cookies then travel unencrypted.
- DATA is the folder that it saves in, which has to be on a disk that lasts. After the first start, set DATA_THERE=1, so that it won't start empty if that disk is missing. Back it up with `out/backup --from FOLDER --to NEW_FOLDER`, and never with cp.
- ADMIN_EMAIL and ADMIN_PASSWORD add a manager. Use an address that's yours, since its mail can reset the password. If no manager can sign in, a new address adds another.
- SMTP is the mail relay's HOST:PORT, and SMTP_LOGIN is user:password@HOST if it needs a login. MAIL_FROM is the sender's address, and SITE_URL is where a mail's links lead.
