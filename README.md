# Seed Packets

A web app for a turfgrass breeding station. Researchers order varieties by plot size, number of plots and live seeds per square meter. The app chooses a lot for each variety, and works out every packet's weight from that lot's latest germination test. Technicians keep the lots, weigh out and label the packets, and see which open orders no longer fit after a poorer test. NOTES.md has the rules, and the questions that the brief left open.

## Starting it

    ADMIN_EMAIL=you@example.com ADMIN_PASSWORD=a-long-password stet run --watch

Open http://127.0.0.1:8081 and sign in as that manager. Add a variety and a lot, and invite people under People, which is the only way to join. With no mail settings, their links are printed in the terminal. A manager can demote or disable any other manager. This and `stet test` need Node 22.15 or later, and a few of the tests need Chromium.

## What's proved

`stet prove` shows these for every input:

- A packet's weight is the least whole number of grams that has the live seeds that its plot needs, and a poorer test never makes it lighter.
- When a lot is shared out, no gram is promised twice, and an order fits exactly when the earlier ones leave enough for it. Gathering a lot's open orders and putting them in line is only tested.
- Of the lots on offer, one is chosen whenever any can fill all of a variety's packets. It's the order's own lot if that can, and otherwise one of the oldest harvest. Which lots are on offer, how much room each has, and how ties are settled are only tested.
- `pack` succeeds only if the weights that the screen sent are today's. That the screen draws the weights that it sends is only tested.
- Only a trial's owner or a technician can open the saved row that has its name, date and note.

It shows these for every change that the server can make:

- An order is packed at the weights that its lots' saved tests give, and only by a technician.
- A packed or canceled order's saved rows never change, and an order stays in its owner's name.
- Only a technician changes a variety or a lot, and an older test never replaces a newer one.
- A lot's weight is what its history adds up to, and that history is never rewritten.

An order has one lot for each variety, and a lot's weight can't be negative, because the saved types can hold nothing else.

## What's checked or tested

These aren't proved, but are checked on every change, which isn't saved if it breaks one: a variety's lot is of that variety, an order only goes on a lot with room for it, packing takes just the seed that the order holds, only an order's owner changes its plots, and only a technician ticks a variety off.

The rest is only tested, with `stet test --scripts`. That includes all that the screens show, that researchers can't see each other's orders, outdated screens, races, lost replies and crashes, and the largest order that's allowed.

## Finding your way

- share/ has the arithmetic and the choice of a lot, which the server and the order form both use.
- src/ is the server. Start with seed.stet and order.stet for what's saved, state.stet for the rules, and access.stet for who may do what. The .tests files are beside what they test.
- site/ is the page, which starts in site/src/app.stet.
- After changing a saved type, run `stet accept` and commit saved/.

The lists of orders, lots and varieties use extra/data_table. An order's packets, a lot's line and history, and the starter's People screen are cards and plain lists instead, since their order is fixed and their rows hold notices or buttons. A species is suggested by the browser's own datalist and not by a combobox, since it's free text with seven hints.

## Putting it online
Stet's pages are experimental, and `stet doc KNOWN.pages` lists their known bugs.

For a hosting service, run `stet release --verify --target x86_64-linux-gnu` and then `stet deploy docker`, which adds a Dockerfile and out/backup. Ship everything in out/, and give it these settings. `stet doc DEPLOY BACKUPS` has the rest.
- HOST=0.0.0.0 serves other machines, and PORT is 8080 by default. HOSTS lists the names that people call it by, separated by commas, such as notes.example.com or a router's nas.lan or nas.fritz.box. The server refuses any other, apart from an address or a local name such as localhost.
- STET_BEHIND_PROXY=https says that a proxy in front of it handles TLS. With no proxy, as on a local network, set it to `none`. Passwords and cookies then travel unencrypted.
- DATA is the folder that it saves in, which has to be on a disk that lasts. After the first start, set DATA_THERE=1, so that it won't start empty if that disk is missing. Back it up with `out/backup --from FOLDER --to NEW_FOLDER`, and never with cp.
- ADMIN_EMAIL and ADMIN_PASSWORD add a manager. Use an address that's yours, since its mail can reset the password. If no manager can sign in, a new address adds another.
- SMTP is the mail relay's HOST:PORT, and SMTP_LOGIN is user:password@HOST if it needs a login. MAIL_FROM is the sender's address, and SITE_URL is where a mail's links lead.
