# Beds That Remember

A web app for a community garden, in which each bed's planting history passes from one gardener to the next and limits what can go there.

- **Garden** is the map for any year. Pick a plant family, and it shades each bed as open, resting, or about to spoil someone's plan.
- **My beds** sets a gardener's years side by side, to plan crops and record what really grew. It flags any plan that has been blocked.
- **Each bed** has a chart of its crops and rests, and **History** searches them all.
- **The coordinator** draws and assigns the beds under Manage, sets rest periods under Families, and corrects finished years on the bed itself.

NOTES.md has the rules, and the questions that the brief left open.

## Starting it
It's written in Stet. Its tests and `stet run --watch` need Node 22.15 or later.

    ADMIN_EMAIL=you@example.com ADMIN_PASSWORD='choose a long one' stet run --watch

Open http://127.0.0.1:8081 and sign in with those, as the coordinator. Draw the beds and set the time zone, invite the gardeners or let in those who join, and assign the beds. `stet run` prints the mail that it would send. The server also starts with no settings, but nobody is let in until it has a coordinator. Coordinators can appoint, demote and disable each other.

    stet prove --thorough
    stet test --thorough --scripts
    stet accept    # after changing a saved type

Start reading at src/records.stet for the data, src/rotation.stet for the rule of rest, src/access.stet for who may do what, and src/planting_rules.stet for what every change must keep. The page is in site/src/. The tests in src/scenes/ use it as several people, and `BusyGarden()` gives `stet eval src/main.stet` a garden to take screenshots of.

## What's proved, and what's tested
Proved for every mutation, and checked again as each is saved:
- Only the coordinator changes the layout, the assignments, the rest periods or the list of crops.
- A gardener changes crops only in a bed that's theirs for that year, and never in a finished year.
- The coordinator makes plans only for their own beds.
- No crop is planned or planted while its bed rests from its family, whoever grew the earlier one. The one exception is the coordinator's record of what really grew.
- A gardener can't erase a crop that someone else recorded as planted.
- Nothing is recorded as planted in a year that hasn't begun.
- A listed correction is never edited or removed.

Those proofs take three things from code that's only tested: which year it is in the garden, which family a crop is in, and which rest the coordinator has set.

Proved of the functions that decide:
- A bed is closed to a family just when that family was there too recently, and the crop that's blamed is the last one.
- The list of plans that a crop would spoil misses none that it newly blocks, and has none that could still be planted. Showing that list, and refusing the crop until it's accepted, is only tested.
- The rules of tenure and rest never stop a gardener adding this year's crop, or a later plan, to their own rested bed. That it's then saved is only tested.

Checked on every change, but not proved: beds don't overlap, and each change to a finished year is listed.

Tested: that strangers see nothing and gardeners see no email addresses, that a bed with a history can't be deleted, all that the page shows, and what happens in races, lost replies, crashes and restarts. The largest garden tried has 200 beds and 6,000 crops.

## Stet's parts
The page uses the look, data_table, zoomable, icons, avatar, dialog, toasts, tabs, menus and combobox. It leaves these, which might have fitted:
- sortable puts rows in order, and beds are placed freely on a grid.
- zoomable is on the map, but not on the drawing board, where a drag has to draw.
- panes would let people resize the panel beside the map, which has to move below it on a phone instead.
- tooltips need a pointer or a keyboard, and gardeners are often on a phone, so reasons are written out.
- shortcuts is for a screen's commands, and the only keys here are the arrows on a focused bed.

## Putting it online
Stet's pages are experimental, and `stet doc KNOWN.pages` lists their known bugs.

For a hosting service, run `stet release --verify --target x86_64-linux-gnu` and then `stet deploy docker`, which adds a Dockerfile and out/backup. Ship everything in out/, and give it these settings. `stet doc DEPLOY BACKUPS` has the rest.
- HOST=0.0.0.0 serves other machines, and PORT is 8080 by default. HOSTS lists the names that people call it by, separated by commas, such as notes.example.com or a router's nas.lan or nas.fritz.box. The server refuses any other, apart from an address or a local name such as localhost.
- STET_BEHIND_PROXY=https says that a proxy in front of it handles TLS. With no proxy, as on a local network, set it to `none`. Passwords and cookies then travel unencrypted.
- DATA is the folder that it saves in, which has to be on a disk that lasts. After the first start, set DATA_THERE=1, so that it won't start empty if that disk is missing. Back it up with `out/backup --from FOLDER --to NEW_FOLDER`, and never with cp.
- ADMIN_EMAIL and ADMIN_PASSWORD add a coordinator. Use an address that's yours, since its mail can reset the password. If no coordinator can sign in, a new address adds another.
- SMTP is the mail relay's HOST:PORT, and SMTP_LOGIN is user:password@HOST if it needs a login. MAIL_FROM is the sender's address, and SITE_URL is where a mail's links lead.
