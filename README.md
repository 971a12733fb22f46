# Beds That Remember

A web app for a community garden, in which each bed's planting history passes from one gardener to the next and limits what can go there.

- **Garden** is the map for any year. Pick a plant family, and it shades each bed as open, resting, or about to spoil someone's plan.
- **My beds** sets a gardener's years side by side, to plan crops and record what really grew. It flags any plan that has been blocked.
- **A crop can stay** past December if it's overwintering or perennial. It's shown in each later year, which has a result and a note of its own. The calendar button beside it clears it or keeps it longer.
- **Each bed** has a chart of its crops and rests, and a list of its corrections. **History** searches every bed's crops.
- **The coordinator** draws, splits and assigns the beds under Manage, sets rest periods and crops' kinds under Families, and corrects finished years on the bed itself.
- **A split bed** leaves its gardeners and crops with the first part. The second inherits its rests, since it's the same soil.

NOTES.md has the rules.

## Starting it
It's written in Stet. Its tests and `stet run --watch` need Node 22.15 or later.

    ADMIN_EMAIL=you@example.com ADMIN_PASSWORD='choose a long one' stet run --watch

Open http://127.0.0.1:8081 and sign in with those, as the coordinator. Draw the beds and set the time zone, invite the gardeners or let in those who join, and assign the beds. `stet run` prints the mail that it would send. The server also starts with no settings, but nobody is let in until it has a coordinator. Coordinators can appoint, demote and disable each other.

    stet prove --thorough
    stet test --thorough --scripts
    stet accept    # after changing a saved type

Start reading at src/records.stet for the data, src/rotation.stet for the rule of rest, src/inheriting.stet for the rests that a split passes on, src/access.stet for who may do what, src/saving.stet for the warnings, and src/planting_rules.stet, src/stay_rules.stet and src/report_rules.stet for what every change must keep. The page is in site/src/. The tests in src/scenes/ use it as several people, and `BusyGarden()` gives `stet eval src/main.stet` a garden to take screenshots of.

## What's proved, and what's tested
**Proved for every mutation,** and checked again as each is saved:
- Only the coordinator changes the layout, the assignments, the rest periods, the list of crops, their kinds or someone else's name. Nobody takes "You" or "Someone" as a new name.
- A gardener adds, removes or reports on a crop only in a bed that's theirs for that year, and never in a finished year. No change reopens one.
- A gardener changes a stay only if they have the bed this year, or in the crop's first year if that's still to come. That never changes what stood in a finished year.
- A new or changed stay suits the crop's kind. The exceptions are clearing a crop, keeping a perennial through this year, and the coordinator's corrections to what isn't a plan.
- No stay runs into a retired year, and no bed is retired from a year that a crop stands in.
- The coordinator makes plans only for their own beds.
- No crop is planned or planted for a first year in which its bed rests from its family, whoever grew the earlier one, and even if the rest is inherited. The one exception is the coordinator's record of what really grew.
- Only a new bed inherits a crop. After that, the years that it inherited are only shortened to the crop's own stay, or dropped when the crop is removed or undone, or the bed is deleted.
- A crop that's recorded as grown remembers just the plans that its recorder had to be warned of, and those of each lengthening. A later report doesn't change them. Those are the plans that it spoils.
- A new crop is in a bed that exists, and has the family that it's listed under. Listing a crop leaves no bed that has it under another family. Only the coordinator changes a saved crop's family, and only to the listed one.
- Nothing is recorded as planted in a year that hasn't begun, and no crop is added more than four years ahead.
- A crop's recorder is whoever last entered it as planned, planted or never planted. A gardener can't erase a crop that someone else recorded as planted.
- A crop's grower is whoever had the bed when that was entered. It otherwise changes only along with a finished year's gardener.
- At least one correction is listed, under that bed and year, for each change to a finished year's crops or gardener, each change to the crops in someone else's bed, and each record that breaks a rest. The exception is deleting a bed with no crops or corrections, which drops its assignments. Removing a crop, or changing its stage or its stay, is listed under one year, and not each that it stands in.
- A change of stay is listed, before and after, if it's to a grown crop that someone else recorded, if it changes which finished years the crop stood in, or if it's made in someone else's bed.
- Only a grown crop's later year takes a report, once it has begun. Its recorder is the first to report, and anyone else's rewriting is listed in full, before and after. So that none is lost, a report goes just when its year does, and the bed then lists its result and its whole note.
- Whoever removes a grown crop, or turns it to planned or never planted, the bed lists the crop, its result and its whole note.
- Any other change to a grown crop by someone other than its recorder is listed, and a result or a note that changed is given in full, before and after.
- A correction names who made it, and when. It's never edited or removed. A gardener's is for their own bed, in a year that isn't finished.
- No bed is drawn or moved onto another, a bed with crops or corrections isn't deleted, and the time zone is a real one.

Those proofs are about changes, and say nothing of rows that an earlier release saved.

**Proved of a split:**
- Each square of the bed is in just one of the two parts, and no other square is in either. The first is the left or top one, with the squares that were asked for.
- The first part changes only in size. The second has the name that was given and the same note. No other bed changes, and nor does any assignment, crop, report or correction.
- A coordinator's split succeeds just when the bed has the place and size that were sent, isn't retired, leaves each part a square, and no bed has that name. That's for a bed that's inside the garden and overlaps none. A refused split changes nothing.
- The first part rests just as the bed did. The second rests whenever the bed did up to this year, after all that the bed had inherited, and in full after each year so far of a crop that grew.
- That the second part inherits nothing more, that it rests in later years after an unrecorded plan, and that undoing a crop frees it, is only tested. So is that the form sends the bed as it was when it opened.

**Proved of the warnings:**
- Saving a crop or its stay never blocks a plan for this year or later, unless the request has accepted a sentence that names that plan's crop and year. The server asks for one such sentence for each plan within the crop's stay and the rest after it, and for no others. The exception is a plan that's blocked only by a spoiled one that has come to count again.
- Nor is a crop first recorded as planted, or a grown one kept for longer, without those sentences, even if the plans were blocked already.
- This is proved of the only two functions by which a mutation can add or replace a crop, and the check is inside them. It isn't one of `State.rules`, which can't see a request, so a third such function in src/saving.stet would need the same claims.
- It doesn't cover removing a crop, or the coordinator's changing a rest or listing a crop under another family. Each can block a plan with no warning.

**Proved of the map that the server sends:**
- A bed is marked as resting from a family just when that family stood there too recently, grown or planned, counting every year of a stay and those that the bed inherited. That leaves out a plan while a grown crop that spoiled it still blocks it. "Opens in 2030" is the first year that the bed isn't resting, for years up to 9999. "Until cleared" means that it's resting in every year to come.
- A crop that grew rests its bed in full after each year that it stands, even if it broke a rest. So does any plan that isn't blocked.
- Its warnings are the very ones that the server asks for, for a crop of one year. So are the warnings that come with each stay that the dialogs offer.
- A gardener can plan a listed crop in their own bed, or plant it this year, just when the map doesn't mark it as resting and they accept the warnings shown. That's for a one-year crop that the bed doesn't already have that year, up to four years ahead.

**Proved of what's accepted,** since refusing everything would keep the rules too:
- Adding a crop succeeds just when the rules allow it. Adding, changing or removing one, changing its stay, or reporting on a later year, does what it reports to that crop. That it leaves the others alone is only tested.
- The tests of permission always let the coordinator remove a crop, or record what grew in a year that has begun. In a gardener's own bed and an unfinished year, they always let them report on what's planted, drop a plan, undo their own record, and plant this year's plan unless it's blocked. They also let the coordinator give a grown crop any stay, a plan's gardener give it any that suits its kind, and this year's gardener clear a standing crop, report on a grown one, or keep it or last year's as its kind allows. That the mutations refuse nothing more, apart from a missing warning or a retired year, is only tested.

**Where those proofs stop:**
- The year is proved to be the one on the garden's clocks, but each zone's offset comes from Stet's database. The exact midnight is tested in nine zones, and that a year ends just once in all of them.
- A family's rest is proved to be the one that the coordinator set, or else its usual one. The usual rests and the common crops are plain lists. That each listed crop can be found, that it begins with the right kind, and that the easily confused ones are in the right family, is only tested.
- They trust sign-in for who is calling, the server's clock for the time, src/roles.stet for each role's rank, and Stet's store.
- They end at the server's reply. That the page draws the shading, and shows a warning before accepting it, is only tested.

**Checked on every change, but not proved:** a bed starts each crop once a year, and the list has each crop once.

**Only tested:**
- That strangers and newcomers see nothing, and gardeners see no email addresses, even through a refusal.
- Which beds are on the map, which years a crop is shown in, who is said to have the bed during a stay, whose name is in a warning, the rest of a correction's wording, that none is listed needlessly or twice, and that correcting a finished year's gardener credits them with its crops.
- The choices that the dialogs offer, their notice that a change will be listed, the flags on blocked plans, namesakes' addresses, and all else that the page shows.
- Who may be given a bed, the year that one retires in, and letting people in.
- Races, lost replies, crashes and restarts. The largest garden tried has 200 beds and 6,000 crops, and a perennial in each bed since 1900. Each bed is then split.

src/scenes/random_years.tests has three people garden at random for three years, and compares the server with a plain model that shares none of its logic.

## Stet's parts
The page uses the look, data_table, zoomable, icons, avatar, dialog, toasts, tabs, menus, combobox and drafts. It leaves these, which might have fitted:
- sortable puts rows in order, and beds are placed freely on a grid.
- zoomable is on the map, but not on the drawing board, where a drag has to draw. On a small screen the map scrolls sideways inside it, since starting zoomed in would stop a swipe from scrolling the page.
- panes would let people resize the panel beside the map, which has to move below it on a phone instead.
- tooltips need a pointer or a keyboard, and gardeners are often on a phone, so reasons are written out.
- shortcuts is for a screen's commands, and the only keys here are the arrows on a focused bed.

## Putting it online
Stet's pages are experimental, and `stet doc KNOWN.pages` lists their known bugs.

For a hosting service, run `stet release --verify --target x86_64-linux-gnu` and then `stet deploy docker`, which adds a Dockerfile and out/backup. Ship everything in out/, and give it these settings. `stet doc DEPLOY BACKUPS` has the rest.
- HOST=0.0.0.0 serves other machines, and PORT is 8080 by default. HOSTS lists the names that people call it by, separated by commas, such as notes.example.com or a router's nas.lan or nas.fritz.box. The server refuses any other, apart from an address or a local name such as localhost.
- STET_BEHIND_PROXY=https says that a proxy in front of it handles TLS. With no proxy, as on a local network, set it to `none`. Passwords and cookies then travel unencrypted.
- DATA is the folder that it saves in, which has to be on a disk that lasts. After the first start, set DATA_THERE=1, so that it won't start empty if that disk is missing. Back it up with `out/backup --from FOLDER --to NEW_FOLDER`, and never with cp.
- Back the data up before an upgrade. This release opens the data of earlier ones, but they can't read what this one saves.
- ADMIN_EMAIL and ADMIN_PASSWORD add a coordinator. Use an address that's yours, since its mail can reset the password. If no coordinator can sign in, a new address adds another.
- SMTP is the mail relay's HOST:PORT, and SMTP_LOGIN is user:password@HOST if it needs a login. MAIL_FROM is the sender's address, and SITE_URL is where a mail's links lead.
