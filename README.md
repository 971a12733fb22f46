# Beds That Remember

A web app for a community garden, in which each bed's planting history passes from one gardener to the next and limits what can go there.

- **Garden** is the map for any year. Pick a plant family, and it shades each bed as open, resting, or about to spoil someone's plan.
- **My beds** sets a gardener's years side by side, to plan crops and record what really grew. It flags any plan that has been blocked.
- **A crop can stay** past December if it's overwintering or perennial. It's shown in each later year, which has a result and a note of its own. The calendar button beside it clears it or keeps it longer.
- **Each bed** has a chart of its crops and rests, and a list of its corrections. Each gives its author's name and role as they were then, so it doesn't tell namesakes apart. **History** searches every bed's crops.
- **The coordinator** draws, splits and assigns the beds under Manage, sets rest periods and crops' kinds under Families, and corrects finished years on the bed itself.
- **A split bed** leaves its gardeners and crops with the first part. The second is the same soil, so it rests after the crops of earlier years, whenever they're recorded, and after this year's that had been recorded as grown. The app can't know whether a plan is in the ground, so this year's plans rest only the first part unless they're recorded before the split. The form names them.

NOTES.md has the rules.

## Starting it
It's written in Stet. Its tests and `stet run --watch` need Node 22.15 or later.

    ADMIN_EMAIL=you@example.com ADMIN_PASSWORD='choose a long one' stet run --watch

Open http://127.0.0.1:8081 and sign in with those, as the coordinator. Draw the beds and set the time zone, invite the gardeners or let in those who join, and assign the beds. `stet run` prints the mail that it would send. The server also starts with no settings, but nobody is let in until it has a coordinator. Coordinators can appoint, demote and disable each other.

    stet prove --thorough
    stet test --thorough --scripts
    stet accept    # after changing a saved type

Start reading at src/records.stet for the data, src/rest/ for the rule of rest, src/inheriting.stet for the rests that a split passes on, src/access.stet for who may do what, src/saving.stet for the warnings, and src/planting_rules.stet, src/stay_rules.stet and src/report_rules.stet for what every change must keep. The page is in site/src/. The tests in src/scenes/ use it as several people, and `BusyGarden()` gives `stet eval src/main.stet` a garden to take screenshots of.

## What's proved, and what's tested
A crop's *stay* is the years that it stands in its bed. Its *grower* had the bed, and its *recorder* entered it. A *listed change* appears in the bed's corrections, and a *listed crop* is one that gardeners can pick.

**Proved of every change,** and checked again as each is saved:
- Only the coordinator changes the layout, the assignments, the rest periods, the list of crops, their kinds or someone else's name. Nobody takes "You" or "Someone" as a new name.
- A gardener adds, removes or reports on a crop only in a bed that's theirs for that year, and never in a finished year. No change reopens one.
- A gardener changes a stay only if they have the bed this year, or in the crop's first year if that's still to come. That never changes what stood in a finished year.
- A new or changed stay suits the crop's kind. The exceptions are clearing a crop, keeping a perennial through this year, and the coordinator's corrections to what isn't a plan.
- No stay of over a year runs into a retired year, and no bed is retired from a year that a crop stands in. The coordinator can still record a one-year crop in a retired bed.
- The coordinator makes plans only for their own beds.
- No crop is planned or planted to start while its bed rests from its family, whoever grew the earlier one, and even if the rest is inherited. The one exception is the coordinator's record of what really grew.
- Which beds a bed's ground came from, and which crops had grown when it was split off, are saved only as it's made. Nothing changes them, apart from deleting the bed or removing one of those crops.
- A grown crop spoils just the plans, in any part of a split bed, that someone had to be warned of when it was recorded or kept for longer. Reporting on it doesn't change which.
- A new crop is in a bed that exists, and has the family that it's listed under. Listing a crop leaves no bed that has it under another family. Only the coordinator changes a saved crop's family, and only to the listed one.
- Nothing is recorded as planted in a year that hasn't begun, and no crop is added more than four years ahead.
- A crop's recorder is whoever last entered it as planned, planted or never planted. A gardener can't erase a crop that someone else recorded as planted.
- A crop's grower is whoever had the bed when that was entered. It otherwise changes only along with a finished year's gardener.
- These are listed, under their bed and year: a change to a finished year's crops or gardener, a change to the crops in someone else's bed, and a record that breaks a rest. A change to a crop that stands for several years is listed under just one. Deleting a bed drops its assignments without listing them.
- A change of stay is listed, before and after, if it's to a grown crop that someone else recorded, if it changes which finished years the crop stood in, or if it's made in someone else's bed.
- A later year of a crop takes a report only if the crop grew and that year has begun. If anyone but the first to report rewrites it, that's listed in full, before and after.
- A report is dropped just when the crop no longer counts as grown in that year. The bed then lists its result and its whole note.
- Whoever removes a grown crop, or turns it to planned or never planted, the bed lists the crop, its result and its whole note.
- Any other change to a grown crop by someone other than its recorder is listed, and a result or a note that changed is given in full, before and after.
- A correction saves who made it, with the name and role that they had, and when. It's never edited or removed. A gardener's is for their own bed, in a year that isn't finished.
- No bed is drawn or moved onto another, a bed with crops or corrections isn't deleted, and the time zone is a real one.

Those proofs are about changes, and say nothing of rows that an earlier release saved.

**Proved of a split:**
- Each square of the bed is in just one of the two parts, and no other square is in either. The first is the left or top one, with the squares that were asked for.
- The first part changes only in size. The second has the name that was given and the same note. No other bed changes, and nor does any assignment, crop, report or correction.
- A coordinator's split succeeds just when the bed still has the place and size that the form sent, isn't retired, leaves each part a square, and no bed has the new name. This assumes that the bed is inside the garden and overlaps no other.
- A refused split changes nothing.
- The first part rests just as the bed did.
- The second part rests in full after each crop that was already recorded as grown, counting a standing crop only through this year.
- It also keeps the rests that the bed had inherited. In this year and earlier ones, it rests whenever the bed did.
- At any later time, a grown crop rests both parts in full if it began before the split's year, however late it was recorded. So does one that had grown at the split, whenever it's recorded as grown again. Each counts in the second part through the year of the split, and in any part that's split off that.

These are only tested: that such a crop, while it's a plan, rests the second part just when it rests the first; that the second part inherits nothing more, and its crops never rest the first; that removing a crop frees it; and that the form names this year's plans, and sends the bed as it was when it opened.

A bed that an earlier release split keeps the crops that it inherited then. A crop that's recorded in the first part afterward doesn't rest it, so record that in both.

**Proved of the warnings:**
- Saving a crop or its stay never blocks a plan for this year or later, in any bed, unless the person has accepted a warning that names that plan's crop and year, and its bed if that's another.
- The server asks for a warning of each plan of that family within the crop's stay and the rest after it, and of no others. In another part of a split bed, that goes by as much of the stay as counts there.
- Recording a crop as planted, or keeping a grown one for longer, needs those warnings even if the plans were blocked already.

That doesn't cover the coordinator's changing a rest, or listing a crop under another family. Nor does it cover removing, undoing or shortening a crop, after which a plan that it had spoiled counts again. Each of those can block a plan with no warning.

These claims are on the two functions in src/saving.stet that save a crop, and not in `State.rules`. A third such function would need them too.

**Proved of corrections, listing and retiring:**
- Whatever its author is called now, the words for who made a correction begin with the name and role that were saved with it. That the bed's page gives those words, and any new name, is only tested. A correction from an earlier release has neither, so it follows its author's present name.
- Listing a crop takes no plan or record from a family unless the call says that this was agreed to. That the page asks first, and counts the beds, is only tested.
- A bed retires from this year, or from the one after a gardener's year or a standing crop's last. One that's retired already keeps its year. That it waits for its last gardener is only tested.

**Proved of the map that the server sends:**
- A bed is marked as resting from a family just when that family stood there too recently, grown or planned. That counts every year of a stay, and what the bed inherited. It leaves out a plan while a grown crop that spoiled it still blocks it.
- "Opens in 2030" is the first year that the bed isn't resting, for years up to 9999. "Until cleared" means that it's resting in every year to come.
- A crop that's recorded as grown rests its bed in full after each year that it stands, even if it broke a rest. So does any plan that isn't blocked.
- Its warnings are the very ones that the server asks for, for a crop of one year. So are the warnings that come with each stay that the dialogs offer.
- A gardener can plan a listed crop in their own bed, or plant it this year, just when the map doesn't mark it as resting and they accept the warnings shown. That's for a one-year crop that the bed doesn't already have that year, up to four years ahead.

**Proved of what's accepted,** since refusing everything would keep the rules too:
- Adding a crop succeeds just when the rules allow it, and saves the crop, status, note and stay that were sent.
- A removed crop is gone, and a changed stay is the one that was sent.
- After an edit to a crop or a report, the reply gives the status and note that were saved. That those are the ones that were typed is only tested.
- The coordinator always has permission to remove a crop, to record what grew in a year that has begun, and to give a grown crop any stay.
- In their own bed and an unfinished year, a gardener always has permission to report on what's planted, drop a plan, undo their own record, plant this year's plan unless it's blocked, and give a plan any stay that suits its kind.
- This year's gardener always has permission to clear a standing crop, or report on a grown one. They may keep either, or last year's grown crop, for as long as its kind allows.

It's only tested that a permitted change then goes through, unless it lacks a warning or runs into a retired year, and that it leaves other crops alone.

**Where those proofs stop:**
- The year is proved to be the one on the garden's clocks, but each zone's offset comes from Stet's database. The exact midnight is tested in nine zones, and that a year ends just once in all of them.
- A family's rest is proved to be the one that the coordinator set, or else its usual one. The usual rests and the common crops are plain lists. That each listed crop can be found, that it begins with the right kind, and that the easily confused ones are in the right family, is only tested.
- Two lookups are only tested: whether a bed already has a crop that year, and whether a stay would reach a retired year. A slip in either could refuse a crop that should be accepted, and the proofs would still pass.
- They trust sign-in for who is calling, the server's clock for the time, src/roles.stet for each role's rank, and Stet's store.
- They end at the server's reply. That the page draws the shading, and shows a warning before accepting it, is only tested.

**Checked on every change, but not proved:** a bed starts each crop once a year, and the list has each crop once.

**Only tested:**
- That strangers and newcomers see nothing, and gardeners see no email addresses, even through a refusal.
- Which beds are on the map, which years a crop is shown in, who is said to have the bed during a stay, whose name is in a warning, and the reason that the map gives for a rest.
- A correction's wording, apart from the crop, results and notes that it quotes. That none is listed needlessly or twice, and that correcting a finished year's gardener credits them with its crops.
- The choices that the dialogs offer, their notice that a change will be listed, the flags on blocked plans, namesakes' addresses, and all else that the page shows.
- Which names count as the same. Every invisible character is tried in "You" and "Someone". Letters of other alphabets that look alike aren't matched.
- Who may be given a bed, and letting people in.
- Races, lost replies, crashes and restarts. The largest garden tried has 200 beds and 6,000 crops, and a perennial in each bed since 1900. Each bed is then split, and given a late record that spoils a plan in its other part.

src/scenes/random_years.tests has three people garden at random for three years, and compares the server with a plain model that shares none of its logic.

## Limits
- A standing crop is taken to leave the second part of a split bed in the year of the split.
- Deleting the second part loses its rests.
- Removing a crop, or setting a longer rest, can block a plan with no warning. So can undoing a crop or shortening its stay, since a plan that it had spoiled then counts again.
- Moving a bed can undo another coordinator's resize of a moment before.
- The plans of someone who has left rest the bed until someone removes them.
- A new time zone can finish the year, with no question.
- A crop that's recorded this year before its bed is assigned has no grower.
- By a direct call, the coordinator can keep a crop past 9999.
- Some names that are wholly invisible are accepted, and letters of other alphabets that look alike aren't matched.

## Stet's parts
The page uses the look, data_table, zoomable, icons, avatar, dialog, toasts, tabs, menus, combobox and drafts. It leaves these, which might have fitted:
- sortable puts rows in order, and beds are placed freely on a grid.
- zoomable is on the map, but not on the drawing board, where a drag has to draw. On a small screen the map scrolls sideways inside it, since starting zoomed in would stop a swipe from scrolling the page.
- panes would let people resize the panel beside the map, which has to move below it on a phone instead.
- tooltips need a pointer or a keyboard, and gardeners are often on a phone, so reasons are written out.
- shortcuts is for a screen's commands, and the only keys here are the arrows on a focused bed.

## Putting it online
Stet's pages are experimental, and `stet doc KNOWN.pages` lists their known bugs.

For a hosting service, run `stet release --verify --target x86_64-linux-gnu` and then `stet deploy docker`, which adds a Dockerfile and out/backup. Ship everything in out/, and give it these settings. `stet doc DEPLOY BACKUPS` has the rest.
- HOST=0.0.0.0 serves other machines, and PORT is 8080 by default. HOSTS lists the names that people call it by, separated by commas, such as notes.example.com or a router's nas.lan or nas.fritz.box. The server refuses any other, apart from an address or a local name such as localhost.
- STET_BEHIND_PROXY=https says that a proxy in front of it handles TLS. With no proxy, as on a local network, set it to `none`. Passwords and cookies then travel unencrypted.
- DATA is the folder that it saves in, which has to be on a disk that lasts. After the first start, set DATA_THERE=1, so that it won't start empty if that disk is missing. Back it up with `out/backup --from FOLDER --to NEW_FOLDER`, and never with cp.
- Back the data up before an upgrade. This release opens the data of earlier ones, but they can't read what this one saves.
- ADMIN_EMAIL and ADMIN_PASSWORD add a coordinator. Use an address that's yours, since its mail can reset the password. If no coordinator can sign in, a new address adds another.
- SMTP is the mail relay's HOST:PORT, and SMTP_LOGIN is user:password@HOST if it needs a login. MAIL_FROM is the sender's address, and SITE_URL is where a mail's links lead.
