# Beds That Remember

This is a web app for a community garden. Soil needs a rest between crops of one plant family, so each bed's history passes from one gardener to the next and limits what can go there.

The coordinator draws the beds, splits them, assigns them each year and sets each family's rest. Gardeners plan crops for their own beds and record what really grew. The map shades the beds that are open to a family, and the app warns anyone whose choice would spoil a later plan.

## Trying it
The app is written in Stet, and this command also needs Node 22.15 or later. It saves its data in the folder data/.

    ADMIN_EMAIL=you@example.com ADMIN_PASSWORD='choose a long one' stet run --watch

Open http://127.0.0.1:8081 and sign in with that address and password. You're the coordinator, and here you'll be the gardener too. These steps take this year to be 2027, so shift the years if it's later.

1. Go to **Manage**, and press **Add a bed**. It's called Bed 1.
2. Under **Assignments**, choose Coordinator for Bed 1 in 2027 and in 2028.
3. Go to **Garden**, and choose **2028** and then **Bed 1**. Press **Add a crop**, pick Potatoes, and press **Add Potatoes**.
4. Choose **2027**, press **Add a crop**, and pick Tomatoes, which are nightshades too. You're warned: "You planned Potatoes here for 2028."
5. Set the status to Planted, tick **Go ahead anyway**, and press **Add Tomatoes**.
6. Choose **2028** and then **Nightshades**. Bed 1 is shaded as resting and says "Opens in 2031", since nightshades rest for three whole years. The Potatoes are flagged as Blocked.

For a real garden, set the time zone under Manage, and invite the gardeners or let in those who join. `stet run` prints the mail that it would send. Gardeners plan their years side by side under **My beds**, **History** searches every bed's crops, and **Families** has the rests and the list of crops.

NOTES.md has the rules, and AGENTS.md says where things are in the code. A crop's *stay* is the years that it stands in its bed. Its *grower* had the bed, and its *recorder* entered it. A change is *listed* if it appears in the corrections on the bed's page.

## What's proved, and what's tested
These commands run the proofs and the tests.

    stet prove --thorough
    stet test --thorough --scripts

**These are proved of the server:**
- Only the coordinator sets the garden up or corrects a finished year. A gardener adds, removes and reports on crops only in a bed that's theirs for that year, and can't erase a crop that someone else recorded as grown.
- No crop is planned or planted to start while its bed rests from its family, whoever grew the earlier one. The one exception is the coordinator's record of what really grew.
- Adding a crop, or changing its status or its stay, blocks no plan for this year or later unless a warning of that plan was accepted. This leaves out a plan that's only blocked because a spoiled one has come to count again.
- The map marks a bed as resting just when it is, names the year that it opens, and gives the very warnings that the server asks for before a crop of one year.
- Adding a crop succeeds just when the rules allow it, so the server doesn't keep them by refusing everything. Finding the crop on the list, and checking for a duplicate or a retired year, are only tested.
- Each change to a finished year's crops or gardener is listed, unless the bed is deleted. So are a grown crop's result and note, if they're erased or anyone but its recorder rewrites them. A correction saves who made it, and is never edited or removed.
- No bed is drawn or moved onto another, a bed that has a history isn't deleted, and no stay of over a year runs into a retired year.
- The two parts of a split bed cover exactly its ground. Both rest after what had been recorded as grown there up to the split, and after a grown crop of an earlier year however late it's recorded.
- A crop's plans and records change family only if the coordinator's call says that this was agreed to.

The proofs trust sign-in, the clock, and Stet's store and time zones. They say nothing of the page, or of whether rows that an earlier release saved keep the rules. Each change is also checked, with no proof, for putting a crop twice in one bed's year or twice on the list.

**The rest is only tested,** including these:
- The page draws what the server sends, and shows each warning or question before it's accepted.
- Strangers and newcomers see nothing, and gardeners see no email addresses.
- A permitted edit or removal goes through, and nothing is listed needlessly.
- The second part of a split bed inherits no more than it should.
- Each crop's flag and each correction's wording are right, as are the usual rests and the common crops' families.
- The garden survives races, lost replies, crashes and restarts.

One test has three people garden at random for years, and compares the server with a plain model that shares none of its logic.

## Putting it online
Stet's pages are experimental, and `stet doc KNOWN.pages` lists their known bugs.

For a hosting service, run `stet release --verify --target x86_64-linux-gnu` and then `stet deploy docker`, which adds a Dockerfile and out/backup. Ship everything in out/, and give it these settings. `stet doc DEPLOY BACKUPS` has the rest.
- HOST=0.0.0.0 serves other machines, and PORT is 8080 by default. HOSTS lists the names that people call it by, separated by commas, such as notes.example.com or a router's nas.lan or nas.fritz.box. The server refuses any other, apart from an address or a local name such as localhost.
- STET_BEHIND_PROXY=https says that a proxy in front of it handles TLS. With no proxy, as on a local network, set it to `none`. Passwords and cookies then travel unencrypted.
- DATA is the folder that it saves in, which has to be on a disk that lasts. After the first start, set DATA_THERE=1, so that it won't start empty if that disk is missing. Back it up with `out/backup --from FOLDER --to NEW_FOLDER`, and never with cp.
- Back the data up before an upgrade. A release opens the data of earlier ones, but they may not be able to read what it saves.
- ADMIN_EMAIL and ADMIN_PASSWORD add a coordinator. Use an address that's yours, since its mail can reset the password. If no coordinator can sign in, a new address adds another.
- SMTP is the mail relay's HOST:PORT, and SMTP_LOGIN is user:password@HOST if it needs a login. MAIL_FROM is the sender's address, and SITE_URL is where a mail's links lead.

## Limits
- A standing crop is taken to leave the second part of a split bed in the year of the split.
- Deleting the second part loses its rests.
- Removing a crop, or setting a longer rest, can block a plan with no warning. So can undoing a crop or shortening its stay, since a plan that it had spoiled then counts again.
- Moving a bed can undo another coordinator's resize of a moment before.
- The plans of someone who has left rest the bed until someone removes them.
- A new time zone can finish the year, with no question.
- A crop that's recorded this year before its bed is assigned has no grower.
- By a direct call, the coordinator can keep a crop past 9999.
- Some names that are wholly invisible are accepted, and letters of other alphabets that look alike aren't matched.
- The largest garden that's tested has 200 beds and 6,000 crops, and each bed is then split.

## Stet's parts
The page uses the look, data_table, zoomable, icons, avatar, dialog, toasts, tabs, menus, combobox and drafts. It leaves these, which might have fitted:
- sortable puts rows in order, and beds are placed freely on a grid.
- zoomable is on the map, but not on the drawing board, where a drag has to draw. On a small screen the map scrolls sideways inside it, since starting zoomed in would stop a swipe from scrolling the page.
- panes would let people resize the panel beside the map, which has to move below it on a phone instead.
- tooltips need a pointer or a keyboard, and gardeners are often on a phone, so reasons are written out.
- shortcuts is for a screen's commands, and the only keys here are the arrows on a focused bed.
