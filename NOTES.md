# Notes

There are no open questions. README.md explains the words that are used here, and gives the app's limits.

## Rules that must always hold
Who may see and do what:
- A visitor, or a newcomer whom the coordinator hasn't let in, sees nothing of the garden. A gardener sees every bed, plan and record, and other people's names, but not their email addresses.
- Only the coordinator draws and splits beds, assigns them, sets rest periods and kinds, lists crops and lets people in.
- A gardener plans and records only in a bed that's assigned to them for that year, though a stay may run into someone else's.
- The coordinator may record or remove a crop in any bed, but makes plans only for their own.
- A finished year is never reopened. Only the coordinator can change what stood in it, or how it did.

The soil:
- A bed's rest counts from the last year that a crop of that family stood in it, whoever grew it. A crop that really grew always rests its bed in full, even one that failed or broke a rest.
- Nobody plans a crop in a bed that's resting from its family. Only the coordinator can record that one grew there.
- Nobody's choice of a crop or a stay spoils a later plan, in any bed, without their being warned of that very plan.
- A listed crop has the same family in every bed.
- Splitting a bed doesn't end the rest after a crop that grew in it, for either part. A crop from before the year of the split rests both, however late it's recorded or corrected.

The record:
- Nothing is recorded as grown in a year that hasn't begun.
- A crop is put down to whoever had the bed when it was planned or planted, and nobody records or corrects one in another's name.
- A gardener can't erase a crop that someone else recorded as planted.
- The bed lists for good each change to a finished year. It also lists, with what it said in full, each record of a grown crop or later year's report that's erased, or rewritten by someone other than its recorder.
- No change of name alters who a correction says made it, apart from one that an earlier release saved.

The ground:
- No two beds share any ground. The two parts of a split bed together cover exactly the ground that it did, and a refused split changes nothing.
- A bed that has crops or corrections on record is never deleted.
- No stay runs into a retired year.

## Other rules
Years and rests:
- A season is a year, which finishes at midnight on 31 December in the garden's time zone. Neither the map nor Assignments offers a year before 1900.
- Beds are assigned, and crops of any status begin, up to four years ahead. A bed has one gardener in a year.
- Crops of one family may share a bed within a year, but a bed begins each crop only once a year, whatever its capitals.
- A crop rests the bed as if it grew in every year that it stands, so a family with no rest is never closed. Where a crop that stays until cleared keeps a bed closed, the map says "Until cleared".
- The mint family, the rose family and other plants begin with no rest. A new rest period applies at once.

Plans and warnings:
- A plan is blocked while its bed is resting from its family in its first year. It's kept and flagged, and can't be planted. It's counted and announced once, to its first year's gardener, and no mail is sent. A crop that's already planted can still be reported on.
- A warning is given when a crop is added, brought back, planted or lengthened. It names each plan of that family within the whole stay and the rest after it, even one that's blocked already, unless that plan's year is finished.
- A plan rests the bed like a crop until it's removed or marked as never planted. That holds even if it's blocked, or is overdue because nobody recorded it before its year finished.
- The one exception is a plan that someone was warned of as they recorded a crop as grown, or lengthened a grown one. It rests nothing whenever that crop blocks it, even after its own year. It counts again if the crop is undone, and for as long as a shorter rest or stay frees it. The exception doesn't cover a plan that has since been dropped and made again, or a crop that the first release recorded.

Corrections:
- The coordinator's changes to someone else's bed are listed as corrections, and so are their records of crops that broke a rest. A gardener's reports on crops that they recorded, their changes to plans, and splits aren't listed.
- A gardener may erase a crop that they recorded as grown until its first year finishes, even after someone else has reported on it. Its rest goes too.
- Whoever removes a grown crop, or turns it to Planned or Never planted, is told first that it will be listed. The correction gives the crop, its result, its whole note, and any stay and later reports.
- A rewritten result or note is listed once, with whatever changed, before and after.
- A correction gives its time, its author's name and role as they were then, and any new name: "Ann, gardener (now called Coordinator)". It doesn't tell namesakes apart. One that an earlier release saved gives the present name alone.

People:
- A bed's crops and plans stay with it when it's reassigned, and each keeps its grower. Until the year finishes, the new gardener may change the plans, and the crops' results and notes.
- Correcting who had a bed in a finished year also credits them with its crops, so the page asks first. If the bed changed hands in that year, naming its first gardener puts all the crops down to them, and they can't be parted again. Marking a crop as never planted, and then as planted, puts it down to the bed's last gardener.
- Only a finished year can be given to someone whose account is disabled.
- Coordinators can appoint, demote and disable each other.
- People's names are compared, searched and filtered ignoring invisible characters. Comparing also ignores capitals and the width of a gap between words.
- People may share a name, and anyone can change theirs, though not to "You" or "Someone". Where two names under Assignments match, each has its email address, also in the question about a finished year. Someone whose invitation was withdrawn has no address to show.

The list of crops:
- Gardeners pick crops from a list, which fixes each one's family. Typing a crop's whole name offers that crop alone. Whoever adds to the list has to choose the family. A crop that's taken off it stays in the beds that had it.
- A crop that's under the wrong family is refiled by taking it off the list and adding it again. Each plan and record of it then goes to the new family, as a correction. The page asks first, giving both families and the number of beds that have it, which leaves out a bed that only inherited it. Refiling can block plans, and the question doesn't name them.
- Each listed crop is annual, overwintering or perennial. Changing that leaves saved stays alone, even when a plan is then planted. A kind that's been set outlasts taking the crop off the list.
- At first, Garlic, Leeks, Onions, Shallots, Kale, Broccoli, Brussels sprouts, Cabbage, Fava beans, Clover, Rye, Parsnips, Chard and Spinach overwinter. Asparagus, Rhubarb, the rose family and the mint family except Basil are perennial, which includes crops that the coordinator adds to those two families. All others are annual.

Stays:
- A crop's stay is one year by default. An overwintering crop may stay one more. A perennial may too, or until cleared, which the page picks for a new one, but a gardener can't give it a last year further off. A new crop's stay has to suit its kind, whoever adds it.
- Before a stay is saved, the page says who else has the bed in the years that it would add.
- A plan's gardener may change its stay, as its kind allows. This year's gardener may clear any standing crop, which makes this year its last, or give it a later end that its kind allows. They may also mark a grown crop that ended last year as still in the ground, if its kind allows, and a perennial then stays through this year or until cleared.
- The coordinator may give a grown crop any stay, whatever its kind, though the page offers no last year over five years ahead. They may clear someone else's standing plan, but not otherwise change its stay.
- A change of stay is listed once, before and after, if someone else recorded the crop as grown, or if only the coordinator could have made it. What this year's gardener may do is listed under this year, and the rest under the crop's first.
- Each later year shows the crop marked "since 2027", with the flag of its first year. History has a row for each year so far.
- Each later year of a grown crop has its own result and note, at first Planted and none. Once that year begins, its gardener or the coordinator may report on it, and the first to do so is its recorder. A report that's dropped is listed with the change that drops it, under the crop's first year, and doesn't come back if the stay does.
- An overdue plan keeps its stay, and can be cleared, but its later years take no reports.
- A crop that's marked as never planted stands in no year. It keeps its stay in case it's brought back, and meanwhile that can only be shortened.

Beds:
- A bed keeps its history when it's moved, resized or renamed. One that's drawn where it stood is open to every family.
- A retired bed leaves the map after its last year with a gardener or a standing crop, and can't then be assigned. That year is fixed until the bed is brought back. A bed can't be retired while a plan or a grown crop stays until cleared. It keeps its ground and its history.
- Unsaved typing beside the drawing board stays on that device until it's saved or discarded.
- On a small screen the map keeps its labels large enough to read, and scrolls sideways.

Splitting a bed:
- A bed is split into left and right, or top and bottom, and the first part is the left or the top one. The form begins by dividing the longer side, or the width if they're equal, and gives the first part half, rounded up. Choosing the other cut halves that side.
- The first part keeps the bed's name, note, gardeners, crops and corrections. The second is a bed of its own, with the same note, no gardener and nothing planted. It can be assigned at once, for this year too, and an inherited rest doesn't stop it from being retired or deleted.
- A split is refused if either part would have no squares, the name wouldn't do for a new bed, or the bed is retired, even from a year to come. It's also refused if the bed has been deleted, moved or resized since the form was opened, but not if it only has a new name or note.
- Two kinds of the first part's crops rest the second whenever they rest the first, as their records now stand. One is any that began before the split's year, which includes an overdue plan. The other is any that was recorded as grown at the split, even if it's since been Planned or Never planted. Both pass on through further splits, even if a part in between is deleted. The second part's crops never rest the first.
- Any other crop of the split's year rests only the first part. That includes one that's removed and added again, and a plan that's recorded as grown later. The form names this year's plans and says so, if there are any.
- A warning of a plan in another part names its bed, as in "Bo planned Peppers in Elm for 2028". The crop then spoils that plan as it would one in its own bed.
- The second part's page says "Split from Oak in 2027", with a link. If that bed has been deleted, it names the one that the ground was part of before, if any.
- A bed that was split by an earlier release keeps the crops that it inherited then, which follow their records too, with stays no longer than they had. It gains no others, so a late record has to be made in both parts. Its page doesn't say where it was split from.
