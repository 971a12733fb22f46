# Notes

## Open questions
- Should a crop of the split's own year that's removed, and then added again, rest the second part? The ticket keeps one that's "undone and put back", which is taken to mean a change of status. For now the one that's added is a new crop, and rests only the first part. The coordinator can record it in both.

## Rules that must always hold
Who may see and do what:
- A visitor, or a newcomer whom the coordinator hasn't let in, sees nothing of the garden.
- A gardener sees every bed, plan and record, and other people's names, but not their email addresses.
- Only the coordinator draws and splits beds, assigns them, sets rest periods and kinds, and lets people in.
- A gardener plans and records only in a bed that's assigned to them for that year, though a stay may run into someone else's.
- Nothing that a gardener does changes what stood in a finished year, or how it did.
- Only the coordinator can correct a finished year, and each correction is listed with the bed for good.
- A finished year is never reopened.
- The coordinator may record or remove a crop in any bed, but makes plans only for their own.

The soil:
- Nobody plans a crop in a bed that's resting from its family, and no gardener plants one there.
- A bed's rest counts from the last year that a crop of that family stood in it, whoever grew it.
- A crop that really grew always rests its bed in full, even one that broke a rest.
- A listed crop has the same family in every bed.
- Nobody's choice of a crop or a stay spoils a later plan, in any bed, without their being warned of that very plan.
- A gardener can't erase a crop that someone else recorded as planted.
- No record of a grown crop is erased, or rewritten by someone other than its recorder, unless the bed lists for good what it said and who changed it.
- Whatever drops a later year's report lists it in full.
- No stay runs into a retired year.
- A crop is put down to whoever had the bed when it was planned or planted, and nobody records or corrects one in another's name.
- No change of name alters who a correction says made it, apart from one that an earlier release saved.
- Nothing is recorded as grown in a year that hasn't begun.
- A bed that has crops or corrections on record is never deleted.
- No two beds share any ground.
- The two parts of a split bed together cover exactly the ground that it did, and a refused split changes nothing.
- Splitting a bed doesn't end the rest after a crop that grew in it, for either part.
- A crop from before the year of a split rests both parts, however late it's recorded or corrected.

## Other rules
- A season is a year. Crops of one family may share a bed within a year, and rest is counted in whole years. After tomatoes in 2026, a rest of 3 years opens the bed to nightshades in 2030.
- A year finishes at midnight on 31 December, in the garden's time zone. That can't be changed to a zone where it's still last year. Changing it to one where it's already next year finishes this one at once.
- A crop that failed still rests the bed.
- Only the coordinator can record a crop that grew in a resting bed, even their own. The rest starts again from that crop.
- This year's gardener may spoil a later plan, once they've been warned. That plan is kept and flagged, and can't be planted while they clash.
- Once someone who was warned of a plan records the crop that spoils it as grown, or lengthens that grown crop's stay, the plan rests nothing whenever that crop blocks it, even after its own year finishes. It's still kept and flagged.
- Every other plan counts as a crop until it's removed or marked as never planted, even if nobody recorded it before its year finished. That includes one that's blocked only by a plan, a longer rest or a relisting, and one whose year had finished before the crop was recorded. It also includes one that has since been dropped and made again, or whose blocking crop was recorded by the first release.
- A spoiled plan counts again if the crop is undone, and for as long as a shorter rest or a shorter stay frees it. A later plan that this blocks is flagged, and needs no warning, so shortening a stay never warns.
- A gardener may erase a crop that they recorded as grown until its first year finishes, even after someone else has reported on it. Its rest goes too.
- Whoever removes a grown crop, or turns it to Planned or Never planted, is told first that it will be listed. The correction gives who, when, the crop, its result and its whole note, and any stay and later reports.
- A correction gives its author's name and role as they were then, and any new name: "Ann, gardener (now called Coordinator)". One that an earlier release saved gives the present name alone.
- Whoever takes a bed over may change its crops' results and notes until the year finishes.
- When anyone but a grown crop's recorder changes its result or note, that's listed once, with whatever changed in full, before and after. A gardener's reports on crops that they recorded, and their changes to plans, aren't listed.
- A new rest period applies at once. It can block plans, which are then flagged, but a crop that's already planted can still be reported on.
- A crop's warning is given when it's added or brought back, and again when it's planted. A plan whose year is finished needs none.
- A blocked plan is flagged in the app. No mail is sent about it.
- Beds are assigned, and crops of any status are added, up to four years ahead. A bed has one gardener in a year.
- On a small screen the map keeps its labels large enough to read, and scrolls sideways.
- Neither the map nor Assignments offers a year before 1900.
- A bed's crops and plans stay with it when it's reassigned, and its new gardener may change the plans.
- Correcting who had a bed in a finished year also credits them with its crops, so the page asks first. Only a finished year can name someone whose account is disabled.
- When a bed changes hands during a year, each crop keeps its grower. Naming the first gardener for the finished year puts all the crops down to them, and they can't be parted again. Marking a crop as never planted, and then as planted, puts it down to the bed's last gardener.
- People's names are compared ignoring capitals, invisible characters and the width of a gap between words. History and People leave the invisible ones out, so that their searches and filters ignore them too.
- People may share a name, and anyone can change theirs. Where two names under Assignments match, each has its email address, also in the question about a finished year. Someone whose invitation was withdrawn has no address to show.
- "You" and "Someone" are refused as a new name. Anyone who already has one keeps it until they change it.
- Gardeners pick crops from a list, which fixes each one's family. Typing a crop's whole name offers that crop alone. Only the coordinator adds to the list, and has to choose the family. A crop that's taken off the list stays in the beds that had it.
- A crop that's listed under the wrong family is removed and listed again. Each plan and record of it then moves to the new family, as a correction. The page asks first, giving both families and the number of beds that have it, which leaves out a bed that only inherited it. The move can block plans, which are flagged, and the question doesn't name them.
- A bed lists each crop once a year, whatever capitals it has been listed with.
- The mint family, the rose family and other plants begin with no rest.
- The coordinator's changes to someone else's bed, and their records of crops that broke a rest, are listed as corrections too.
- A bed keeps its history when it's moved, resized or renamed. One that's drawn where it stood is open to every family.
- Unsaved typing beside the drawing board stays on that device until it's saved or discarded.
- A retired bed leaves the map after its last year with a gardener or a standing crop, and can't be assigned. A crop that's marked as never planted doesn't put that off, or bring it back to the map. A bed that's retired already keeps its year. It can't be retired while a plan or a grown crop stays until cleared. It keeps its ground and its history, and can be brought back.

Splitting a bed:
- A bed is split into left and right, or top and bottom. The first part is the left or the top one. The form begins by dividing the longer side, or the width if they're equal, and gives the first part half, rounded up. Choosing the other cut halves that side.
- The first part keeps the bed's name, note, gardeners, crops and corrections. The second is a bed of its own, with the same note, no gardener and nothing planted. It can be assigned at once, for this year too. A split isn't listed as a correction.
- A split is refused if either part would have no squares, the name wouldn't do for a new bed, or the bed is retired, even from a year to come. It's also refused if the bed has been deleted, or isn't where it was or the size that it was when the form was opened. A new name or note doesn't stop it.
- Two kinds of the first part's crops rest the second whenever they rest the first, as their records now stand. One is any that began in a year before the split's, whenever it's recorded, which includes an unrecorded plan. The other is any that was recorded as grown at the split, even if it's since been Planned or Never planted.
- Each counts in the second part only through the year of the split, and passes on through further splits, even if a part in between is deleted. The second part's crops never rest the first.
- Whoever records, brings back or lengthens such a crop is warned of the plans that it would spoil in any part, as in "Bo planned Peppers in Elm for 2028". It then spoils them as it would in its own bed.
- A plan for the split's own year rests only the first part, even if it's recorded as grown later. The form names those plans and says so, and says nothing of plans if there are none.
- The second part's page says "Split from Oak in 2027", with a link. If that bed has been deleted, it names the one that the ground was part of before, if any.
- A bed that was split by an earlier release keeps the crops that it inherited then, which follow their records too, with stays no longer than they had. It gains no others, and its page has no such line, since the bed that it came from wasn't saved.
- An inherited rest doesn't stop a bed from being retired or deleted.

Kinds and stays:
- Each listed crop is annual, overwintering or perennial. Changing that leaves saved stays alone, even when a plan is then planted.
- At first, Garlic, Leeks, Onions, Shallots, Kale, Broccoli, Brussels sprouts, Cabbage, Fava beans, Clover, Rye, Parsnips, Chard and Spinach overwinter. Asparagus, Rhubarb, the rose family and the mint family except Basil are perennial, which includes crops that the coordinator adds to those two families. All others are annual. A kind that's been set outlasts taking the crop off the list.
- A planned or grown crop stands from its first year through its last, which by default are the same. An overwintering crop may stay one more year. A perennial may too, or until cleared, which the page picks for a new one, but a gardener can't give it a last year further off. A new crop's stay has to suit its kind, whoever adds it.
- Before a stay is saved, the page says who else has the bed in the years that it would add.
- Each later year shows the crop marked "since 2027", with the flag of its first year. History has a row for each year so far. A blocked plan is counted and announced once, to its first year's gardener.
- A crop rests the bed as if it grew in every year that it stands, so a family with no rest is never closed. Where a crop that stays until cleared keeps a bed closed, the map says "Until cleared".
- Whether a crop is blocked, the four-year limit and "each crop once a year" go by its first year alone.
- Warnings cover the whole stay and the rest after it. Lengthening a stay warns of all those plans, even ones that are blocked already.
- A plan's gardener may change its stay, as its kind allows. This year's gardener may clear any standing crop, which makes this year its last, or give it a later end that its kind allows. They may also mark a grown crop that ended last year as still in the ground, if its kind allows, and a perennial then stays through this year or until cleared.
- The coordinator may give a grown crop any stay, whatever its kind, though the page offers no last year over five years ahead. They may clear someone else's standing plan, but not otherwise change its stay.
- A change of stay is listed once, before and after, if someone else recorded the crop as grown, or if only the coordinator could have made it. What this year's gardener may do is listed under this year, and the rest under the crop's first.
- Each later year of a grown crop has its own result and note, at first Planted and none. Once that year begins, its gardener or the coordinator may report on it. The first to change it is that year's recorder, and anyone else's rewriting is listed. The crop keeps its grower.
- A report that's dropped is listed with the change that drops it, under the crop's first year. It doesn't come back if the stay does.
- An unrecorded plan keeps its stay, and can be cleared, but its later years take no reports.
- A crop that's marked as never planted stands in no year. It keeps its stay in case it's brought back, and meanwhile that can only be shortened.
