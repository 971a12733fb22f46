# Reviews

## 2027-01-08, after "Split a bed in two"
**No bug found.** The program did what SPEC.md, the ticket and NOTES.md say in each case that was tried.

Tried on the built server:
- A stranger's calls, a repeated split, 16 splits of one bed at once, and a kill and restart.
- Keeping 0, all, a negative or a huge number of squares. Names that are blank, too long, or another bed's in other capitals or with the accent typed apart.
- The years 1899, 1900, 9999 and 10000, and the longest stay.
- An 80 by 80 bed with 542 crops over 31 years, split into 400 beds. They covered its 6,400 squares, History listed each crop once, and the map took 0.1 s.

Tried in scenes: the split form with odd numbers, after a reload or Cancel, over unsaved typing and on a phone; a move that races a split; and recording, undoing and correcting crops after a split.

### For the owner to decide
Each of these was seen, and could hurt someone. The worst comes first. NOTES.md or README.md allows all but the last. In 1 to 4 it's 2027, Ann has Oak, and Elm is split off it.

1. **A crop that's recorded after the split doesn't rest the second part.** Ann plans Tomatoes for 2027, and grows them across the whole bed. Oak is split, and she then saves them as Grew well. Oak rests from nightshades through 2030, but Elm is open, and Bo plans Potatoes there for 2028 with no warning. My beds gives gardeners until 31 December to record, so this could be usual for a summer split. The form says "Both rest after what has grown here", and doesn't mention plans that are still to be recorded. Should it name them, or should they rest both parts once they're recorded?
2. **Putting a record right ends the second part's rest for good.** Ann's Tomatoes are Planted before the split, so both parts rest through 2030. She sets them to Planned by mistake, and back to Planted. Oak rests again, but Elm is open. The same happens when the coordinator replaces Oak's 2026 Tomatoes with the Potatoes that really grew. Ann's dialog doesn't mention Elm, and Elm lists no correction. Should it?
3. **A crop that's still standing is taken to leave the second part in the year of the split.** Ann's Garlic stays through 2028, so Oak opens to alliums in 2032, but Elm in 2031. With a rest of 2 years, Strawberries that stay until cleared keep Oak closed, while Elm opens in 2030 and says that they were "to stay through 2027". That's right only if someone digs them out of Elm, and the form doesn't say so.
4. **Deleting the second part loses its rests.** After Tomatoes in 2026, Elm rests through 2029. The page asks only "Delete Elm?", and a bed that's drawn there again is open to every family. A bed with crops of its own can't be deleted. Should the question mention the rests?
5. **A plan can be blocked with no warning to whoever does it.** Ann's 2027 Tomatoes spoil Bo's 2028 Peppers, so he plans Potatoes for 2031. She removes the Tomatoes, his Peppers count again, and his Potatoes are blocked. A longer rest blocks plans unwarned too. Bo sees a flag, but gets no mail.
6. **A move can undo another coordinator's resize.** One presses the left arrow on Oak (5 by 3), and the request takes 2 seconds. Meanwhile another splits Oak, keeping 4. Oak ends up 5 wide again, beside Elm, and neither is told. It needs two coordinators on one bed within seconds, and free ground to move onto.

## 2027-01-08, a second look, away from splitting
**One small bug found.** Nothing that was tried let anyone past a rest, a warning or a permission.

Tried on the built server:
- Data from three earlier releases, each killed and then upgraded. It read the same, and took new changes. The old releases, and a second server on the same folder, refused to start.
- A data file that's emptied, has a byte changed or is cut short. The server refuses it, except one that's cut short after a crash. It then starts with what's left, and says so in its log.
- 200 invitations while the mail relay was down. Each arrived once, after it came back.
- 200 beds, 200 gardeners and 6,000 crops in Chromium. The slowest screen was Assignments, at 1.6 s.

Tried in scenes: joining while invited; inviting a member, or someone twice; withdrawn, disabled and expired invitations; a session or a year that ends over an open dialog; two quick picks of a rest or a gardener with late, lost and repeated requests; notes with line breaks; invisible characters in names; bad addresses of screens; long names and notes on a phone; retiring; and 2,100 random steps on seven screens.

### Bug
1. **A crop that was never planted puts off a bed's retirement.**
   - Input: It's 2027. Ann has Oak this year, and Bo has it through 2031. Bo plans Peas for 2031, and then saves them as Never planted. The coordinator sets 2028 to 2031 to Nobody, and presses "Retire bed".
   - Right answer: Oak is retired from 2028. NOTES.md says that a retired bed "leaves the map after its last year with a gardener or a standing crop, and can't be assigned", and that a crop that's marked as never planted "stands in no year".
   - What it did: The page says "This bed is retired from 2032 on." Oak is on the map for 2029, and can be assigned for that year. If the Peas are removed first, it's retired from 2028.

### For the owner to decide
Each of these was seen, and NOTES.md can be read to allow it. The worst comes first.

1. **A gardener can make their correction look like someone else's.** Ann removes her failed Tomatoes, and renames herself "Coordinator". The bed then lists the removal as by "Coordinator", just as it lists the real one's. A zero-width space also gets round the rules on names. With one, Bo can be "You", so Ann is warned "You planned Potatoes here for 2028" of his plan. Or he can be a second "Ann", with no addresses under Assignments. Should a correction keep the name that its author had, and should invisible characters be ignored?
2. **A leaver's plans rest a bed that nobody had.** Bo plans Tomatoes in Oak for 2028. In 2027 his account is disabled, and 2028 is set to Nobody. His plan stays, and Ann's Potatoes for 2030 are refused, since Oak rests through 2031. Only the coordinator can remove it, and nothing prompts them. Should taking a bed away mention its plans?
3. **Listing a crop again moves its history with no question.** One click takes Cress, a brassica, off the list. The coordinator types it back, and leaves "Its family" as it begins, at Nightshades. The bed that grew it in 2026 opens to brassicas, and Bo's Tomatoes for 2028 are blocked. Only the bed's corrections say that it moved. Should the form ask first?
4. **A change of time zone can finish the year for good, with no question.** At 11:00 UTC on 31 December, the coordinator saves Pacific/Auckland. 2027 finishes, going back to UTC is refused, and Ann can no longer record her Peas. Should it ask first?
5. **A crop that's recorded before its bed is assigned has no grower.** The coordinator records Peas as Planted in Oak, and then gives Oak to Ann for that year. In 2028 they correct that to Bo. History still names nobody, though the page's question says "This changes who grew that year's crops too". Should such a crop go to the year's gardener?
