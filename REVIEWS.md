# Reviews

## 2027-01-08, after "Split a bed in two"
**No bug found.** The program did what SPEC.md, the ticket and NOTES.md say in each case that was tried.

Tried on the built server:
- A stranger's calls, a repeated split, 16 splits of one bed at once, and a kill and restart.
- Keeping 0, all, a negative or a huge number of squares. Names that are blank, too long, or another bed's in other capitals or with the accent typed apart.
- The years 1899, 1900, 9999 and 10000, and the longest stay.
- An 80 by 80 bed with 542 crops over 31 years, split into 400 beds. They covered its 6,400 squares, History listed each crop once, and the map took 0.1 s.

Tried in scenes: the split form with odd numbers, after a reload or Cancel, over unsaved typing and on a phone; a move that races a split; and recording, undoing and correcting crops after a split.

### For the owner to decide
Each of these was seen, and could hurt someone. The worst comes first. NOTES.md or README.md allows all but the last. In 1 to 4 it's 2027, Ann has Oak, and Elm is split off it.

1. **A crop that's recorded after the split doesn't rest the second part.** Ann plans Tomatoes for 2027, and grows them across the whole bed. Oak is split, and she then saves them as Grew well. Oak rests from nightshades through 2030, but Elm is open, and Bo plans Potatoes there for 2028 with no warning. My beds gives gardeners until 31 December to record, so this could be usual for a summer split. The form says "Both rest after what has grown here", and doesn't mention plans that are still to be recorded. Should it name them, or should they rest both parts once they're recorded?
2. **Putting a record right ends the second part's rest for good.** Ann's Tomatoes are Planted before the split, so both parts rest through 2030. She sets them to Planned by mistake, and back to Planted. Oak rests again, but Elm is open. The same happens when the coordinator replaces Oak's 2026 Tomatoes with the Potatoes that really grew. Ann's dialog doesn't mention Elm, and Elm lists no correction. Should it?
3. **A crop that's still standing is taken to leave the second part in the year of the split.** Ann's Garlic stays through 2028, so Oak opens to alliums in 2032, but Elm in 2031. With a rest of 2 years, Strawberries that stay until cleared keep Oak closed, while Elm opens in 2030 and says that they were "to stay through 2027". That's right only if someone digs them out of Elm, and the form doesn't say so.
4. **Deleting the second part loses its rests.** After Tomatoes in 2026, Elm rests through 2029. The page asks only "Delete Elm?", and a bed that's drawn there again is open to every family. A bed with crops of its own can't be deleted. Should the question mention the rests?
5. **A plan can be blocked with no warning to whoever does it.** Ann's 2027 Tomatoes spoil Bo's 2028 Peppers, so he plans Potatoes for 2031. She removes the Tomatoes, his Peppers count again, and his Potatoes are blocked. A longer rest blocks plans unwarned too. Bo sees a flag, but gets no mail.
6. **A move can undo another coordinator's resize.** One presses the left arrow on Oak (5 by 3), and the request takes 2 seconds. Meanwhile another splits Oak, keeping 4. Oak ends up 5 wide again, beside Elm, and neither is told. It needs two coordinators on one bed within seconds, and free ground to move onto.
