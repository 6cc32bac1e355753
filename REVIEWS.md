# Reviews

## 2027-01-08, after Start facing

**Tried:** about 250 short sheets, at the edges of README.md's rules and in a club's ordinary wording, with and without a chosen start. 19,900 random sheets with random club phrases caused no panic. In Chromium I tried two tabs, full storage, deleting, Undo, samples, reloading and a phone's width. A 50 KB sheet takes about 0.6 s a keystroke. I found no bug in Start facing or in club phrases.

Each bug below was seen in the built page, with the six starting phrases and no start chosen. In the sheets, ⏎ is a line break.

### Bugs, worst first

**1. A heading line can swallow the first direction, with no doubt.**
- Input: `Mill Walk⏎Grade: A⏎⏎Head north for 3 km. Turn left and go east.`
- Right: a contradiction on "go east", as there is with "Grade: B". It's SPEC.md's own example, in a paragraph of its own.
- Got: "No contradictions found." The 3 km is never walked.
- It also faults a sound sheet. `Mill Walk⏎Distance: 5 km⏎Refreshments: The King's Head⏎⏎Head north for 3 km. Turn left and go west for 2 km.` gets "The legs fall 3 km short". With "The King's Arms" it has no notes. "The Black Bear" and "Parking: Beachy Head" fail too.

**2. A title that gives the ascent too has its length walked as a leg.**
- Input: `Mill Walk (8 km, total ascent 100 m)⏎Head north for 5 km.`
- Right: the legs fall 3 km short, as they do under "Mill Walk (8 km)". README.md says that a first line with no full stop and no clear order isn't walked, and that its kilometres are the advertised length.
- Got: "No contradictions found", and "The measured legs come to 13 km. I found no advertised length".
- The sound sheet `Mill Walk (5 km, total ascent 100 m)⏎Distance: 5 km⏎Head north for 5 km.` gets "The legs run 5 km over".

**3. Keeping to one side of a field or a river turns Pip by 45°.**
- Input: `Head north for 1 km. Keep to the right bank of the river for 500 m. Bear left and go west.`
- Right: no contradiction, since a bank is no turn, and west is within 45° of north-west.
- Got: "That turn doesn't lead west", with the 500 m going north-east.
- It also hides a mistake. `Head north for 1 km. Keep to the left-hand edge of the field for 500 m. Turn left and go south.` has no notes. With "Follow the left-hand edge" it's rightly faulted.

**4. Pip takes a turn that the walker is told not to take.**
- Input: `Head north for 1 km. Where the lane turns right, go straight on for 500 m. Continue north.`
- Right: no contradiction, since the walker never turns. A doubt would do.
- Got: "I wasn't heading north".
- "Where the road turns left, turn right and go east" is faulted too, after "Head north".

**5. A heading at the next junction is faulted against the turn at the last one.**
- Input: `Head north for 1 km. Turn left and follow the lane, and at the T-junction go north.`
- Right: no contradiction. README.md checks a heading that comes straight after a turn, and here a lane lies between. With a full stop after "lane" it has no notes.
- Got: "That turn doesn't lead north", and no leg for the lane.

**6. After storage has been full, a tab can stop saving for good, and its work is lost.**
- Input: save two sheets, and open a second tab. Fill the site's storage, and type in the first tab, which rightly says "Not saved". Make room by deleting the other sheet in the second tab, and free the rest of the storage too. Then go on typing in the first tab, begin a new walk there, and reload.
- Right: the first tab saves again once there's room, as it does if no other tab has saved meanwhile.
- Got: it still says "Not saved" after every key, even in the new walk, while the second tab can save. The reload loses the typing and the new walk. It's ranked low because it warns, and needs about 5 MB in storage.

**7. A soft hyphen hides a winding path.**
- Input: `Head north for 1 km. The path meanders for 1 km. Turn left and go east.`, with U+00AD after "mean", as a word processor may leave it.
- Right: a doubt on "meanders" and no contradiction. SPEC.md judges no turns after a path that's said to wind, and the word looks just the same.
- Got: "That turn doesn't lead east", and no doubt. So does a PDF's `mean-⏎ders`.

### For the owner to decide

README.md names or allows each of these, but each could mislead the editor.

- **Should a line above the directions cost the chosen start?** Under a title, "By Jo Smith" or the ticket's own "Start: Village hall, grid ref SO 123456" gets a doubt, and Start facing then steers no leg. So does an opening "Leave the car park and turn left".
- **Should a heading that's against the chosen start get a doubt?** Facing north, "Turn left and go east" has no notes.
- **Should a length be read from a line that begins with a remark?** In "Time: 2 hours, Distance: 8 km" it's passed over, though the page does say that it found no length. README.md doesn't say which labels make a remark.
- **Should a number in a title's name be a length?** "Nine Mile Ride", above "Distance: 5 km" and a 5 km leg, gets a contradiction.
- **Should a second "After 500 m" count?** "After 500 m cross a stile. After 500 m turn left" falls 500 m short of a 1 km sheet.
- **Should a place that's reached count as untold ground?** "Start at 100 m. Head north. At the summit, descend to 300 m" is a contradiction.
- **Should these idioms be mended, or get a doubt?** Each gave a sound sheet a contradiction:
  - "Take in the view on your left", "Go right of the barn" and "Head right through the wood" are turns.
  - "Turn right into Park Road West" heads west.
  - "A tumble-down barn" and "walk down the track" descend, and "The path rises and falls" only climbs.
  - "With views for 20 miles" is a leg.
  - "The bendy lane" goes straight.
  - "Highest point at 200 m", at the foot of a sheet, adds to the climbing.
- **Should "to the King's Head" be a stretch of its own?** After "Head north for 3 km" it adds an unmeasured leg, so a real shortfall is only a doubt.
- **Should emptying a sheet ask first?** It leaves My walks at once, and Undo can't bring it back once another sheet is opened.
