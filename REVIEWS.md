# Reviews

Since these were written, the first review's bugs 1, 3, 4 and 6 have been mended, and the second's 1, 2 and 5. Of the second's bug 2, "to the inn, 4 miles from Leeds" is still a leg, by the owner's choice. A second "After 500 m" now counts. The rest stands.

## 2027-01-08, after Start facing

**Tried:** about 250 short sheets, at the edges of README.md's rules and in a club's ordinary wording, with and without a chosen start. 19,900 random sheets with random club phrases caused no panic. In Chromium I tried two tabs, full storage, deleting, Undo, samples, reloading and a phone's width. A 50 KB sheet takes about 0.6 s a keystroke. I found no bug in Start facing or in club phrases.

Each bug below was seen in the built page, with the six starting phrases and no start chosen. In the sheets, ⏎ is a line break.

### Bugs, worst first

**1. A heading line can swallow the first direction, with no doubt.**
- Input: `Mill Walk⏎Grade: A⏎⏎Head north for 3 km. Turn left and go east.`
- Right: a contradiction on "go east", as there is with "Grade: B". It's SPEC.md's own example, in a paragraph of its own.
- Got: "No contradictions found." The 3 km is never walked.
- It also faults a sound sheet. `Mill Walk⏎Distance: 5 km⏎Refreshments: The King's Head⏎⏎Head north for 3 km. Turn left and go west for 2 km.` gets "The legs fall 3 km short". With "The King's Arms" it has no notes. "The Black Bear" and "Parking: Beachy Head" fail too.

**2. A title that gives the ascent too has its length walked as a leg.**
- Input: `Mill Walk (8 km, total ascent 100 m)⏎Head north for 5 km.`
- Right: the legs fall 3 km short, as they do under "Mill Walk (8 km)". README.md says that a first line with no full stop and no clear order isn't walked, and that its kilometres are the advertised length.
- Got: "No contradictions found", and "The measured legs come to 13 km. I found no advertised length".
- The sound sheet `Mill Walk (5 km, total ascent 100 m)⏎Distance: 5 km⏎Head north for 5 km.` gets "The legs run 5 km over".

**3. Keeping to one side of a field or a river turns Pip by 45°.**
- Input: `Head north for 1 km. Keep to the right bank of the river for 500 m. Bear left and go west.`
- Right: no contradiction, since a bank is no turn, and west is within 45° of north-west.
- Got: "That turn doesn't lead west", with the 500 m going north-east.
- It also hides a mistake. `Head north for 1 km. Keep to the left-hand edge of the field for 500 m. Turn left and go south.` has no notes. With "Follow the left-hand edge" it's rightly faulted.

**4. Pip takes a turn that the walker is told not to take.**
- Input: `Head north for 1 km. Where the lane turns right, go straight on for 500 m. Continue north.`
- Right: no contradiction, since the walker never turns. A doubt would do.
- Got: "I wasn't heading north".
- "Where the road turns left, turn right and go east" is faulted too, after "Head north".

**5. A heading at the next junction is faulted against the turn at the last one.**
- Input: `Head north for 1 km. Turn left and follow the lane, and at the T-junction go north.`
- Right: no contradiction. README.md checks a heading that comes straight after a turn, and here a lane lies between. With a full stop after "lane" it has no notes.
- Got: "That turn doesn't lead north", and no leg for the lane.

**6. After storage has been full, a tab can stop saving for good, and its work is lost.**
- Input: save two sheets, and open a second tab. Fill the site's storage, and type in the first tab, which rightly says "Not saved". Make room by deleting the other sheet in the second tab, and free the rest of the storage too. Then go on typing in the first tab, begin a new walk there, and reload.
- Right: the first tab saves again once there's room, as it does if no other tab has saved meanwhile.
- Got: it still says "Not saved" after every key, even in the new walk, while the second tab can save. The reload loses the typing and the new walk. It's ranked low because it warns, and needs about 5 MB in storage.

**7. A soft hyphen hides a winding path.**
- Input: `Head north for 1 km. The path meanders for 1 km. Turn left and go east.`, with U+00AD after "mean", as a word processor may leave it.
- Right: a doubt on "meanders" and no contradiction. SPEC.md judges no turns after a path that's said to wind, and the word looks just the same.
- Got: "That turn doesn't lead east", and no doubt. So does a PDF's `mean-⏎ders`.

### For the owner to decide

README.md names or allows each of these, but each could mislead the editor.

- **Should a line above the directions cost the chosen start?** Under a title, "By Jo Smith" or the ticket's own "Start: Village hall, grid ref SO 123456" gets a doubt, and Start facing then steers no leg. So does an opening "Leave the car park and turn left".
- **Should a heading that's against the chosen start get a doubt?** Facing north, "Turn left and go east" has no notes.
- **Should a length be read from a line that begins with a remark?** In "Time: 2 hours, Distance: 8 km" it's passed over, though the page does say that it found no length. README.md doesn't say which labels make a remark.
- **Should a number in a title's name be a length?** "Nine Mile Ride", above "Distance: 5 km" and a 5 km leg, gets a contradiction.
- **Should a second "After 500 m" count?** "After 500 m cross a stile. After 500 m turn left" falls 500 m short of a 1 km sheet.
- **Should a place that's reached count as untold ground?** "Start at 100 m. Head north. At the summit, descend to 300 m" is a contradiction.
- **Should these idioms be mended, or get a doubt?** Each gave a sound sheet a contradiction:
  - "Take in the view on your left", "Go right of the barn" and "Head right through the wood" are turns.
  - "Turn right into Park Road West" heads west.
  - "A tumble-down barn" and "walk down the track" descend, and "The path rises and falls" only climbs.
  - "With views for 20 miles" is a leg.
  - "The bendy lane" goes straight.
  - "Highest point at 200 m", at the foot of a sheet, adds to the climbing.
- **Should "to the King's Head" be a stretch of its own?** After "Head north for 3 km" it adds an unmeasured leg, so a real shortfall is only a doubt.
- **Should emptying a sheet ask first?** It leaves My walks at once, and Undo can't bring it back once another sheet is opened.

## 2027-01-08, a second look

**Tried,** all in the built page in Chromium: about 400 short sheets, on figures that aren't legs, side paths, word order, heights on the way, units, lists and wrapped lines. Also two tabs at once, a busy, frozen or closed tab, the Back button, an input method, odd characters, Edit, Walk it, widths from 320 to 1,280 pixels, and sheets of up to 48 KB. I saw no panic.

The bugs above are still open, and aren't repeated. These were seen with the six starting phrases and no start chosen. Bugs 2 to 10 get no doubt.

### Bugs, worst first

**1. A busy tab wipes out what's written in another sheet in another tab.**
- Input: open a different saved sheet in each of two tabs. The first has `Head north for 500 m. Turn left and follow the lane for 300 m past the church. Climb to 300 m. ` 500 times, which is 48 KB. Type 38 letters in it, one every 150 ms. A second after the last, paste or type a line in the second tab. I sent the keys to two windows by Chromium's debugging protocol.
- Right: both sheets keep their words. SPEC.md says that her text changes only when she changes it.
- Got: the second sheet goes back to its old text, loses the focus, and says "Saved in this browser". The line isn't in storage, and Undo doesn't bring it back.
- It needs the first tab to be still catching up with her keys. It happened in 5 tries of 5 at 48 KB, in 2 of 7 at about 30 KB, and in none of 4 at 19 KB or less. With that tab slowed four times, it happened in 3 of 3 at 10 KB, and slowed six times, in 2 of 2 at 5 KB.

**2. A distance to some other place is walked as a leg.**
- Input: `Distance: 7 km⏎Head north for 3 km. Turn left, signed "Otley 2 km", and walk 2 km.`
- Right: the legs fall 2 km short, as they do with `signed "Otley"`, or else a doubt on the sign's figure.
- Got: no notes, and the legs "fit" the advertised 7 km. With the true "Distance: 5 km", it's "The legs run 2 km over".
- "Turn left and walk to the inn, 4 miles from Leeds" walks 4 miles too.

**3. "Length of walk" is walked, and not checked.**
- Input: `Mill Walk⏎Length of walk: 8 km⏎Head north for 5 km.`
- Right: the legs fall 3 km short, as they do under "Length: 8 km". "Length of route: 8 km" at least gets a doubt.
- Got: no notes, with 13 km walked and no advertised length.
- The sound sheet `Mill Walk⏎Distance: 5 km⏎An easy walk of 5 km through woods.⏎Head north for 5 km.` gets "The legs run 5 km over".

**4. A leg, or another path's length, is taken for the advertised length.**
- Input: `Distance: 5 km⏎Head north for 4 km. Turn left for a 1 km walk beside the river.`
- Right: no notes, as with "Turn left for 1 km beside the river", since 4 and 1 make 5.
- Got: both "The legs fall 1 km short" and "The legs run 3 km over", and the last leg isn't drawn.
- In another sound 5 km sheet, "follow the 80 mile route of the Dales Way for 2 km" gets "The legs fall 76.89 mi short".

**5. Pip turns down a side track that's only passed.**
- Input: `Head north for 1 km. Pass a track turning left. Continue north.`
- Right: no contradiction, since the walker never turns. "Pass a track that goes left" gets a doubt, which would do.
- Got: "That turn doesn't lead north". So do "A farm track goes left here" and "The church is immediately left of the path".
- It also hides a mistake. `Head north for 1 km. Pass a track turning left. Turn left and go south.` has no notes.

**6. "Retrace your route for 1 km" goes straight on.**
- Input: `Head north for 1 km. Retrace your route for 1 km. Turn left and go east.`
- Right: no contradiction, as with "Retrace your steps", since left of south is east. If Pip doesn't know the words, SPEC.md has it admit that it's lost.
- Got: "That turn doesn't lead east", while the wrong "go west" passes. "Retrace steps", "Retrace our steps" and "Backtrack" fail too.

**7. A height on the way up is taken for the top of the climb.**
- Input: `Start at 100 m. Climb 200 m, passing a farm at 150 m, to the summit at 300 m.`
- Right: no notes. The figures agree, and README.md judges a height only at the end of a slope.
- Got: "This climb doesn't add up", on the farm's 150 m.
- A figure that's measured from something else is taken for Pip's height too. After "Start at 300 m", both "Climb to 50 m below the summit" and "Climb past a waterfall with a height of 20 m to the tarn at 400 m" get "This climb ends lower than it began".

**8. A heading that's written before its turn is turned again.**
- Input: `Head north for 1 km. Head west, turning left at the church. Turn right and go north.`
- Right: no notes, as with "Turn left at the church, heading west".
- Got: "That turn doesn't lead north", since Pip went west and then turned south. "Go west (turn left) at the church" does the same.
- The wrong `Head north for 1 km. Head east, turning left at the church.` has no notes.

**9. "Sharply" and "slightly" are passed over after the side.**
- Input: `Head north for 1 km. Turn left sharply and head south.`
- Right: no notes, as with "Turn sharply left". README.md makes a sharp turn 135°, and allows 45°.
- Got: "That turn doesn't lead south". "Turn right slightly and head NNE" is faulted too, though "Turn slightly right" passes.

**10. A lettered waypoint is a heading.**
- Input: `Head north for 1 km. Turn left at point E and walk 1 km.`
- Right: the leg runs west, as it does from "point D". A doubt would do.
- Got: "That turn doesn't lead east", and Pip walks east.

### For the owner to decide

- **Should unknown words beside a distance get a doubt?** README.md passes them over as scenery. So "Head ne for 1 km", "Head eastbound for 1 km" and "Go leftwards for 1 km" all go straight on, and a sound heading after them is faulted. "Switch-backs" doesn't wind, though "switchbacks" does, and "Don´t turn left", with an accent for its apostrophe, turns left.
- **Should a figure for one stage be the whole walk's?** "(total 3 km)" after the first of two legs gets "The legs run 2 km over", though "(running total 3 km)" passes. A "Distance:" after each numbered step is faulted too.
- **Should a length in two units be checked against itself?** "Distance: 10 km (5 miles)" passes over 10 km of legs, though 5 miles is 8 km.
- **Should a slope go on past its first height?** "Start at 500 m. Descend past the farm at 200 m to the ford at 300 m" has no notes.
- **Should a side trip get a doubt?** "For a shortcut, turn left here" and "You could turn left here for the pub" are both taken, so "Continue north" after them is faulted.
- **Should a direction inside a remark get a doubt?** "Note: muddy, so turn left here" is skipped, and the sound "Continue west" after it is faulted.
- **Should a bare step number be a list's marker?** With "1 Head north" or "Step 1: Head north", every step gets a doubt and nothing is checked.
