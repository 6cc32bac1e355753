# Trail Directions Checker

This page checks the written directions for a hike. It's for the volunteer who edits a club's route sheets and can't reread every one with a map and pencil. Pip, a small cheerful walker, follows a sheet sentence by sentence, and highlights the turns, heights and distances that contradict each other. Pip reads only English, and knows phrases and not the ground. There's no server, so your sheets stay in your browser.

## Checking a sheet

You need Stet, and Node 22.15 or later. Run this, and open the address that it prints:

    stet run --watch

Choose **New walk**, and paste in this sheet:

    Mill Walk
    Distance: 4 km
    Head north for 1 km to the cairn at 300 m.
    Turn left and go east, descending for 1 km to the mill at 350 m.
    The lane winds for 1 km to the inn.

Pip says "3 contradictions found, and 1 doubt", and gives these notes. A doubt marks something that Pip can't follow or can't be sure of.

1. **That turn doesn’t lead east.** After “Head north”, then “Turn left”, I’m facing west. But this says “go east”. Should it be “turn right”, or else “west”?
2. **This descent ends higher than it began.** I was at 300 m before “descending”. But “350 m” is 50 m higher. Is one of the heights wrong, or is this really a climb?
3. **I’ve lost my bearings.** After “winds” I could be facing any way at all. With no bearings, I judge no turns until you give me a heading, such as “head north”.
4. **The legs fall 1 km short.** I walked 1 km + 1 km + 1 km, which makes 3 km. But the sheet says “4 km”. Is a leg missing, or the total too large?

Click a highlight to see the earlier sentence that it disagrees with. The sketch and the profile redraw as you correct the words. Change "left" to "right", "350 m" to "250 m" and "4 km" to "3 km", and only the doubt is left.

- **Samples** has more sheets to try fixing.
- **Walk it** sends Pip along the route, and shows a heading, a distance and a height at each sentence.
- **Start facing** says which way Pip sets off when the sheet doesn't.
- **Phrases Pip knows** has examples, and a place to try a sentence.
- **Club phrases** teaches Pip your house style, such as "TL" for "turn left". **Teach Pip** begins one from a sentence that Pip couldn't follow.

## What's proved and what's only tested

**The proofs start from what Pip read, and the reading is only tested.** If Pip misreads or skips a direction, it can miss a mistake or fault a sound sheet, and show no doubt. [Known limits](#known-limits) lists the wordings that do this. The allowances that are mentioned here are under [The rules](#the-rules).

### Proved

**Every contradiction points to the words behind it.**
- Every clash that Pip finds gets a note, and nothing else is called a contradiction.
- A note on a heading is on that heading's words, and cites the last heading and the turns since. A note on a height is on that height's words, and cites the one stated just before it, with no unclear sentence between them. A note on a total joins the total to the last of its parts.
- The words that a note points at are in your own text, inside the sentence that's quoted with them. They are never only part of a club phrase.
- A letter is highlighted just when a note marks it, and no doubt hides a contradiction. A caret in a highlight selects a note that's highlighted there, and just that note's earlier words are picked out as earlier.

**Turns are judged only while Pip has its bearings.**
- A heading that's checked is faulted just when it's beyond the allowance from where the last heading and all the turns since would lead.
- After an unclear sentence, Pip has no heading and no height. After a winding path Pip has no heading, even if it "winds north". Each gets a doubt on its words. No turn is faulted from there to the next heading, nor is that heading, and turns are judged again after it.
- With a chosen start, Pip faces where the turns lead from that way, until a heading replaces it or Pip is lost. A heading is faulted only against an earlier one in the sheet.

**Heights contradict each other only across ground that the sheet describes.**
- Every stretch between two such heights has a slope or is called level. Otherwise the clash gets only a doubt, which is on the later height and cites the earlier.
- A slope from a stated height is said to go the wrong way just when it ends beyond the allowance, even after other exactly measured slopes. Such a run may miss its height by its allowance and no more.

**Totals are judged within their allowances.**
- If any distance was read, every advertised length is judged against all of them, each counted once. A sum within the narrowest allowance is accepted, and one beyond the widest isn't.
- The legs aren't found to fall short while one of them is unmeasured or a sentence is unclear. For a distance so far, that goes by what comes before it, and it's only ever faulted on the legs that are written before it.
- An advertised ascent is faulted just when Pip's count of the climbing exceeds its allowance, provided that no two heights contradict each other.

**A sheet gets the same notes as if its club phrases were written out.**
- Pip walks a written-out copy, which has just the sentences that the sheet has with no club phrases. Each letter of the copy is one of yours, or stands for a whole club phrase. You get just the notes that the copy gets, each moved back to your own words.
- The list never goes over its limit, or has two phrases with the very same words. A refusal leaves it as it was, and teaching, changing or removing one phrase leaves the others alone.

**Your text changes only when you change it.**
- What's saved when you write reads back as exactly your text. What's saved when you choose a start changes no text. Neither can change, remove or bring back another sheet or its choice, whatever other tabs have saved meanwhile.
- Writing changes no choice, except that a new sheet brings its own, and an emptied or deleted one takes its own away.
- Each sheet reads back with its own saved text and choice, or else with those that an earlier version of the page saved. The list for My walks has just the sheets that aren't empty.
- Only the editor can ask for a sheet to be written, and it passes on what you typed to the letter. The Delete button needs a yes. The highlighted copy spells your text with no letter added, dropped or changed.
- The compiler lets only saving.stet save a sheet's records. Only writing and deleting can use its `write`, only choosing a start can use its `choose_start`, and opening a sheet can't save a record in any way.

**The sketch keeps room for its writing.** The patches of paper that are kept for the distances don't overlap each other, or those for the pins.

### Only tested

- **The reading** is tested on cases and on wordings that are put together at random. That covers what the words mean, where a sentence ends, which lines are skipped, which words make a stretch or call it level, and which sentences are unclear or wind. It covers finding the totals, the distances and the unmeasured legs, and picking the right whole words for a note.
- **Some of the judging** is tested on directions that are written for generated routes, with mistakes planted in them, and against a second, plain walker. That covers which slopes lead to a height, that heights are still faulted when all the ground is told, and that the ground between two turns counts. It covers the count of the climbing, how many legs have been walked by each sentence, that a wrong distance so far is caught, and the doubt on a turn before the first heading.
- **Club phrases** are tested against the same sheets written out by hand. That covers where a phrase matches, that the copy has its meaning there and leaves out nothing of yours, and which phrases are refused.
- **Start facing** is tested against the same sheets begun by "Face north" or the like. That it changes no note while it's not set is only tested too.
- **Saving itself** joins the page to your browser's storage. So it's only tested that your text arrives untouched, that a change goes to the right sheet, that My walks keeps its order, and that saving.stet saves nothing else. The tests cover odd characters, reloading, Undo, full storage, two tabs, samples, empty sheets, older saves and looking through 120 sheets. Two scripts in test/ drive a busy tab beside another in Chromium, through each pair of changes and with a sheet of 48 KB.
- **What the page shows** is only tested, including the wording of the notes, the gauges, and whether the sketch's writing fits its patch.

No proof rules out a needless doubt or a crash, so the tests also try generated and damaged texts.

## The rules

After a contradiction, Pip believes the newer words and walks on. Unknown words beside a known phrase are passed over as scenery, unless they might steer, as a stray "left", a compass point, a figure, an "if" or a "not" might. "Follow the river" is taken to go straight.

### Turns and bearings

**Turns.** To bear or fork is 45°, to turn is 90°, and a sharp turn is 135°. A heading is checked if it comes straight after a turn, or is said to continue on the same path, as it isn't in "Join the lane and continue east". It may be 45° out. A wrong turn is caught only by such a heading, so after "Head north", "Turn left for 500 m. Head east" passes. Pip can't follow "go right" or "walk right" before "through", "up to" or "to the end", but "Turn right through the gate" turns.

**Where a path turns.** "The lane turns right" turns Pip. But if a sentence says "where" or "when" it does, and also says to turn or go straight on, with no stretch between the two, Pip obeys only the order. Either may come first. In "Where the lane turns right to the farm" or "after 500 m", no stretch comes between. A heading isn't such an order, so "Where the lane turns right, continue north" still turns. A lane that "bends" still winds, and "Turn left, and where the lane turns right follow it" is only one turn.

**Side paths.** A path, track, lane or the like that has "a" or "an", and turns or goes to one side, gets a doubt, as in "Pass a track turning left" and "A farm track goes left here". Up to three words may describe it. "The church is immediately left of the path" gets a doubt too. But "Where a track turns left, go straight on" only goes straight on, and "Pass a track going to the left" is scenery. Pip still turns after a comma, as in "Pass a track, turning left", and with "the track", "another track" or "a wall".

**Keeping to a side.** Before "edge", "side", "bank", "verge" or "along", with or without "-hand", keeping left or right is a stretch with no turn, as "Follow the right bank" is. So is "Keep to the left-hand field edge". "Keep left" and "Keep to the left at the fork" bear, but "At the fork keep left along the wall" doesn't, so write "bear left" there.

**A turn that's said twice.** Pip can't follow a sentence with a turn and then "take" or "taking" on the same side, as in "Turn left to take the track on your left". It's two turns if "then", an ordinal, "next" or a stretch comes between, or if they're in two sentences.

**Winding.** Each verb for winding counts in its plain, -s, -ing and -ed forms, even as a noun, as in "a sharp bend". They include "spiral" and "dog-leg", and "curvy" and "tortuous" wind too. A "loop" that names the outing doesn't wind, and nor does a "round trip". A heading that's taken at or after a bend isn't judged, even if it's written first, as in "Continue east after the bend". "After the zigzags, head south" gives Pip its bearings back, but "Head south after the zigzags" doesn't.

**Retracing.** Retraced steps turn Pip around if the whole walk before the about-turn was one straight line, and otherwise count as a winding path. Any turn or change of heading on the way spoils the line, and so does a winding or a new path, an unclear sentence or an earlier about-turn. That's so even if the steps go back over only the last leg. A chosen start counts too, so "Walk 1 km. Head north for 2 km" is one line if Pip starts facing north, and "Walk 1 km. Continue north" isn't if Pip starts facing east. "Turn around and retrace your steps" turns once, even as two sentences.

### Heights

**Judging a height.** A height is judged only at the end of a slope. A descent may end half a metre higher than it began, and a climb half a metre lower. A run of exactly measured slopes may miss its height by 10 m. Each of the two heights that's "about" so much adds 20 m to those allowances. In "Walk 500 m and climb for 300 m", the climb is the second leg. After steps that are retraced with no word of a slope, Pip has no height until it's given one.

**Ground.** A stretch with no slope may rise or fall, unless it's called level or flat. The doubt about heights that disagree across one costs no bearings, and the gauge and the profile still carry the last height across it. Here a stretch is anything with a distance, a destination, a verb of travel or a bend. A bare "Head north" isn't one, and nor is a place that's only reached or passed, as in "At the summit, descend". A slope or a "level" lasts for one leg. It may be said just before that leg, as in "Climb. Walk 1 km", but never describes an earlier sentence's. "To the flat summit" and "a level crossing" say nothing of the way, and in "Walk 1 km and descend", the 1 km has no slope. "Up" or "down" a lane, road or street is no slope, though it is of a track or a path. Nor is "end up" one.

**Stiles.** Climbing a stile, gate, fence or wall, or climbing over one or several, counts as crossing it and gains no height. Up to three words may describe it. Climbing to one is still a climb.

**Ascent.** "The walk has 300 m of ascent" advertises it, as "Ascent: 300 m" does. The climbing may exceed it by 10% plus 10 m, with no more for "about". It isn't judged while two heights contradict each other.

### Distances

**Length.** The advertised figure may have been rounded, by between 2% and 10%, and a leg that's "about" so long may be 10% out. A shortfall that an unmeasured leg or an unclear sentence might make up is highlighted as a doubt.

**Distance so far.** "You have now walked 3 km" is checked against the legs that are written before it. Those later in its sentence count only if that avoids a contradiction, as in "Reach the gate, 3 km from the start, after 1 km". So after 2 km, "You have now walked 3 km, so turn left and walk 1 km" passes.

**Stretches.** Turning or crossing to a place, "to reach" it or for a time is a stretch of walking. So are "after 20 minutes", retracing your steps, and crossing a field or a moor. With no distance it's unmeasured, as "Follow the lane to the inn" is, and a heading in the next sentence doesn't describe its turn. "Turn to the left", "Turn left on to the lane" and "Cross the stile" cover no ground. In "Walk 2 km, crossing the field to the inn", the crossing is part of the 2 km, but "Walk 2 km and descend to the inn" is two stretches. So is "Follow the lane. Follow the river for 1 km", even if both name the same path, but "Follow it", "Continue" and "Walk 1 km" measure the lane.

**A distance that's said twice.** "After 2 km" adds nothing if it equals the leg just before it, with no turn, heading or other stretch between, and no "another" or "further". So "Head north for 500 m. After 500 m turn left" walks 500 m. But of two "after" distances in a row the second always counts, even if the first added nothing, so "After 500 m cross a stile. After 500 m turn left" walks 1 km. "In 500 m" is read in the same way, and a landmark's distance within a leg isn't one of the two.

**Landmarks.** When a measured leg is followed in the same sentence by "passing" or "crossing" something "after" a distance, that distance lies within the leg and adds nothing. If it's longer than the leg, Pip can't follow the sentence. Any other "after 500 m" adds on, even in "Walk 2 km and pass a farm after 500 m", or when a turn or another leg has begun in between.

### What isn't walked

**Titles.** A first line with no full stop and no clear order is a title. It isn't walked, even if it mentions winding, and any miles or kilometres in it are the advertised length. "4 miles from Leeds" and "4 miles north of Leeds" aren't, even in "4 miles from Leeds to Otley".

**Remarks.** A sentence is a remark if it begins with Note, Notes, NB, Tip, Map, Maps, Time, Grade, Terrain, Parking, Refreshments or Leader, and a colon. Pip takes nothing from it but a winding path.

**Signs.** Words in quotation marks, single or double, straight or curly, neither move nor steer Pip if they come directly after "sign", "signpost", "signed", "signposted" or "marked". A colon, comma or bracket may come between, and the marks have to close on the same line or the next. With no marks, a distance directly after the wording gets a doubt, as in "signed Otley 2 km", but a "left" or a "north" there is read as it is anywhere. "Signed Otley, for 2 km" and "follow the marked path 2 km" are legs. So are "signed Otley, 2 km" and "to the inn, 2 km from the church", since the words can't settle it.

**Scenery.** "A bench facing south" gives no heading, and "see for 20 miles" is no leg. Any thing with "a" or "there is" may face that way, but "the church facing south", "a gate facing south" and "Start at a pub facing south" are Pip's own heading.

### Where a sentence ends

**Stops.** No sentence ends inside a sign's quotation marks. "St." between two capitalised words ends a sentence, unless the first of them opens it or both are all in capitals. So it does in "along High St. Do not cross", and wrongly in "to Bury St. Edmunds".

**Labelled lines.** A label is up to four words and a colon at the start of a line, such as "Grade:" or "How to get there:". Its line ends at a blank line, and at its line break if its last word and the next line both begin with a capital. So "Grade: A" and "Refreshments: The King's Head" don't swallow the direction below, but a name that's wrapped after "The" is cut in two. A short line that ends in such a word also ends before an order in small letters, such as "head north". Otherwise it joins the next as any line does: after a comma or a word such as "the", or if it's long and the next begins with a small letter or a figure. So "Parking: beside the" goes on to "Mill Inn", and a direction that begins "500 m on" needs a blank line below "Grade: A".

### Start facing

**The choice** is one of the eight compass points, or "not set", which is how every sheet begins. Pip faces that way before the first sentence, so there's no "I have no heading yet" doubt. The sheet's own headings still steer Pip. The choice has no words for a note to point at, so facing north, "Turn left and go east" simply goes east. "Try a sentence" and the phrasebook don't use it.

**Pip loses it** as it would any heading, at a winding path, an unclear sentence or a new path with no turn. So "Join the lane" gets a doubt that it doesn't get while Pip has no heading to lose. Only a heading in the sheet brings Pip's bearings back, and until then the sketch guesses onward from the way that Pip last faced.

**It belongs to one sheet.** It's saved with that sheet, shared by your tabs, and deleted with it. On a sample or an empty sheet it lasts while that's open in that tab, and is kept once you write there. So it outlasts clearing a sheet to paste it afresh. Choosing doesn't make a sample your own.

### Club phrases

**The list.** A club phrase has your words and their meaning, which is other words or nothing. One list of up to 200 serves every sheet, the samples and "Try a sentence", and your tabs share it. The phrasebook's own examples are read without it. It starts with TL, TR, BL, BR, SO and X, and one that you remove stays removed. A phrase that you change keeps its place in the order of teaching. If another tab has removed it meanwhile, it's taught afresh.

**Matching.** Sentences end where your own words end them, and a phrase matches within one, with no letter or digit touching either end.
- A space matches any spacing, or none beside a figure. Straight and curly apostrophes are alike.
- A phrase with no small letters matches only capitals. Any other matches in either case.
- "#" stands for one figure in digits, such as 3, 1.5, 5,200 or 1/2, and each "#" in the meaning takes the next of them. No match begins or ends inside a figure.
- Of matches that overlap, the one that starts first wins, then the longest, then the one taught first. Club phrases come before Pip's own, and a meaning isn't searched again.
- Two capitals name a map square, and don't match by themselves, before two figures, as in "TL 123 456", or before one of six, eight or ten digits, as in "SO 123456". Only spacing may come between them. "1 1/2" isn't two figures, and the one figure has no comma, point or slash. Outside a title or a remark, that one figure still gets a doubt, since Pip can't tell what it measures.

**Reading.** Pip reads the meaning, as you spelled it, in place of your words and by all the rules above. Words that mean nothing are passed over. A sentence with nothing else in it is only a remark, which gets no doubt and costs no bearings or height. It doesn't count as the first line, so a title may follow it.

**Showing.** A club phrase has a thin outline in the sheet, which is dashed if it was passed over. A note that rests on any part of a meaning highlights your whole phrase, quotes it with its reading, as in “TL” (turn left), and has an "Edit" that selects it. If two notes rest on one phrase, choose between them in the list or on the sketch. While you write a phrase, the count of its matches leaves out those that another phrase would win.

**Refusals.** Spaces at either end of the words or the meaning are dropped, and so is a final full stop. A phrase is refused if its words have no letter, if its meaning has more "#" than its words, if either has over 200 characters or more than one sentence, or if the list is full. It's also refused if its words equal another's once all spacing is taken out. So "T L" is the same as "TL", but "tl" isn't.

### The sketch

A distance goes above its leg, or else below it or toward one end, and is left out if there's no room.

### Saving

**Each sheet is saved by itself,** in the browser's IndexedDB, and its Start facing apart from its text. A tab saves only what you changed in it. If two tabs write in the same sheet at once, the later save wins, and Undo starts afresh when another tab changes the open sheet. A save takes a moment, during which the browser asks before closing the tab, and a slow one shows "Saving…". My walks keeps the order in which the sheets were begun. Writing in a sample makes a sheet of your own, and emptying a sheet removes it without asking.

**Sheets that were saved all together,** by earlier versions of the page, open as they were. Deleting one erases it there too. Reload any tab that still has an earlier version open, since it doesn't see what this one saves.

**When storage is full,** the tab keeps your words and says "Not saved". It stays so until there's room and you next change a sheet in that tab. Then it saves all that was waiting, even over what another tab has since done to those same sheets. If the browser won't let the page read your sheets, it says "Not saved" too, and writing makes a new sheet.

## Known limits

Pip misreads these wordings. Most get no doubt, so they can fault a sound sheet or hide a mistake.

### Lengths

| If you write | Pip | Write this instead |
|-|-|-|
| "Mill Walk (8 km, total ascent 100 m)" as the title | walks the 8 km as a leg | "Mill Walk (8 km)", and the ascent on its own line |
| "Length of walk: 8 km" or "An easy walk of 8 km" | walks the 8 km as a leg | "Length: 8 km" or "An easy 8 km walk" |
| "Turn left for a 1 km walk" or "the 80 mile route of the Dales Way" | takes it for the advertised length | "Turn left for 1 km" or "the Dales Way" |
| "(total 3 km)" or "Distance: 3 km" after one stage | takes it for the advertised length | "(running total 3 km)" |
| "Nine Mile Ride" as the title | takes it for the advertised length | "Note: Nine Mile Ride" |
| "Time: 2 hours, Distance: 8 km" | skips the line as a remark | "Distance: 8 km" on its own line |
| "Distance: 10 km (5 miles)" | checks only the 10 km | |
| "with views for 20 miles" | walks 20 miles | "You can see for 20 miles" |
| "for 3 km to the King's Head" | adds an unmeasured leg, so a shortfall is only a doubt | "for 3 km to the inn" |

### Turns

| If you write | Pip | Write this instead |
|-|-|-|
| "Retrace your route", "Retrace steps" or "Backtrack" | goes straight on | "Retrace your steps" |
| "Head west, turning left at the church" | heads west and then turns again | "Turn left at the church, heading west" |
| "Turn left and follow the lane, and at the T-junction go north" | judges "go north" against the left turn | a full stop after "lane" |
| "Turn left sharply" or "Turn right slightly" | turns 90° | "Turn sharply left" or "Turn slightly right" |
| "at point E" or "into Park Road West" | takes it for a heading | "at point e" or "into Park Road" |
| "Head eastbound", "Head ne" or "Go leftwards" | goes straight on | "Head east", "Head NE" or "Go left" |
| a side trip, such as "You could turn left here for the pub" | takes the turn | "Note: you could turn left here" |
| "Note: muddy, so turn left here" | skips the turn | "Note: muddy. Turn left here" |
| "Take in the view on your left", "Go right of the barn" or "Head right through the wood" | turns | "Enjoy the view on your left", "Pass the barn on your left" or "Head through the wood" |
| "Don´t turn left", with an accent for its apostrophe | turns | "Don't turn left", which gets a doubt |
| "meanders" with a soft hyphen or a wrapped hyphen in it, "switch-backs" or "bendy" | doesn't see that the path winds | "meanders" typed afresh, "switchbacks" or "winding" |

### Heights

| If you write | Pip | Write this instead |
|-|-|-|
| "Climb 200 m, passing a farm at 150 m, to the summit at 300 m" | ends the climb at the farm | a sentence for each climb |
| "Descend past the farm at 200 m to the ford at 300 m" | ends the descent at the farm, and misses the mistake | a sentence for each descent |
| "Climb to 50 m below the summit" or "a waterfall with a height of 20 m" | takes the figure for its own height | "to just below the summit" or "a waterfall 20 m high" |
| "Head north. At the summit, descend to 300 m" | counts no climb to the summit | "Head north and climb to the summit. Descend to 300 m" |
| "walk down the track" or "a tumble-down barn" | descends | "walk along the track" or "a barn" |
| "The path rises and falls" | only climbs | "The path rises and descends" |
| "Highest point at 200 m", at the foot of a sheet | adds it to the climbing | "Note: highest point at 200 m" |

### Other limits

- "1 Head north" and "Step 1: Head north" aren't list markers, so each such step gets a doubt and isn't checked. Write "1.", "1)" or "(1)".
- A line that Pip can't follow, such as "By Jo Smith" under the title, costs the chosen start. So does an opening "Leave the car park and turn left". Write "Note: by Jo Smith" and "From the car park, turn left".
- Club phrases are saved as one list, so one can be lost if another is taught in a tab that hasn't yet heard of it. Once storage has been full, a tab may stay unable to save phrases until it's reloaded.
- Stet's pages are experimental, and this one has been tried only in Chromium.

## The code

    stet test       # needs Chromium too, and --scripts adds those in test/
    stet prove      # keeps its slower proofs in proofs/found, which is committed
    stet release    # writes the site to site/dist

The code is in site/src, and a sheet passes through its folders in this order.

- club/ keeps the club phrases, and writes a sheet out in longhand.
- reading/ turns that into moves. Its vocabulary.stet has every phrase, and the word lists for sides, signs, landmarks and repeated distances. The words for figures, line breaks, abbreviations, remarks and repeated turns are in the files that read them.
- rules/ walks the moves. Its promises.stet says what the proofs expect a walk to find, and is kept apart from the code that it checks.
- report/ words the notes, and moves them back to the author's text.
- drawing/ lays out the pictures, and views/ shows them.

rules/shelf.stet says how a sheet is stored, and saving.stet joins that to the browser. The page's state is in sheets.stet, club_phrases.stet, desk.stet and stride.stet. The tests of each rule for reading and judging are in cases/, in a file for each subject.

The page uses Stet's look, icons, menus, tabs, dialog, toasts, data table and zoomable. It leaves out code_view's `CodeField`, whose lines don't wrap and whose marks are all of one kind, and extra/panes, since the three panels have to rearrange themselves on a tablet or a phone. Start facing is a plain select and not a combobox, since nine choices need no typing and a phone has its own picker.

The data table brings one exemption from Stet's checks on what goes into the page's markup. It's `markup.attribute_text`, which lets any text into an attribute that HTML doesn't define, such as the `data-label` that holds a cell's column heading. That would be unsafe if a script ran such an attribute, or showed it as markup. This project's own code never calls it, and it's tested that markup in a phrase's words or meaning stays plain text in the table, its search, the form, the sheet and the notes.
