# Trail Directions Checker

Paste in the directions for a hike. Pip, a small cheerful walker, follows them sentence by sentence, and highlights the turns, heights and distances that contradict each other.

- Choose **New walk** and paste your route sheet, or try fixing one of the **Samples**.
- Click a highlight to see the earlier sentence that it disagrees with. The sketch and the profile redraw as you correct the words.
- **Walk it** sends Pip along the route, with a heading, a distance and a height at each sentence.
- **Start facing**, above the sketch, says which way Pip sets off when the sheet doesn't.
- **Phrases Pip knows** has examples, and a place to try a sentence. Pip reads only English.
- **Club phrases** teaches Pip your club's house style, such as "TL" for "turn left". **Teach Pip** begins one from a sentence that Pip couldn't follow.

There's no server, and your sheets and club phrases are saved only in your browser. The page is written in Stet, whose pages are experimental, and it has been tried only in Chromium.

    stet run --watch    # serves the page, and needs Node 22.15 or later
    stet test           # needs Chromium too, and --scripts adds those in test/
    stet prove
    stet release        # writes the site to site/dist

## The rules that it keeps

**The proofs start from what Pip read, and the reading is only tested.** That includes what the words mean, where a sentence ends, and which lines are skipped as titles or remarks. If Pip misreads or skips a direction, it can miss a mistake or fault a sound sheet, and show no doubt. REVIEWS.md has examples.

The wording of the notes and what the page draws are only tested too. Nor does any proof rule out a needless doubt or a crash, so the tests try generated and damaged texts.

**Every contradiction points to the words behind it.**
- Proved: every clash that Pip finds gets a note, and nothing else is called a contradiction. A note on a heading is on that heading's words, and cites the last heading and the turns since. A note on a height is on that height's words, and cites the one stated just before it, with no unclear sentence between them. A note on a total joins the total to the last of its parts.
- Proved: the words that a note points at are in your own text, inside the sentence that's quoted with them. A note never points at only part of a club phrase.
- Proved: a letter is highlighted just when a note marks it, and no doubt hides a contradiction. A caret in a highlight selects a note that's highlighted there, and just that note's earlier words are picked out as earlier.
- Tested: that Pip picks the right words within a sentence, and whole ones, and that a note on a height has the right slopes. Mistakes are planted in generated routes, and a wrong heading or a backward slope has to get one note, at exactly its words.

**A sheet gets the same notes as if each of its sentences had its club phrases written out.**
- Proved: Pip walks a written-out copy of the sheet, which has just the sentences that the sheet has with no club phrases. Each letter of the copy is one of yours, or stands for a whole club phrase. You get just the notes that the copy gets, each moved back to your own words.
- Proved: the list never has over 200 phrases, or two with the very same words. A refusal leaves it as it was, and teaching, changing or removing one phrase leaves the others alone.
- Tested: where a phrase matches, that the copy has its meaning there and leaves out nothing of yours, and which phrases are refused. Generated sheets in shorthand are compared with the same sheets written out by hand, note for note and place for place.

**Two heights contradict each other only if the sheet says what the ground does on every stretch between them.**
- Proved, for a whole sheet: every stretch between the two has a slope or is called level. That may be said just before the stretch, as in "Climb. Walk 1 km". A stretch is anything with a distance, a destination, a verb of travel or a bend, but a bare "Head north" isn't one. If the sheet doesn't say what a stretch does, a clash across it gets only a doubt, which is on the later height and cites the earlier.
- Tested: which words make a stretch or call it level, that the ground between two turns counts too, and that heights are still faulted when all the ground is told.

**A lost walker says so, and judges no turns until it's given a heading.**
- Proved, for a whole sheet: after a sentence that wasn't understood, Pip has no heading and no height. After a winding path Pip has no heading, even if it "winds north". Each of those gets a doubt on its words. No turn is faulted from there to the next heading, nor is that heading, and turns are judged again after it.
- Tested: which sentences count as unclear or winding, including every form of each verb for winding and which retraced steps wind, and where in its sentence a path winds. So is the doubt about a turn that comes before the first heading. Generated sheets are also compared with a second, plain walker.

**A chosen start steers Pip, but no heading is faulted against it.**
- Proved, for a whole sheet: after each sentence Pip faces where the turns lead from the chosen way, until a heading replaces it or Pip is lost, which gets its doubt. A heading is faulted only against an earlier one in the sheet.
- Tested: that with no way chosen the notes are as they were, which retraced steps wind, and what the sketch, the gauge and Pip's words show. Generated sheets with no headings are compared with the same sheets begun by "Face north" or the like.

**Your text changes only when you change it. Writing in one sheet never changes, removes or brings back another, in any tab, however slow.**
- Proved, of the list of your sheets: writing a sheet keeps its text exactly, and touches no other sheet. Choosing a start changes no text and no other sheet's choice. Writing changes no choice, except that a new sheet brings its own, and an emptied or deleted one takes its own away.
- Proved, of the list that's read back: each sheet's text and choice are its own saved ones, or else those that it had before sheets were saved apart. Nothing that's saved of another sheet can change them. Telling which sheet a saved record belongs to is only tested.
- Proved, or checked by the compiler: only the editor can ask for a sheet to be written, and it passes on what you typed to the letter. The Delete button needs a yes, though emptying a sheet removes it without asking. The highlighted copy spells your text with no letter added, dropped or changed.
- Tested: saving itself, which joins the page to that list and the list to your browser's storage. So it's only tested that your text arrives untouched, that a text, a choice or a deletion goes to the right sheet, and that nothing else overwrites your sheets. The tests cover no-break spaces and soft hyphens, reloading, Undo, full storage, two tabs, samples, empty sheets, and sheets saved by earlier versions of the page. Two scripts in test/ drive a busy tab beside another in Chromium, through each pair of writing, choosing, emptying, deleting and beginning a sheet, and with a sheet of 48 KB. The tests also check that notes, the walker, the phrasebook and club phrases leave your text alone.

Undo starts afresh if another tab changes the open sheet. Writing in a sample makes a sheet of your own.

## Saving

**Each sheet is saved by itself,** in the browser's IndexedDB, and its Start facing apart from its text. A tab saves only what you changed in it. If two tabs write in the same sheet at once, the later save wins. A save takes a moment, during which the browser asks before closing the tab, and a slow one shows "Saving…". My walks keeps the order in which the sheets were begun.

**Sheets that were saved all together,** by earlier versions of the page, open as they were. Deleting one erases it there too. Reload any tab that still has an earlier version open, since it doesn't see what this one saves.

**When storage is full,** the tab keeps your words and says "Not saved". It stays so until there's room and you next change a sheet in that tab. Then it saves all that was waiting, even over what another tab has since done to those same sheets. If the browser won't let the page read your sheets, it says "Not saved" too, and writing makes a new sheet.

**Club phrases are still saved as one list.** So a phrase can be lost if another is taught in a tab that hasn't yet heard of it. And once storage has been full, a tab may stay unable to save phrases until it's reloaded.

## How Pip judges

**Turns.** To bear or fork is 45°, to turn is 90°, and a sharp turn is 135°. A heading is checked if it comes straight after a turn, or is said to continue on the same path, as it isn't in "Join the lane and continue east". It's proved that such a heading is faulted just when it's over 45° from where the last heading and all the turns since would lead. A wrong turn is caught only by such a heading, so after "Head north", "Turn left for 500 m. Head east" passes. Pip can't follow "go right" or "walk right" before "through", "up to" or "to the end", but "Turn right through the gate" turns.

**Where a path turns.** "The lane turns right" turns Pip. But if a sentence says "where" or "when" it does, and also says to turn or go straight on, with no stretch between the two, Pip obeys only the order. Either may come first. In "Where the lane turns right to the farm" or "after 500 m", no stretch comes between. A heading isn't such an order, so "Where the lane turns right, continue north" still turns. A lane that "bends" still winds, and "Turn left, and where the lane turns right follow it" is only one turn.

**Side paths.** A path, track, lane or the like that has "a" or "an", and turns or goes to one side, gets a doubt, as in "Pass a track turning left" and "A farm track goes left here". Up to three words may describe it. "The church is immediately left of the path" gets a doubt too. But "Where a track turns left, go straight on" only goes straight on, and "Pass a track going to the left" is scenery. Pip still turns after a comma, as in "Pass a track, turning left", and with "the track", "another track" or "a wall".

**Keeping to a side.** Before "edge", "side", "bank", "verge" or "along", with or without "-hand", keeping left or right is a stretch with no turn, as "Follow the right bank" is. So is "Keep to the left-hand field edge". "Keep left" and "Keep to the left at the fork" bear, but "At the fork keep left along the wall" doesn't, so write "bear left" there.

**Winding.** Each verb for winding counts in its plain, -s, -ing and -ed forms, even as a noun, as in "a sharp bend". They include "spiral" and "dog-leg", and "curvy" and "tortuous" wind too. A "loop" that names the outing doesn't wind, and nor does a "round trip". A heading that's taken at or after a bend isn't judged, even if it's written first, as in "Continue east after the bend". "After the zigzags, head south" gives Pip its bearings back, but "Head south after the zigzags" doesn't.

**Retracing.** Retraced steps turn Pip around if the whole walk before the about-turn was one straight line, and otherwise count as a winding path. Any turn or change of heading on the way spoils the line, and so does a winding or a new path, an unclear sentence or an earlier about-turn. That's so even if the steps go back over only the last leg. "Turn around and retrace your steps" turns once, even as two sentences.

**Things said twice.** "After 2 km" adds nothing if it equals the leg just before it, with no turn, heading or other stretch between, and no "another" or "further". So "Head north for 500 m. After 500 m turn left" walks 500 m. But of two "after" distances in a row the second always counts, even if the first added nothing, so "After 500 m cross a stile. After 500 m turn left" walks 1 km. "In 500 m" is read in the same way, and a landmark's distance within a leg isn't one of the two. Pip can't follow a sentence with a turn and then "take" or "taking" on the same side, as in "Turn left to take the track on your left". It's two turns if "then", an ordinal, "next" or a stretch comes between, or if they're in two sentences.

**Ground.** A stretch with no slope may rise or fall, unless it's called level or flat. Heights that disagree across one are only a doubt, which costs no bearings. A slope or a "level" lasts for one leg, and never describes an earlier sentence's. "To the flat summit" and "a level crossing" say nothing of the way, and in "Walk 1 km and descend", the 1 km has no slope. A place that's only reached or passed, as in "At the summit, descend", isn't a stretch. The gauge and the profile still carry the last height across untold ground. "Up" or "down" a lane, road or street is no slope, though it is of a track or a path. Nor is "end up" one.

**Heights.** A height is judged only at the end of a slope. After steps that are retraced with no word of a slope, Pip has no height until it's given one. It's proved that a descent from a stated height is said to go the wrong way just when it ends over half a metre higher, and likewise a climb. The same is proved after other exactly measured slopes, and that such a run may miss its height by 10 m and no more. Each of the two heights that's "about" so much adds 20 m to those allowances, which is proved too. Which slopes lead to a height, and so whether it's judged at all, is only tested. In "Walk 500 m and climb for 300 m", the climb is the second leg.

**Stiles.** Climbing a stile, gate, fence or wall, or climbing over one or several, counts as crossing it and gains no height. Up to three words may describe it. Climbing to one is still a climb.

**Length.** The advertised figure may have been rounded, by between 2% and 10%, and a leg that's "about" so long may be 10% out. It's proved that a sum within 2% is accepted, and that one beyond the widest allowance isn't. It's also proved that the legs aren't found to fall short while one of them is unmeasured or a sentence is unclear. Such a shortfall is highlighted as a doubt. It's proved too that if any distance was read, every advertised length is judged against all of them, each counted once. Finding the advertised length, the distances and the unmeasured legs is only tested, partly on directions written for generated routes, which have every angle of turn, every unit, and climbs and descents.

**Ascent.** "The walk has 300 m of ascent" advertises it, as "Ascent: 300 m" does. It's proved that an advertised ascent is faulted just when Pip's count of the climbing exceeds it by over 10% plus 10 m, provided that no two heights contradict each other. While they do, it isn't judged. The count is only tested, and makes no allowance for "about".

**Distance so far.** "You have now walked 3 km" is checked against the legs that are written before it. Those later in its sentence count only if that avoids a contradiction, as in "Reach the gate, 3 km from the start, after 1 km". So after 2 km, "You have now walked 3 km, so turn left and walk 1 km" passes. It's proved that the legs don't fall short of it while one before it is unmeasured, or an earlier sentence is unclear, and that it's only ever faulted on the legs that are written before it. That a wrong one is caught at all is only tested, and so is how many legs have been walked by each sentence.

**Stretches.** Turning or crossing to a place, "to reach" it or for a time is a stretch of walking. So are "after 20 minutes", retracing your steps, and crossing a field or a moor. With no distance it's unmeasured, as "Follow the lane to the inn" is, and a heading in the next sentence doesn't describe its turn. "Turn to the left", "Turn left on to the lane" and "Cross the stile" cover no ground. In "Walk 2 km, crossing the field to the inn", the crossing is part of the 2 km, but "Walk 2 km and descend to the inn" is two stretches. So is "Follow the lane. Follow the river for 1 km", even if both name the same path, but "Follow it", "Continue" and "Walk 1 km" measure the lane.

**Landmarks.** When a measured leg is followed in the same sentence by "passing" or "crossing" something "after" a distance, that distance lies within the leg and adds nothing. If it's longer than the leg, Pip can't follow the sentence. Any other "after 500 m" adds on, even in "Walk 2 km and pass a farm after 500 m", or when a turn or another leg has begun in between.

**Signs.** Words in quotation marks, single or double, straight or curly, neither move nor steer Pip if they come directly after "sign", "signpost", "signed", "signposted" or "marked". A colon, comma or bracket may come between, and the marks have to close on the same line or the next. With no marks, a distance directly after the wording gets a doubt, as in "signed Otley 2 km", but a "left" or a "north" there is read as it is anywhere. "Signed Otley, for 2 km" and "follow the marked path 2 km" are legs. So are "signed Otley, 2 km" and "to the inn, 2 km from the church", since the words can't settle it.

**Titles.** A first line with no full stop and no clear order is a title. It isn't walked, even if it mentions winding, and any miles or kilometres in it are the advertised length. "4 miles from Leeds" and "4 miles north of Leeds" aren't, even in "4 miles from Leeds to Otley".

**Scenery.** "A bench facing south" gives no heading, and "see for 20 miles" is no leg. Any thing with "a" or "there is" may face that way, but "the church facing south", "a gate facing south" and "Start at a pub facing south" are Pip's own heading.

**Sentences.** None ends inside a sign's quotation marks. "St." between two capitalised words ends a sentence, unless the first of them opens it or both are all in capitals. So it does in "along High St. Do not cross", and wrongly in "to Bury St. Edmunds".

**Labelled lines.** A label is up to four words and a colon at the start of a line, such as "Grade:" or "How to get there:". Its line ends at a blank line, and at its line break if its last word and the next line both begin with a capital. So "Grade: A" and "Refreshments: The King's Head" don't swallow the direction below, but a name that's wrapped after "The" is cut in two. A short line that ends in such a word also ends before an order in small letters, such as "head north". Otherwise it joins the next as any line does: after a comma or a word such as "the", or if it's long and the next begins with a small letter or a figure. So "Parking: beside the" goes on to "Mill Inn", and a direction that begins "500 m on" needs a blank line below "Grade: A".

**The sketch.** A distance goes above its leg, or else below it or toward one end, and is left out if there's no room. It's proved that the patches of paper that are kept for the distances don't overlap each other, or those for the pins. That the writing fits its patch is only tested.

The rules for labelled lines, signs, side paths, keeping to a side and things said twice are all part of the reading, so they're only tested, on wordings that are put together at random.

After a contradiction, Pip believes the newer words and walks on. Pip knows phrases and not the ground, so "follow the river" is taken to go straight. Unknown words beside a known phrase are passed over as scenery, unless they might steer: a stray "left", a compass point, a figure, an "if" or a "not". Some idioms fool it: "head right through the wood" is a turn, and "walk down the track" is a descent.

## Start facing

**The choice** is one of the eight compass points, or "not set", which is how every sheet begins. Pip faces that way before the first sentence, and turns from there, so there's no "I have no heading yet" doubt. "Try a sentence" and the phrasebook don't use it.

**The sheet's own headings** steer Pip as they always do. The choice has no words for a note to point at, so no heading is faulted against it. Facing north, "Turn left and go east" simply goes east.

**Losing it.** A winding path, an unclear sentence or a new path with no turn costs Pip the chosen way, as it would any heading, and gets its doubt. So "Join the lane" gets a doubt that it doesn't get while Pip has no heading to lose. Only a heading in the sheet brings Pip's bearings back, and until then the sketch guesses onward from the way that Pip last faced.

**Retracing** goes by the chosen way too. "Walk 1 km. Head north for 2 km" is one straight line if Pip starts facing north, and "Walk 1 km. Continue north" isn't if Pip starts facing east.

**It belongs to one sheet.** It's saved with that sheet, shared by your tabs, and deleted with it. On a sample or an empty sheet it lasts while that's open in that tab, and is kept once you write there. So it outlasts clearing a sheet to paste it afresh. Choosing never changes your text or another sheet's choice, and doesn't make a sample your own.

## Club phrases

**The list.** A club phrase has your words and their meaning, which is other words or nothing. One list of up to 200 serves every sheet, the samples and "Try a sentence", and your tabs share it. The phrasebook's own examples are read without it. It starts with TL, TR, BL, BR, SO and X, and one that you remove stays removed. A phrase that you change keeps its place in the order of teaching. If another tab has removed it meanwhile, it's taught afresh.

**Matching.** Sentences end where your own words end them, and a phrase matches within one, with no letter or digit touching either end.
- A space matches any spacing, or none beside a figure. Straight and curly apostrophes are alike.
- A phrase with no small letters matches only capitals. Any other matches in either case.
- "#" stands for one figure in digits, such as 3, 1.5, 5,200 or 1/2, and each "#" in the meaning takes the next of them. No match begins or ends inside a figure.
- Of matches that overlap, the one that starts first wins, then the longest, then the one taught first. Club phrases come before Pip's own, and a meaning isn't searched again.
- Two capitals name a map square, and don't match by themselves, before two figures, as in "TL 123 456", or before one of six, eight or ten digits, as in "SO 123456". Only spacing may come between them. "1 1/2" isn't two figures, and the one figure has no comma, point or slash. Outside a title or a remark, that one figure still gets a doubt, since Pip can't tell what it measures.

**Reading.** Pip reads the meaning, as you spelled it, in place of your words and by all the rules above. Words that mean nothing are passed over. A sentence with nothing else in it is only a remark, which gets no doubt and costs no bearings or height. It doesn't count as the first line, so a title may follow it.

**Showing.** A club phrase has a thin outline in the sheet, which is dashed if it was passed over. A note that rests on any part of a meaning highlights your whole phrase, quotes it with its reading, as in “TL” (turn left), and has an "Edit" that selects it. If two notes rest on one phrase, choose between them in the list or on the sketch. While you write a phrase, the count of its matches leaves out those that another phrase would win.

**Refusals.** Spaces at either end of the words or the meaning are dropped, and so is a final full stop. A phrase is refused if its words have no letter, if its meaning has more "#" than its words, if either has over 200 characters or more than one sentence, or if the list is full. It's also refused if its words equal another's once all spacing is taken out. So "T L" is the same as "TL", but "tl" isn't.

## The code

In site/src, club/ keeps the club phrases and writes a sheet out in longhand. reading/ turns that into moves, and its vocabulary.stet has every phrase. rules/ walks the moves, and its promises.stet says what the proofs expect a walk to find. report/ words the notes and moves them back to the author's text, drawing/ lays out the pictures, and views/ shows them. The state is in sheets.stet, lessons.stet, desk.stet and stride.stet. `stet prove` keeps its slower proofs in proofs/found, which is committed.

The page uses Stet's look, icons, menus, tabs, dialog, toasts, data table and zoomable. It leaves out code_view's `CodeField`, whose lines don't wrap and whose marks are all of one kind, and extra/panes, since the three panels have to rearrange themselves on a tablet or a phone. Start facing is a plain select and not a combobox, since nine choices need no typing and a phone has its own picker.

The data table brings one exemption from Stet's checks on what goes into the page's markup. It's `markup.attribute_text`, which lets any text into an attribute that HTML doesn't define, such as the `data-label` that holds a cell's column heading. That would be unsafe if a script ran such an attribute, or showed it as markup. This project's own code never calls it, and it's tested that markup in a phrase's words or meaning stays plain text in the table, its search, the form, the sheet and the notes.
