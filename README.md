# Trail Directions Checker

Paste in the directions for a hike. Pip, a small cheerful walker, follows them sentence by sentence, and highlights the turns, heights and distances that contradict each other.

- Choose **New walk** and paste your route sheet, or try fixing one of the **Samples**.
- Click a highlight to see the earlier sentence that it disagrees with. The sketch and the profile redraw as you correct the words.
- **Walk it** sends Pip along the route, with a heading, a distance and a height at each sentence.
- **Phrases Pip knows** has examples, and a place to try a sentence. Pip reads only English.

There's no server, and your sheets are saved only in your browser. The page is written in Stet, whose pages are experimental, and it has been tried only in Chromium.

    stet run --watch    # serves the page, and needs Node 22.15 or later
    stet test           # needs Chromium too
    stet prove
    stet release        # writes the site to site/dist

## Open questions

The spec doesn't settle these. The first four can fault a sound sheet, and the last two can pass a flawed one.

- **Is ground level unless it's said to slope?** Pip takes it so, and faults "Start at 100 m. Follow the track to the summit. Descend to 300 m." It could forget the height after such a leg, and would then catch fewer real slips.
- **Should "about" loosen a stated height?** It doesn't, so a climb from 305 m "to about 300 m" is faulted. The tenth that a rough distance gets would be 90 m on a 900 m hill.
- **Which way do retraced steps end?** Pip turns around once, even if they go back round a corner. It could lose its bearings, at the cost of a doubt on each such walk.
- **Is a thing that's said twice done twice?** "Turn left to take the track on your left" turns twice, and "Walk 2 km. After 2 km, turn left" is 4 km. But "Follow the lane. Follow the river for 1 km" is one measured leg. Each could be a doubt.
- **Does "Head south after the zigzags" give Pip its bearings back?** It doesn't, though "After the zigzags, head south" does.
- **May a leg that's still to come excuse a distance so far?** After 2 km, "You have now walked 3 km, so turn left and walk 1 km" passes.

## The rules that it keeps

**What English means is only tested,** and so are the wording of the notes and everything that the page draws. The proofs cover where each fact was read, and then the way from those facts to the notes and highlights that the page is given. They say nothing about a call that panics, so it's tested that generated and damaged texts cause none.

**Every contradiction points to the words behind it.**
- Proved: every clash that Pip finds gets a note, and nothing else is called a contradiction. A note on a heading is on that heading's words, and cites the last heading and the turns since. A note on a height is on that height's words, and cites the one stated just before it, with no unclear sentence between them. A note on a total joins the total to the last of its parts.
- Proved: each run of words that a note points at lies in the text, within the sentence that's looked up to quote it.
- Proved: a letter is highlighted just when a note marks it, and no doubt hides a contradiction. A caret in a highlight selects a note that's highlighted there, and just that note's earlier words are picked out as earlier.
- Tested: that a fact's place holds the right words of its sentence, and whole ones, and that a note on a height has the right slopes. Mistakes are planted in generated routes, and a wrong heading or a backward slope has to get one note, at exactly its words.

**A lost walker says so, and judges no turns until it's given a heading.**
- Proved, for a whole sheet: after a sentence that wasn't understood, Pip has no heading and no height. After a winding path Pip has no heading, even if it "winds north". Each of those gets a doubt on its words. No turn is faulted from there to the next heading, nor is that heading, and turns are judged again after it.
- Tested: which sentences count as unclear or winding, including every form of each verb for winding, and where in its sentence a path winds. So is the doubt about a turn that comes before the first heading. Generated sheets are also compared with a second, plain walker.

**Your text changes only when you change it.**
- Proved, or checked by the compiler: just one function writes a sheet, only the editor calls it, and deleting one needs a yes. Writing to the shelf of sheets keeps the text exactly, and changes or adds no other sheet. The highlighted copy spells the text with no letter added, dropped or changed, wherever the caret is.
- Tested: that what you type reaches the shelf untouched, and that notes, the walker and the phrasebook leave your text alone, as well as reloading, Undo, full storage, two tabs, and opening a sample. Undo starts afresh if another tab changes the open sheet. Writing in a sample makes a sheet of your own.

## How Pip judges

**Turns.** To bear or fork is 45°, to turn is 90°, and a sharp turn is 135°. A heading is checked if it comes straight after a turn, or is said to continue on the same path, as it isn't in "Join the lane and continue east". It's proved that such a heading is faulted just when it's over 45° from where the last heading and all the turns since would lead, so a left never passes for a right. The claims add up the turns for themselves, from their own table of angles.

**Winding.** Each verb for winding counts in its plain, -s, -ing and -ed forms, even as a noun, as in "a sharp bend". A "loop" that names the outing doesn't wind, and nor does a "round trip". A heading that's taken at or after a bend isn't judged, even if it's written first, as in "Continue east after the bend".

**Heights.** Ground is level unless the sheet says otherwise, and a slope lasts for one leg. After steps that are retraced with no word of a slope, Pip has no height until it's given one. It's proved that a descent from a stated height is said to go the wrong way just when it ends over half a metre higher, and likewise a climb. The same is proved after other exactly measured slopes, and that such a run may miss its height by 10 m and no more. Which slopes lead to a height, and so whether it's judged at all, is only tested. In "Walk 500 m and climb for 300 m", the climb is the second leg.

**Stiles.** Climbing a stile, gate, fence or wall, or climbing over one, counts as crossing it and gains no height. Up to three words may describe it. Climbing to one is still a climb.

**Length.** The advertised figure may have been rounded, by between 2% and 10%, and a leg that's "about" so long may be 10% out. It's proved that a sum within 2% is accepted, and that one beyond the widest allowance isn't. It's also proved that the legs aren't found to fall short while one of them is unmeasured or a sentence is unclear. Such a shortfall is highlighted as a doubt. It's proved too that if any distance was read, every advertised length is judged against all of them, each counted once. Finding the distances and the unmeasured legs is only tested, partly on directions written for generated routes, which have every angle of turn, every unit, and climbs and descents.

**Ascent.** It's proved that an advertised ascent is faulted only if Pip's count of the climbing exceeds it by over 10% plus 10 m. That count, and that too small a figure is always caught, are only tested.

**Distance so far.** "You have now walked 3 km" is checked against the legs that are written before it. Those later in its sentence count only if that avoids a contradiction, as in "Reach the gate, 3 km from the start, after 1 km". It's proved that the legs don't fall short of it while one before it is unmeasured, or an earlier sentence is unclear, and that it's only ever faulted on the legs that are written before it. How many legs have been walked by each sentence is only tested.

**Stretches.** Turning or crossing to a place, "to reach" it or for a time is a stretch of walking. So are "after 20 minutes" and retracing your steps. With no distance it's unmeasured, as "Follow the lane to the inn" is, and a heading in the next sentence doesn't describe its turn. "Turn to the left", "Turn left on to the lane" and "Cross the stile" cover no ground. In "Walk 2 km, crossing the field to the inn", the crossing is part of the 2 km, but "Walk 2 km and descend to the inn" is two stretches. "Turn around and retrace your steps" turns once, even as two sentences.

**Landmarks.** When a measured leg is followed in the same sentence by "passing" or "crossing" something "after" a distance, that distance lies within the leg and adds nothing. If it's longer than the leg, Pip can't follow the sentence. Any other "after 500 m" adds on, even in "Walk 2 km and pass a farm after 500 m", or when a turn or another leg has begun in between.

**Titles.** A first line with no full stop and no clear order is a title. It isn't walked, even if it mentions winding, and any miles or kilometres in it are the advertised length.

After a contradiction, Pip believes the newer words and walks on. Pip knows phrases and not the ground, so "follow the river" is taken to go straight. Unknown words beside a known phrase are passed over as scenery, unless they might steer: a stray "left", a compass point, a figure, an "if" or a "not". Some idioms fool it: "go right through the wood" is a turn, and "walk down the lane" is a descent.

## The code

In site/src, reading/ turns text into moves, and its vocabulary.stet has every phrase. rules/ walks the moves, and its promises.stet says what the proofs expect a walk to find. report/ words the notes, drawing/ lays out the pictures, and views/ shows them. The state is in sheets.stet, desk.stet and stride.stet. `stet prove` keeps its slower proofs in proofs/found, which is committed.

The page uses Stet's look, icons, menus, tabs, dialog, toasts and zoomable. It leaves out code_view's `CodeField`, whose lines don't wrap and whose marks are all of one kind, and extra/panes, since the three panels have to rearrange themselves on a tablet or a phone.
