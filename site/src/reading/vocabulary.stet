// Every phrase that the walker knows, in the language of patterns.stet. The longest match wins, and
// a tie goes to the rule that's written first. A list of words has spaces between them, whether it
// goes between a pattern's brackets or to `Token.is_among`.
import ../rules/altimeter { Slope }
import ../rules/compass { Turn }
import ../rules/lengths { Unit }
import ../rules/moves { Doubt, Sum }
import ./patterns { Piece, compile, split_words }

pub type Meaning =
  | turn(if_left: Turn, if_right: Turn)
  | retrace
  | straight
  | head        // "head north" sets off that way.
  | facing      // "facing north" only describes.
  | keep        // "continue north" says that the heading hasn't changed.
  | bare_point  // "north", which is a heading only after a verb
  | winding
  | new_path  // "join the lane" may be a turn, but doesn't say which.
  | back
  | travel
  | along  // "down the lane" goes along it, and has no slope.
  | leg
  | leg_before      // "after 200 m" is walked before the turn that it's attached to.
  | bare_length     // "200 m", which is a leg only after a verb
  | slope(Slope)    // "climb"
  | sloping(Slope)  // "climbing", or "uphill"
  | amount(Slope)   // "300 m of ascent", which is a climb unless it's said of the whole outing
  | level           // "level", which may be said of the way or of a place
  | on_level        // "on level ground" is said of the way.
  | flat_place      // "past a flat rock" isn't.
  | levels_out      // "levels out" is said of what lies ahead.
  | height
  | from_height
  | to_height
  | total(Sum)
  | landmark
  | cross     // "cross" covers ground only if it's to a place.
  | crossing  // "crossing" does too, unless it describes the leg before it.
  | scenery
  | halt
  | duration  // "for an hour" is a stretch of walking, unless it follows a halt.
  | at
  | after
  | from
  | to
  | to_place  // "to the inn", but not "to follow the lane" or "on to the lane"
  | then
  | harmless  // "right of way" only looks like an instruction.
  | puzzle(Doubt)

// A pattern `has_way` if it says what's to be followed, so that the words after it needn't.
pub data Rule { meaning: Meaning, pattern: List<Piece>, has_way: Bool }

fn means(meaning: Meaning, patterns: List<Text>, has_way: Bool = false) -> List<Rule> {
  patterns.map(pattern => Rule { meaning, pattern: compile(pattern), has_way })
}

// Nouns for a path. The rules don't all take the same ones, and each of the first three lists has
// all of the one before it.

// Only these make a path's name of the barrier or the land before them, as in "the wall path" and
// "the moor road".
const basic_paths = "path track lane road"

// With these, "take the trail to the inn on your left" is a puzzle, and "a trail facing south" is
// Pip's own heading.
const common_paths = "{basic_paths} footpath bridleway trail"

// Any of these may be a side path, as in "a towpath turning left", or be called signed or marked.
pub const path_names =
  "{common_paths} pathway towpath bridlepath byway route street drive driveway avenue alley ride"

// After these, a plain "turn" is said of the paths, as in "where the two paths turn right".
const plural_paths = "paths tracks trails lanes roads"

// "Up" or "down" one of these is no slope, though it is of any other path.
const road_names = "lane lanes road roads street streets"

// To take the left-hand one of these is to bear left, and not to turn.
const branches = "fork branch path track"

const turn = "turn turns turning"
const bear = "bear bears bearing veer veers veering fork forks forking branch keep"
const go = "go goes head heads walk proceed hike"
const sharp = "sharp sharply hard"
const slight = "half slight slightly diagonally"
const nth = "first second third next"

const turns = [
  means(:puzzle(:loose_side), [
    // In "take the path to the inn on your left", it may be the inn that's on the left.
    "[take taking] … [{common_paths}] to … [on to] [the your] SIDE",
    // These may mean "all the way".
    "[go goes walk] right through",
    "[go goes walk] right up to",
    "[go goes walk] right to the very? end",
  ]),
  means(:turn(:left, :right), [
    "[{turn} {go}] immediately? SIDE",
    "[{turn}] to [the your] SIDE",
    "[{turn}] 90 [degrees °] to? the? SIDE",
    "[take taking make] [a the another] [{nth}]? SIDE [turn turning]?",
    "[take taking] … [on to] [the your] SIDE",
    "[immediately then] SIDE",
  ]),
  means(:turn(:half_left, :half_right), [
    "[{bear}] [{slight} off]? to? the? SIDE",
    "[{turn} {go}] [{slight}] SIDE",
    "[take taking make] a [{slight}] SIDE turn?",
    "[take taking] the SIDE hand? [{branches}]",
  ]),
  means(:turn(:sharp_left, :sharp_right), [
    "[{turn} {bear} {go}] [{sharp}] SIDE",
    "[take taking make] a [{sharp}] SIDE turn?",
  ]),
  means(:turn(:around, :around), [
    "[{turn}] [around round back] END",
    "double back",
    "make a u turn",
  ]),
  means(:retrace, ["[retrace retracing] your steps"]),
  means(:straight, [
    "[{go} keep continue carry] on? straight [on ahead]?",
    "[{go} keep continue] ahead",
    "straight [on ahead across over]",
  ]),
].flatten()

const headings = [
  means(:head, [
    "to? [{go} {turn} {bear}] back? due? POINT",
    "[{go} {turn} {bear}] [to towards] the POINT END",
    "[set sets strike] [off out] due? POINT",
  ]),
  means(:facing, [
    "[heading facing face going walking leading running] due? POINT END",
    "in [a an] POINT direction",
    "bearing of? DEGREES [degrees °]",
  ]),
  means(:bare_point, ["due? POINT END"]),
].flatten()

const same_headings = means(:keep, [
  "to? [continue continues continuing keep carry] on? [heading going walking]? due? POINT",
  "[still now] [heading facing going walking] due? POINT END",
])

pub const winds = """
  wind winds winding zigzag zigzags zigzagging zig zigs zigging meander meanders meandering twist
  twists twisting snake snakes snaking weave weaves weaving wander wanders wandering wiggle wiggles
  wiggling switchback switchbacks switchbacking hairpin hairpins hairpinning bend bends bending
  curve curves curving swing swings swinging loop loops looping round rounds rounding circle circles
  circling skirt skirts skirting wound zigzagged zigged meandered twisted snaked weaved wandered
  wiggled switchbacked hairpinned bent curved swung looped rounded circled skirted around clockwise
  anticlockwise counterclockwise sinuous serpentine twisty wiggly windy curvy tortuous spiral
  spirals spiralling spiraling spiralled spiraled dogleg doglegs doglegging doglegged
  """

// None of these describes the noun after it, so "the path starts to loop" isn't the name of a loop.
pub const linking = """
  to toward towards until till at by beside alongside along past through over under up down from
  with near behind beyond above below between across into onto on in of off for after before via as
  a an the another that which where when then is are will may can you we cross crossing reach
  reaching pass passing follow following keep keeping turn and
  """

const outing = "walk hike route loop circuit circular ramble trail horseshoe"

const joins =
  "take taking join joins joining rejoin leave return bear veer reverse spin detour {turn}"

const travels =
  "{go} walking follow follows following continue continues continuing stroll runs leads"

const a_total_of = "a [total distance length] [distance length]? of"

const paths = [
  means(:winding, [
    "!loop [{winds}]",
    "[{winds}] [{sharp} round]? to? the? SIDE",
    "loop ![{outing} length distance : )]",
    "[make makes making in] [a an] ~[{linking}] loop",
  ]),
  means(:new_path, [
    "[{joins}]",
    "pick up",
    "[change changes changing] [direction course]",
    "[opposite other] [way direction]",
  ]),
  means(:back, ["back"]),
  means(:travel, ["[{travels}]", "[carry stay keep] [on going along]", "[set sets] [off out]"]),
  // "Keep to the left bank" is read as "follow the left bank" is.
  means(
    :travel,
    [
      "keep to? [the your]? SIDE hand? [field wood river road grass]? [edge side bank verge]",
      "keep to? [the your]? SIDE hand? along",
    ],
    has_way: true,
  ),
  means(:leg, [
    "[for and] a? [further another]? LENGTH END",
    "[for further another] LENGTH",
    "a distance of LENGTH",
    "[for walk go continue] {a_total_of} LENGTH",
  ]),
  // An optional "a" is always taken, so "after a mile" needs a pattern that has none.
  means(:leg, ["[, and] [after in] a? [further another]? LENGTH", "[, and] [after in] LENGTH"]),
  means(:leg_before, [
    "[after in] a? [further another]? LENGTH",
    "[after in] LENGTH",
    "after {a_total_of} LENGTH",
    "LENGTH later",
  ]),
  means(:bare_length, ["LENGTH END"]),
].flatten()

const climb = "climb climbs ascend ascends ascent rise rises gain"
const descend = "descend descends descent drop drops"
const climbing = "climbing ascending rising gaining uphill upwards up"
const descending = "descending dropping downhill downwards down"
const steeply = "steeply gently steadily gradually sharply"
const tops = "summit top peak col cairn tarn point hill pillar"
const downward = "[{steeply}]? [down downhill]"

// These words, followed by how much they rise or fall.
fn by_amount(slope: Str) -> List<Text> {
  ["{slope} [by of another]? HEIGHT", "{slope} a further HEIGHT"]
}

const has = "has involves includes"

fn amounts_of(slopes: Str) -> List<Text> {
  ["HEIGHT of {slopes}", "a total of HEIGHT of {slopes}", "[{has}] [a an] {slopes} of HEIGHT"]
}

const heights = [
  means(:slope(:up), ["[{climb}]", "HEIGHT [climb ascent]"]),
  means(:slope(:up), by_amount("[{climb}] [{steeply}]? [up uphill]?")),
  means(:slope(:down), ["[{descend}]", "[climb climbs] {downward}", "HEIGHT descent"]),
  means(:slope(:down), by_amount("[{descend} lose] {downward}?")),
  means(:slope(:down), by_amount("[climb climbs] {downward}")),
  means(:sloping(:up), ["[{climbing}]"]),
  means(:sloping(:up), by_amount("[climbing ascending rising gaining] [{steeply}]? [up uphill]?")),
  means(:sloping(:down), ["[{descending}]", "climbing {downward}"]),
  means(:sloping(:down), by_amount("[descending dropping losing] {downward}?")),
  means(:sloping(:down), by_amount("climbing {downward}")),
  means(:amount(:up), amounts_of("[ascent climbing]")),
  means(:amount(:down), amounts_of("descent")),
  means(:level, ["[level flat] !crossing"]),
  means(:flat_place, [
    "[level flat]",
    "[past toward towards beside near with] [a the]? ~[{linking} {telling}] [level flat]",
  ]),
  means(:on_level, ["[on along across over] [a the]? [level flat] !crossing"]),
  means(:levels_out, ["[levels flattens] [out off]"]),
  means(:to_height, [
    "[to reaching reach] HEIGHT",
    "to [a an] [height altitude elevation] of HEIGHT",
    "to HEIGHT above sea level",
  ]),
  means(:from_height, ["from HEIGHT"]),
  means(:height, [
    "at HEIGHT",
    "[height altitude elevation] [of : is]? HEIGHT",
    "HEIGHT above sea level",
    "[{tops}] … ( HEIGHT )",
    "[start starts starting begin begins] … ( HEIGHT )",
  ]),
].flatten()

// What may come between a label and its figure.
const label_marks = ": - – ="
const equals = "{label_marks} of is"

// The same amounts, said of the outing.
fn outing_has(slopes: Str) -> List<Text> {
  subject = "[the this our] ~[{linking} next] [{outing}] [{has}]"
  [
    "{subject} HEIGHT of {slopes}",
    "{subject} a total of HEIGHT of {slopes}",
    "{subject} [a an] total? {slopes} of HEIGHT",
  ]
}

const totals = [
  means(:total(:whole_walk), [
    "total? [distance length] [{equals}]? LENGTH circular? loop?",
    "total [{equals}]? LENGTH circular? loop?",
    "LENGTH in [total all]",
    "LENGTH round trip",
    "LENGTH long? [circular linear]? [{outing}]",
    "[the this] whole? [{outing}] [is covers totals] LENGTH long?",
    "[the this] whole? [{outing}] [is covers has] {a_total_of} LENGTH",
  ]),
  means(:total(:so_far), [
    "[have you've] now? [walked covered come] for? LENGTH",
    "[have you've] now? [walked covered come] for? {a_total_of} LENGTH",
    "[running cumulative] [total distance] [{equals}]? LENGTH",
    "[distance total] so far [{equals}]? LENGTH",
    "LENGTH so far",
    "LENGTH from the start",
  ]),
  means(:total(:ascent), [
    "total [ascent climb climbing] [{equals}]? HEIGHT",
    "[height elevation]? [ascent gain] : HEIGHT",
    "^ total? [height elevation] gain [{label_marks}]? HEIGHT",
    "^ ascent [{label_marks}]? HEIGHT",
  ]),
  means(:total(:ascent), outing_has("[ascent climbing]")),
  means(:scenery, outing_has("descent")),
  means(:scenery, ["total descent [{equals}]? HEIGHT", "^ descent [{label_marks}]? HEIGHT"]),
].flatten()

const sights =
  "keep keeping with pass passing past is are lies stands see view views ignore ignoring"

const looks = "look looks looking view views"

// A point of the compass before one of these only names it, as in "the north bank" or "West Lane".
const named =
  "bank side shore end face edge corner slope slopes ridge lane street road farm gate downs"

// After "to", these say what to do next, and not where to go.
pub const plain_verbs = """
  go head walk proceed hike stroll follow continue carry stay keep set start begin take join rejoin
  leave return pick turn bear veer fork face retrace cross pass enter climb ascend rise gain descend
  drop see look enjoy admire rest
  """

const a_place = "![{plain_verbs}] !HEIGHT"

// "A pleasant loop" is the outing, but "a sharp loop" or "a winding loop" is a bend.
const named_loop = "~[{linking} {telling} sharp tight wide broad sweeping] loop"

// "Loop" is a verb before any of these, as in "the paths loop through the wood".
const ways = """
  through past back behind up down uphill downhill over across along to towards the by beside
  between into
  """

const barriers = "stile stiles gate gates fence fences wall walls"

// To climb a wall is only to cross it, but "climb to the wall" and "climb the wall path" go uphill.
fn over_a_barrier(verb: Str) -> List<Text> {
  barrier =
    "~[{linking} {climb} {steeply} {choices} uphill around] [{barriers}]" + " ![{basic_paths} line]"
  [
    "{verb} over? [a an the another]? {barrier}",
    "{verb} over? [a an the another] LENGTH {barrier}",
    "{verb} over? a [couple pair series number] of {barrier}",
  ]
}

const times = "minute minutes mins hour hours hr hrs"

const seats = "bench benches seat seats"

// It's the thing that faces that way. After "the church" or "a gate", it's as likely to be the
// walker.
fn facing_things(lead: Str) -> List<Text> {
  not_things = "{linking} {telling} {times} while mile kilometre {barriers}"
    + " {common_paths} drive field junction"
  ["{lead} [{seats}] facing due? POINT", "{lead} [a an] ~[{not_things}] facing due? POINT"]
}

// How far can be seen, after these words.
fn sight_lines(lead: Str) -> List<Text> {
  ["{lead} over? LENGTH", "{lead} [up more] [to than] LENGTH", "{lead} miles"]
}

const asides = [
  means(:cross, ["[cross crosses]", "before crossing"]),
  means(:cross, over_a_barrier("[climb climbs]")),
  means(:crossing, ["crossing"]),
  means(:crossing, over_a_barrier("climbing")),
  means(:landmark, [
    "[pass passes passing reach reaches reaching arrive arriving enter]",
    "[start starts starting begin begins finish finishes ends meet park]",
    "[the a stone market wayside memorial] cross ![the a an over]",
    "go [through over under past]",
    "[end ends ending ended] up",
    // In "start at a church facing east", this keeps the "a" from making it scenery.
    "[start begin stand] [at by in from outside] !LENGTH [a an]",
  ]),
  means(:landmark, facing_things("[pass passing past] …")),
  means(:scenery, facing_things("")),
  means(:scenery, sight_lines("see for?")),
  means(:scenery, sight_lines("see [across over out] … for")),
  means(:scenery, sight_lines("[view views] [extend extends stretch stretches] for?")),
  means(:scenery, [
    "[view views enjoy admire see notice beware muddy slippery]",
    "[view views] to {a_place}",
    "there [is are]",
    "there [is are] … facing due? POINT END",
    "there's … facing due? POINT END",
    "look [around round]?",
    "[{looks}] back? [up down uphill downhill]",
    "[{looks}] back? POINT",
    "[{looks}] back",
    "[view views] [of to towards] … ( HEIGHT )",
    "[view views] [of to towards] … at HEIGHT",
    "see … ( HEIGHT )",
    "see … at HEIGHT",
    "take care",
    "[{sights}] … [on to] [the your] SIDE",
    "[{sights}] … to the POINT",
  ]),
  means(:halt, [
    "[rest stop pause lunch picnic]",
    "take a [break rest breather]",
    "[sit sitting] down",
  ]),
  means(:duration, ["[{times}]", "NUMBER [{times} min]", "a [short little long good]? while"]),
  means(:at, ["[at where when beyond]"]),
  means(:after, ["after"]),
  means(:from, ["from"]),
  means(:to_place, ["to {a_place}", "and on to {a_place}", "[until till]", "as far as"]),
  means(:to, [
    "to",
    "[on in adjacent parallel opposite entrance signed signposted] to {a_place}",
    "[keep keeping stick sticking] to {a_place}",
  ]),
  means(:then, ["then", "; and? then?"]),
  means(:harmless, [
    "[right rights] of way",
    "wind [farm turbine turbines]",
    "[strong high cold] [wind winds]",
    "year round",
    "round trip",
    "[the a] loop",
    "[this our is it's] [a an]? {named_loop}",
    "[the a an] {named_loop} ![{ways}] !SIDE !POINT",
    "sea level",
    "[the this a our] [walk head back]",
    "[next close] to",
    "POINT [{named}]",
    "SIDE hand? [side edge bank]",
    "keep to? the? SIDE of",
    "LENGTH [high tall wide deep away]",
    "NUMBER [st nd rd th am pm steps]",
    "NUMBER [more small large big open]? fields",
    "[waypoint route number built] in? NUMBER",
    "grid [ref reference] [. :]? POINT NUMBER NUMBER",
    "grid [ref reference] [. :]? … NUMBER NUMBER",
  ]),
].flatten()

const denials = """
  don't doesn't didn't won't wouldn't can't couldn't mustn't shouldn't needn't shan't isn't aren't
  hasn't haven't
  """

const choices = """
  not never cannot {denials} {denials.replace("'", "")} without avoid avoids avoiding ignore ignores
  ignoring if unless or either alternatively instead otherwise optional optionally rather
  """

const passes = "pass passing past cross crossing"

// Words that matter to the route, but that no rule above has made sense of. Guessing at them could
// invent a contradiction, so the walker gives up on their sentence.
const puzzles = [
  means(:puzzle(:loose_side), ["SIDE", "[{passes}] … [that which] [{turn} {bear} {go}] SIDE"]),
  means(:puzzle(:loose_point), [
    "the? POINT",
    "to POINT END",
    "[pass passing cross reach meet] … [heading going leading running] POINT",
    "[pass passing past] … facing POINT",
    "[cross crossing] [a an] … facing POINT",
    "[{passes}] … [that which] [{turn} {bear} {go} leads runs faces] POINT",
    "faces POINT",
  ]),
  means(:puzzle(:choice), ["[{choices}]", "no need"]),
  means(:puzzle(:loose_figure), [
    "NUMBER",
    "than? LENGTH",
    "( HEIGHT )",
    "LENGTH [walk hike] [to along brings leads]",
    "[third thirds fifth eighth tenth tenths] of",
    "[twenty thirty forty fifty sixty seventy eighty ninety] LENGTH",
    "[hundred thousand metres meters yards]",
    "[{Unit.kilometres.spellings} {Unit.miles.spellings}]",
  ]),
].flatten()

pub const rules =
  [turns, same_headings, headings, paths, totals, heights, asides, puzzles].flatten()

const an_article = "[a an the this that another]?"
const any_adjectives = "~[{linking} {joins} {travels}]"

// What may come after an "up" or a "down" that's no slope. Its words keep their own meanings, as in
// "down the winding lane".
pub const roads = [
  "and? [up down]? {an_article} cross? {any_adjectives} [{road_names}]",
  "and? [up down]? the? !NUMBER !st {any_adjectives} [st rd]",
].map(pattern => compile(pattern))

const open_land = "{an_article} {any_adjectives} [field fields moor moors moorland]"
  + " ![{barriers} boundary edge hedge {basic_paths}]"

// What may come after a "cross" that covers ground.
pub const fields = [
  "diagonally? over? {open_land}",
  "over? {an_article} {any_adjectives} [and of] {open_land}",
].map(pattern => compile(pattern))

pub const a_path = compile("[a an] ~[{linking}] [{path_names}]")

// What may come before a plain "turn" that isn't an order.
pub const where_paths = compile("[where when] [the both] ~[{linking}] [{plural_paths}]")

// What may come after a distance that says where a place is.
pub const whereabouts =
  ["[from outside]", "out of", "due? POINT of"].map(pattern => compile(pattern))

// Each of these may matter to the route, so no gap or description passes over one.
const telling = """
  and then with keeping past passing care left right l r north south east west
  {winds} {joins} {travels} {climb} {descend} {climbing} {descending} {choices}
  """

// They're looked up at every gap, so they're split just once.
pub const telling_words = split_words(telling)

// The rest of this file has the words around a phrase that decide how it's taken.

// These tell phrases.stet whether a phrase is an order, and whether it names a way.

// A plain verb is an order after one of these.
pub const before_orders = "and then to you now"

// So is one of these after "before".
pub const slope_gerunds = "climbing ascending descending dropping"

pub const up_or_down = "up down"
pub const along_words = "along alongside"
pub const way_words = "{along_words} beside through across over past"

// These go on along the last way, and begin no other.
pub const staying_verbs = "continue carry stay keep"

// These tell sides.stet whose turn a left or a right is.

// With one of these, it's something else that turns or goes.
pub const swerves = "turns bears veers forks goes heads"
pub const swerving = "turning bearing veering forking"

// Before a point of the compass, these make a heading a turn, as in "turns east".
pub const turns_to_point = "turn turns bear bears veers forks"

pub const where_words = "where when"
pub const relatives = "that which"
pub const onward_links = "and then"
pub const clause_links = ", ; {onward_links}"

// What's said of a path is over at any of these.
pub const clause_ends = "you we until till ;"
pub const new_subjects = "it {where_words} {clause_ends}"

// So it is at a comma before one of these.
pub const subject_openers = "the a an it our"

// And so it is at "the lane" or "this lane", unless that's an object, as in "from the lane".
pub const definite_words = "the this our"
pub const before_objects = """
  to towards from by beside near behind beyond through across over past along into on off at of in
  leaves joins crosses
  """

// What follows one of these isn't part of a path's own turn.
pub const swerve_ends = ", until till"

// These describe what's "straight ahead", and say what lies "immediately left".
pub const describing_words = "with is are there's see"
pub const placing_verbs = "is are lies stands"

// These tell signs.stet where a sign's wording begins and ends.

pub const sign_verbs = "signed signposted marked"
pub const sign_words = "sign signpost {sign_verbs}"
pub const articles = "a an the"

// The tokenizer has already made curly single quotes straight.
pub const double_quotes = "\" “ ”"
pub const marks_before_wording = ": , ("
pub const marks_after_wording = ", ; )"

// The small words of a place's name, as in "signed to Burley in Wharfedale".
pub const name_openers = "to toward towards for the"
pub const name_joiners = "and in on of"

// These tell landmarks.stet whether a distance lies within a leg.

pub const passing_words = "passing crossing"
pub const halting_verbs = "stop rest pause"

// A word that follows one of these may be a verb.
pub const clause_openers = ", and to you before"

// In ", after 500 m, to the inn", the distance belongs to what came before it.
pub const leg_continuers = "to and then"

// These tell repeats.stet whether a distance may be the last one said again.

pub const after_words = "after in"
pub const further_words = "another further more"
