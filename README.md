# Where the Rabbit Went

This is a terminal program for learning how tangles work. You tell a story about a rabbit that runs
around a meadow with a rope behind it, and you choose whether it goes over or under each time that
it meets the rope. Then the rope is pulled tight. The rabbit narrates each loop and overlap as it
slips away, describes what's left, and compares it with its earlier adventures. Nothing here is
advice on tying a knot that has to hold.

## A first tale
Build the program with `stet build`, and run `tmp/main` in a terminal that shows UTF-8. Then type
these four lines. The rabbit replies to each with a map, and after the first it asks "Over or
under?"

    One morning the rabbit ran east 6, north 2, west 3 and south 4.
    over
    She turned east 2, then north 3, and dived under the rope.
    east 4, over, and pull!

This is its whole reply to the last line:

    The rabbit leaps OVER the rope in the clover. That's crossing 3.
    The rabbit scampers 3 hops east, into the buttercups.

    ##### thistles ######## clover ####### buttercups #####
    ##  ·   ·   ·   ·   ·   ·   ·   ·   ·   ·   ·   ·    ##      north
    ##                                                   ##   west + east
    ##  ·   ·   ·   ╭───────────╮   ·   ·   ·   ·   ·    ##      south
    ##              │           ╵3                       ##
    ##  ·   ·   ·   │   ·   ╭───────────────R   ·   ·    ##   T  the tree
    ##              │1      ╵2  ╷                        ##   R  the rabbit
    ##  T────────── │ ──────────╯   ·   ·   ·   ·   ·    ##
    ##              │       ╷                            ##
    ##  ·   ·   ·   │   ·   │   ·   ·   ·   ·   ·   ·    ##
    ##              │       │                            ##
    ##  ·   ·   ·   ╰───────╯   ·   ·   ·   ·   ·   ·    ##
    ##                                                   ##
    ##  ·   ·   ·   ·   ·   ·   ·   ·   ·   ·   ·   ·    ##
    ####### ferns ######### daisies ###### dandelions #####

    With 3 crossings behind it, the rabbit dives down its hole, digs in its heels
    and PULLS.
    The rope creaks, but nothing slips.

    "3 crossings are left. From the tree, my rope goes under 1, over 2, under 3,
    over 1, under 2, over 3."
    "The tangle weaves over and under by turns. Every crossing twists to the
    right. It looks like what sailors call a right-handed overhand."

    "I only know how to pull out simple loops and overlaps, and cleverer paws
    might undo more. So this is not a proven knot, and it is not safe to trust
    with any weight."

    "That was adventure 1. Tell me another, and I'll compare them."

    Back at the tree, a fresh rope waits. Tell a new tale, or say "again" or
    "wiggle".

Now type `again`, `flip 2` and `pull`, each on its own line, and it all slips away.

## Commands
A tale is made of runs, choices and pulls. Put as many as you like on a line, in your own words.

| Type | What the rabbit does |
|-|-|
| `east 3`, `north two`, `e3 n2` | It hops that way. |
| `over`, `under`, `o`, `u` | It crosses the rope that way. It asks if you haven't said which. |
| `pull` | It holds both ends and pulls the rope tight, which ends an adventure. |

Each of the other commands goes on a line of its own.

| Type | What the rabbit does |
|-|-|
| `back`, `back 3` | It takes back one hop, or three. |
| `forward`, `redo` | It puts back the hops that the last `back` took. |
| `flip 2` | It swaps over and under at crossing 2. |
| `again`, `again 3` | It lays out the last adventure's rope, or the third's. |
| `wiggle`, `wiggle 3` | It wiggles what the last pull left, or the third. |
| `new`, `start over` | It takes a fresh rope. |
| `look`, `map` or an empty line | It shows the meadow. |
| `adventures` | It lists the adventures so far. |
| `ideas` | It suggests some paths to try. |
| `help` | It lists these commands. |
| `quit`, `exit` | It goes home. |

### Going back and forward
`back up`, `go back` and `undo` all mean `back`, and a number after any of them may be followed by
"hop" or "hops", as in `go back three hops`. If you take back too many, `forward` puts them back,
with their crossings as you chose them.

`forward` takes no number. Each one undoes one more `back`, the latest first, until the rabbit makes
a new hop or gets another rope. A question or a tale that the `back` dropped stays dropped.

`new` and `again` throw away the rope that's being laid, along with any question, and `forward`
can't bring that back.

### Wiggling
A pull only tries loops and overlaps, so it often stops where a real rope wouldn't. If you start the
program afresh, `e6 s3 w4 n5 o e8 s4 w4 u n5 o u, pull` leaves four crossings, but then `wiggle`
frees them all:

    The rabbit picks up what adventure 1 left, and WIGGLES it.
    The strand on top at crossings 1 and 2 slides across crossing 3.
    The loop at crossing 1, in the thistles, shrinks to the size of a pea, flips
    over and is gone.
    At crossings 2 and 4, one strand only lies on top of the other. The two slide
    apart.
    The loop at crossing 3, in the clover, closes like a sleepy eye and pops out.

    "Nothing held! My rope runs straight from the tree to the hole."

A wiggle always starts from what the pull left, and slides strands across crossings to loosen it.
The rabbit looks for the shortest series of slides after which a loop or an overlap can slip, pulls,
and looks again. A series has **three slides at most**, so a tangle that resists a wiggle may still
come undone. The adventure remembers what its wiggle left, and later ones are compared with that
too. Even after a wiggle, an overhand may keep a spare crossing, and so go unnamed.

## How a tale is read
The rabbit goes by key words, and not by grammar. It refuses the whole line if a word is in doubt,
which is in just these three cases:
- A direction, a choice or a pull comes later in its clause than "not", "never", "cannot", "dont",
  "instead of", "rather than" or a word ending in "n't". So "don't pull yet" is refused.
- A choice or a pull is followed by "a", "an", "the", "her", "his" or "its", directly or after "up"
  or "out", and no later word of its clause begins with "rope", "strand" or "trail". So "she pulls
  up a carrot" is refused, and "she dives under her own trail" isn't.
- A number gives no run its length. That goes for a number word, alone or joined to others as in
  "three-hop", and for a numeral that the rabbit can't read, such as "３" or "½". So "two leaps up"
  is refused, and so is "she saw two foxes". Only "one" can be story, as in "One morning".

A clause ends at a comma, a dash, a colon, a semicolon, the end of a sentence, "and" or "then". A
dash is "—", "–" or "--". **A lone hyphen isn't a dash,** so `east 3 - pull - north 2` is one
clause, and doesn't pull.

The choices that follow a run belong to that run. Any at the start of the line fill the crossings
that those leave spare, and come first where one run crosses several strands, as in
`over, south, under`.

During a question, a line that begins with a direction drops the question and the rest of its tale.
But if that direction is blocked before its first hop, the line is refused, and the rabbit asks
again.

"Two hops up north" and "up 2 spots to the north" are each one run, but "up 1 north 2" is two.

It can still misread a tale in other ways:
- Other story that uses a key word counts, so "she picks up two carrots" runs north 2, and "without
  going north", "i.e." and "Right, pull!" each make a hop. Asking "over or under?" goes over, and
  "what does pull do?" pulls.
- A pull that has a run later in its clause is only story, so `e3 pull n2` needs commas to pull.
- An answer that begins with a direction, such as "down and under", is a new direction.
- A word that it doesn't know is passed over. The number words that it knows are "zero" to "twenty",
  the tens, "hundred", "thousand", "million", "twice", "thrice", "couple" and "dozen". So "a few",
  "half", "third" and "三" are only story.
- A "one" that was meant as a length can be lost, as in "east 3, one leap up, east 2".
- `back`, `forward`, `new`, `again`, `flip` and `wiggle` only work on a line of their own, and are
  passed over inside a tale. So `undo east 3` runs east. With any more words, `back up` and
  `start over` are tales too, so `back up 3 steps` runs north and `start over please` goes over.
- The point in `back .5` is passed over, so that takes back five hops.

## What's proved
Stet's prover has checked the rules below for every input, on each call that returns. That the
program never panics is only tested. Where a proof stops short, the line says what's only tested.

**The rope** (src/meadow.stet, src/outing.stet)
- The rope runs unbroken from the tree, and never lies along itself. Wherever it meets itself, both
  strands run straight and at right angles, and one is over and one is under.
- A hop is allowed just when there's grass straight ahead, with nothing before it but single strands
  that lie straight across the way. The reason given for refusing one is only tested.
- A refused hop doesn't change the rope.
- The rabbit only asks about a strand that it can cross. A run never crosses without an answer, an
  answer crosses that spot on the level chosen, and neither changes an earlier crossing.
- A run makes the hops asked for, in the direction asked for, and only stops short where there's no
  grass ahead. That it then asks about a strand that it can cross, and how far it goes on after the
  answer, are only tested.
- Going back removes the hops asked for, or all that there are, and as many more as it takes to end
  on grass, even during a question. What `back` does without a number is only tested.
- A flip changes just the crossing with that number.
- The list of crossings has each meeting once, and nothing else. They're numbered from 1 in the
  order made, and each has the hand that its strands have on the ground.

**Going forward** (src/outing.stet, src/game.stet)
- After a `back` that took a hop, `forward` leaves the rope just as it lay, with the same earlier
  `back`s left to undo. A `back` that changed no rope isn't counted.
- A `forward` only adds hops to the rope that's there, so it never undoes a flip. A flip changes
  none of the hops that are waiting to be put back.
- A `forward` with nothing to undo changes nothing, and after any other no tale is held.
- A run or an answer forgets the `back`s just when it makes a hop. That a pull, `new` and `again`
  forget them, and that no other command does, is only tested. So are reading the command, the
  number that's printed and when the rabbit asks again.

**Refusals and questions** (src/refusal.stet, src/game.stet)
- When a line is refused whole, for any reason, nothing changes: not the rope, the question, the
  tale that it holds or the adventures. Which lines can't be read, which commands have nothing to
  work on, and which reason is given, are only tested.
- During a question, if a line begins with a direction in which no hop can be made from the last
  grass, nothing changes either. No other direction has its line refused as blocked.
- A tale in which the rabbit has found a word or a number in doubt is refused. Finding those is only
  tested.
- The rabbit never pulls while a question is open, and refuses a tale that begins with a pull then.
  That a later pull in a tale waits for its answers is only tested.
- No tale is held once there's no question. That `back`, `new`, `again` and a new direction end the
  question, so that its tale never comes back, is only tested.

**The pull** (src/tangle.stet, src/fence.stet, src/paint.stet)
- The rabbit counts as fenced in just when rope closes off some ground around it, and the tree never
  is. No pull is reported or remembered unless both ends are outside.
- A pull ends. Each of its steps removes a bare loop, or a bare overlap whose two crossings twist
  opposite ways and have the same strand on top. Nothing else is removed, and no such loop or
  overlap is left.
- A tangle that can be three-colored, such as an overhand, never pulls straight.
- If any crossing is left, the report of a pull ends with the words "this is not a proven knot, and
  it is not safe to trust with any weight". That they reach the screen is only tested.

**The wiggle** (src/slide.stet, src/wiggle.stet, src/paint.stet, src/game.stet)
- A wiggle ends, and makes only slides and a pull's slips. In each slide, three crossings are joined
  in pairs with no crossing between, one side is on top at both its corners, and all three corners
  turn the same way. That this picks out the triangles with no rope inside is only tested.
- A slide swaps the two crossings on each side, and changes no number, twist or top strand.
- Each series has three slides at most, lets something slip, and is as short as any that would. The
  pull after it leaves no loop or overlap. When the wiggle stops, no such series is left. Which
  series wins a tie is only tested.
- A tangle that can be three-colored never wiggles free.
- A wiggle doesn't change the rope that's being laid, its question, the tale that it holds, the
  number of adventures or the rope of any of them. Reading the command is only tested.
- If any crossing is left, the story of a wiggle ends with the same words about a proven knot as a
  pull's. Any likeness comes after that.

**Comparisons** (src/alike.stet, src/journal.stet)
- Two tangles are only found alike if their crossings match one for one, in order, level and hand:
  as they lie, turned, in a mirror or with their ends joined. The likeness that's found is a true
  one, and if none is found, none of those four fits.
- Of what the other adventures' pulls and wiggles left, the rabbit picks the one that it found most
  alike, then the lowest in number, then the pull before the wiggle. If any is alike, it picks one.
- The rest is only tested: that it finds the closest likeness when several fit, that each pull and
  wiggle is remembered, that a wiggle isn't compared with its own adventure, and the words it says.

The proofs stop at patterns of crossings. That a real rope can make those three moves, and that a
pattern settles which tangle it is, are taken from knot theory.

## What's only tested
The tests judge knots by the Jones polynomial, at one point. It can show that two tangles differ,
but not that they're the same.
- No slip or slide changes the polynomial, on small tangles and random ropes.
- The slides that are found, and the series that's picked, are compared with a plain model that
  traces the regions of the ground. It's tried on tangles of up to five crossings, on random ropes
  and on the rope that fills the meadow.
- Every slide and slip of a wiggle is told, in order and in the right patch. A listener acts out the
  story, and has to be left with the tangle that's described.
- The rope of 45 crossings wiggles without a wait. The slowest choices that a search found take
  about 2 ms.
- How a tangle is split into clumps, and all that the rabbit says of them, is compared word for word
  with a plain model that names each clump by its polynomial. It's tried on every stuck tangle of up
  to four crossings, which is every one that gets a name, on every pair of those in a row, and on
  random ropes.
- The words of each comparison and of the list of adventures are compared with a plain model. What
  the list says of a wiggle is tested by examples.
- The narration matches the rope and the slips. No line but the two warnings uses words such as
  "knot", "safe" or "trust", unless it's quoting a word in doubt.
- The rabbit does what was typed, pulls whenever it isn't fenced in, and only rests on its rope
  while it's asking.
- Each crossing gets the choice meant for it, whether that followed its run, began the line or was a
  later answer.
- Each number in a tale, other than "one", is a run's length or has the line refused.
- Reading a tale, holding the rest of one during a question, and drawing the map are tested by
  examples and on random input.

## Working on the program
Run `stet prove --thorough` for the proofs, and `stet test --thorough --scripts` for the tests.
NOTES.md has the rules that must always hold, and the smaller ones that this page leaves out.

A line goes through the files in src/ in this order:
1. words.stet reads it as a command or a tale. It has clause.stet find each clause's orders, and
   numbers.stet and doubt.stet judge them.
2. refusal.stet lists every reason to refuse it, in the order that they're tried.
3. game.stet obeys it. It asks plan.stet what comes next, and has outing.stet move the rabbit.
4. After a pull or a wiggle, report.stet tells the story, and journal.stet makes the comparison.

Most tests are beside the file that they test. Those in back.tests, adventures.tests and
narration.tests play whole sittings.
