# Notes

## What must always hold
1. Wherever my rope meets itself, exactly one strand is over and one is under, the way I chose.
2. A pull or a wiggle does only what a real rope could do with both of its ends held.
3. Every slide and slip is narrated, and no simple loop or overlap is left behind.
4. A tangle that resists is never called a safe or proven knot.
5. The rabbit never says that two tangles are alike when they aren't.
6. A hop that can't be made leaves my rope as it was, even during a question, and I can always take
   a hop back.
7. A line that's refused whole, such as a `forward` with nothing to undo, changes nothing: not my
   rope, the question, the tale that it holds or my adventures.
8. A pull never skips a crossing that the rabbit is asking me about.
9. A tale that I've dropped never comes back.
10. A wiggle never changes the rope that I'm laying, its question, the tale that it holds, or the
    rope that `again` lays.
11. A `back` that takes a hop, and then `forward`, leaves my rope just as it lay.
12. A number in my tale, other than "one", is never passed over in silence.

## Other rules
These are the ones that neither SPEC.md nor README.md gives.

### The meadow
- The meadow is 12 spots by 7. The tree stands against the west hedge, so the rope can't circle it.
- A run that would end on the rope goes on to the next grass.
- A run that's blocked keeps the hops that it made, and drops the rest of its line.
- A rabbit that's fenced in by its rope can't pull, since the outcome would depend on how its end
  got out.

### Questions and choices
- A question holds the rest of the tale until it's answered. One line can answer several questions,
  and skips the crossings where the tale has chosen.
- Where one run crosses several strands, the choices that were typed first come first. So a held
  tale's own choices come before a later line's answers.
- A choice may come before its run only at the start of a line, and one that's left over there is
  reported after the tale. Later in a line, the rabbit says that there's no rope, and stops.
- During a question, a new direction starts from the last grass.
- An open question is asked again after any line that doesn't answer or drop it, except `quit`.

### Going back and forward
- During a question, a plain `back` takes back only the question, and any hops onto the rope.
  With a number, it counts the hops from where the rabbit stands.
- `forward` says how many hops its `back` really took. A `back` that only took hops onto the rope
  can be undone too.
- A `forward` that puts back hops drops any question. If it leaves the rabbit on its rope, the
  rabbit asks about the next strand, and after the answers only goes as far as the grass.

### Reading a line
- A run's length is in digits, or a word from "one" to "twelve". It belongs to the direction before
  it, or failing that to the one after it.
- Only these little words can stand between a direction and its length: "hop(s)", "step(s)",
  "spot(s)", "times", "more", "for", "by", "to" and "the".
- Up, down, left and right are the map's directions, and count only with a number or on their own.
  One that only goes on with a phrase of story, as in "she looks left and right", is story too.
- Up, down, left or right, followed by the compass word for the same way, is one run unless each has
  its own length. Only a length and the little words can come between them.
- "Northward" and "northwards" mean north, and likewise for south, east and west.
- Quotes and other marks around a word don't count. A hyphen or a slash joins words into one.

### Refusals
- A line that's refused whole shows no map, and gets only the first of these reasons that applies:
  1. It has a length that's bad, stray or unclear, as in "east 0", "east 3, then two more hops",
     "east twenty" and "three leaps due east".
  2. It has nothing for the rabbit to do.
  3. A word other than a number is in doubt.
  4. It begins with a pull during a question.
  5. A number is in doubt.
  6. It begins with a blocked direction during a question.
- A refusal names the first word in doubt, in small letters and without its length, so "not E3"
  names "e". For a number, it names the whole word that holds it, as in "three-hop".

### Pulls and wiggles
- Crossings keep their numbers through a pull, and a slide doesn't change the patch that one is said
  to be in.
- In a tie between two series of slides, each slide's three numbers are listed smallest first, and
  the series whose list is lower at the first difference wins.
- A wiggle shows no map. Its slips' endings take turns as in one pull, and slides take none.
- Only a pull that leaves crossings suggests `wiggle`. An adventure's line in `adventures` only
  mentions its wiggle if that freed a crossing.
- Only the overhand and the figure eight are named, and only as what a tangle looks like.

### Comparisons
- What the rabbit says of paths, choices and numbers of crossings goes by pulls alone.
- A wiggle is compared with later adventures as well as earlier ones. If none is alike, the rabbit
  says nothing of them.
- Different patterns of crossings are never said to be different knots.
- Adventures last for one sitting, and the program touches no file.
