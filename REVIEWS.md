# Reviews

## 2027-01-07, at commit 408de85

### Bugs, worst first
Each starts from a fresh rope. None is in the pull, the wiggle or `forward`.

1. **A run is left out without a word when its length is in words.**
   - Input: `east 6, two leaps up, east 2, pull`
   - Right: the line is refused, as it is with "two leaps north". NOTES.md says that a number in
     words is story "unless it may have been meant as a length", and refuses "three leaps due east".
   - Seen: 6 hops east, 2 hops east, and the pull. Another rope than the one told is remembered.
   - Likewise, `east 6, she runs up twenty, east 2` skips its middle run, though "north twenty" is
     refused there. And `east 3, then two more spots, pull` pulls after 3 hops, though "two more
     hops" and "2 more spots" are both refused. "Two more leaps" and "two more" are skipped too.
2. **"Up north" and "down south" make a hop too many.**
   - Input: `east 6, two hops up north, west 3`, or `go down south 2`
   - Right: two hops north, or two south, or else a refusal. The tale names one run and its length.
     NOTES.md counts "down" only "with a number or on their own", and `she ran up north 2` makes two.
   - Seen: three hops each time, as 2 and 1, or 1 and 2. The rest of the rope then lies a row off.
     `She ran three hops right to the east` makes four.
3. **A hop that can't be made takes away a crossing.**
   - Input: `e4 n1 w3 n2 e1 s5`, then `over`, which makes crossing 1 and asks about a second strand,
     and then `north`.
   - Right: the rope is as it was, by rule 6 in NOTES.md. A new direction is only said to drop the
     question and its tale.
   - Seen: "The rabbit thinks better of crossing there", and "can't go on north". The rope is a hop
     shorter, `flip 1` finds no crossing 1, and `forward` has no hops to put back. Tests expect that
     step back before a run that can be made, so the owner may prefer to reword rule 6.
4. **A dash that's typed as " - " doesn't end a clause, so a pull is lost.**
   - Input: `east 3 - pull - north 2`
   - Right: 3 hops, a pull, and 2 hops with a fresh rope, as with "--" or "—". README.md says that a
     clause ends at a dash, and this is how most keyboards make one.
   - Seen: both runs on one rope, with no pull and no word about it.
   - Likewise, `She didn't stop - she ran east 3` is refused. And during a question, `she dives under
     the log - the rope creaks` is obeyed, though it's refused with "—".

### For the owner to decide
README.md or NOTES.md allows each of these, but they can cost a learner a rope.
- **`back up 3` runs north 3,** though the rabbit itself says "backs up 3 hops". Since those are new
  hops, it also forgets every `back`, so `forward` can't bring back what they took.
- **A stray "pull" ends the adventure.** `what does pull do?`, `east 3 and no pull` and `e3, she
  pulls the rope left, n2` all pull. `again` does get the rope back.
- **A command inside a tale is skipped without a word.** `now flip two and pull` pulls the rope
  unflipped, and README.md doesn't list `flip` among the words that are passed over. After a pull,
  `again, e1` hops with a fresh rope.
- **Story still steers.** "Without going north" hops north, "i.e." hops east, and typing `over or
  under?` at a question goes over.
- **`back 20` and `forward` lose a held tale.** After `e4 n2 w2 s4 e3, pull`, they put back the 9
  hops, but not the question or the rest of the line. This is the open question in NOTES.md.

### What was tried
- The 21 given cases match byte for byte through the built program.
- 1,500 random sittings, with 600,000 runs, answers, flips, backs, forwards and pulls, against a
  separate model. It checked the spots, crossings and question on the map after each, and acted out
  the stories of 8,136 pulls and 2,063 wiggles, on ropes of up to 21 crossings. Each step was
  possible, left the tangle described and kept the Alexander polynomial. Nothing differed. This
  didn't cover names or comparisons, which were only read.
- About 80 tales and commands by hand: story that looks like orders, numbers in words, the largest
  and smallest numbers, and changes of plan during a question.
- CR LF, a last line with no end, the program piped into itself, a line of 40 MB (2.5 s) and one of
  10,000 pulls (0.4 s). There was no panic and no long wait.

## 2027-01-07, second review, at commit c48c8e8
This looked where the first didn't: names, comparisons, ties in a wiggle, held tales and a real
terminal. No code has changed since the first, so its four bugs stand.

### Bugs, worst first
Each starts from a fresh rope, and is in how a line is read or obeyed.

1. **A choice at the start of a line overrides one that the tale makes at its crossing.**
   - Input: `over over, e6 n2 w3 s4 e2 n3 under e4, pull`
   - Right: over, under and over, which leaves an overhand. NOTES.md says that a line of answers
     "skips the crossings where the tale has chosen", and rule 1 that a crossing lies "the way I
     chose". The same tale, with `over over` on the next line, does leave the overhand.
   - Seen: crossing 2 is made over. Then "There's no rope to go under just here", and the rest of
     the tale is dropped. `e6 n2 w3 s4` and then `over over, e2 n3 under e4, pull` does the same.
   - Plain story can do it. `Over in the meadow, she ran east 4, north 2, west 2, south 4, dived
     under the rope and pulled` leaps OVER, and doesn't pull. Without its "dived under the rope", it
     goes over and pulls, and never asks.
   - A test wants `over, south, under` to answer two strands in that order, so a cure has to keep
     that. The owner may prefer to say that only a held tale's choices are skipped.
2. **A length that the rabbit can't read becomes one hop, without a word.**
   - Input: `She made a three-hop dash east`
   - Right: three hops, or a refusal, as with "three hop dash" and "3-hop dash". NOTES.md says that
     a number in words is story "unless it may have been meant as a length".
   - Seen: 1 hop east.
   - Likewise, `east ３, north ２`, in the wide digits of a Japanese or Chinese keyboard, makes one
     hop each way. `east ½` makes one too, though `east 2½` is refused.
3. **"Two more hops" is lost if its clause also has a run or a pull.** This is close to the first
   review's bug 1, but has the very words that NOTES.md says are refused.
   - Input: `east 3, then two more hops before she pulls`, or `east 3 plus two more hops, pull`
   - Right: the line is refused, as `east 3, then two more hops, and pull` is.
   - Seen: 3 hops and the pull, so another rope than the one told is remembered.
4. **`back .5` takes back five hops.**
   - Input: `e9`, and then `back .5`
   - Right: it's refused as a bad number, as `back 0.5` is.
   - Seen: "The rabbit backs up 5 hops". `forward` does put them back.

### For the owner to decide
README.md or NOTES.md allows each of these, but they can cost a learner a rope or mislead one.
- **An answer that names a direction loses the held tale.** After `e4 n2 w2 s4 e3, pull`, both
  `down and under` and `She keeps going south under the rope` do cross under. But the run stops a
  hop short, and `e3, pull` is dropped with only "The rabbit thinks better of crossing there".
  `Up and over!` tries to run north, and doesn't cross at all.
- **`start over` at a question goes over,** and carries out the held tale, pull and all. Those are
  the words that `help` uses for `new`.
- **`again` throws away the rope that's being laid,** and `forward` can't bring it back. Try `e3,
  pull`, `e5 n2 w1` and `again`. A learner could well mean "hop that way again", or `redo`.
- **`undo east 3` runs east 3,** and `Right, pull!` hops east before it pulls.
- **Shorthand with no commas loses a pull.** `e4 n2 w2 s4 o pull e3 pull` is one adventure of 15
  hops, and not two.
- **An overhand with one spare crossing is only named if the spare twists the same way.** For `e3 n3
  w3 s2 e4 o n1 w3 u s5 o u w1 n2, pull`, the rabbit says "I don't know a name for it", even after a
  wiggle. That happened to 2,074 of the 2,851 such overhands below.
- **A rope with no knot in it can resist a wiggle,** as README.md warns. `e3 s3 w3 n2 e4 u n3 w2 s4
  o o w1 n5 u u e2 s2 o w3 u o n2, pull` wiggles down to 7 crossings. The warning is given.

### What was tried
- 1,000 random sittings through the built program, against a new, separate model that traces the
  regions of the ground. They had 39,450 pulls and 20,550 wiggles, on ropes of up to 25 crossings.
  Nothing differed in any of these:
  - Each clump's weave and twists. Each of 23,076 names was checked by the whole Jones polynomial.
  - Every comparison and list of adventures, word for word. All four likenesses came up, both with
    pulls and with wiggles.
  - The slides that were picked, ties included, in 4,450 series. Of those, 245 had three slides.
  - Held tales, with some choices in the tale and the rest in later lines, and with refused lines,
    `look`, `help` and `forward` in between.
  - The gaps and the number at each crossing on the map, and that no line is wider than the page.
- About 80 tales, answers and commands by hand, with odd digits, bytes that aren't text and a
  byte-order mark.
- A real terminal, with Ctrl-D and Ctrl-C during a question, and a pipe that's kept open. Each reply
  came at once. Input that's closed or a folder, and a full disk for output, each give an error.
- 4,000 pulls and wiggles of the 45-crossing rope in one sitting, with varied choices (10 s in all).
