# Reviews

## 2027-01-07, at commit 408de85

### Bugs, worst first
Each starts from a fresh rope. None is in the pull, the wiggle or `forward`.

1. **A run is left out without a word when its length is in words.**
   - Input: `east 6, two leaps up, east 2, pull`
   - Right: the line is refused, as it is with "two leaps north". NOTES.md says that a number in
     words is story "unless it may have been meant as a length", and refuses "three leaps due east".
   - Seen: 6 hops east, 2 hops east, and the pull. Another rope than the one told is remembered.
   - Likewise, `east 6, she runs up twenty, east 2` skips its middle run, though "north twenty" is
     refused there. And `east 3, then two more spots, pull` pulls after 3 hops, though "two more
     hops" and "2 more spots" are both refused. "Two more leaps" and "two more" are skipped too.
2. **"Up north" and "down south" make a hop too many.**
   - Input: `east 6, two hops up north, west 3`, or `go down south 2`
   - Right: two hops north, or two south, or else a refusal. The tale names one run and its length.
     NOTES.md counts "down" only "with a number or on their own", and `she ran up north 2` makes two.
   - Seen: three hops each time, as 2 and 1, or 1 and 2. The rest of the rope then lies a row off.
     `She ran three hops right to the east` makes four.
3. **A hop that can't be made takes away a crossing.**
   - Input: `e4 n1 w3 n2 e1 s5`, then `over`, which makes crossing 1 and asks about a second strand,
     and then `north`.
   - Right: the rope is as it was, by rule 6 in NOTES.md. A new direction is only said to drop the
     question and its tale.
   - Seen: "The rabbit thinks better of crossing there", and "can't go on north". The rope is a hop
     shorter, `flip 1` finds no crossing 1, and `forward` has no hops to put back. Tests expect that
     step back before a run that can be made, so the owner may prefer to reword rule 6.
4. **A dash that's typed as " - " doesn't end a clause, so a pull is lost.**
   - Input: `east 3 - pull - north 2`
   - Right: 3 hops, a pull, and 2 hops with a fresh rope, as with "--" or "—". README.md says that a
     clause ends at a dash, and this is how most keyboards make one.
   - Seen: both runs on one rope, with no pull and no word about it.
   - Likewise, `She didn't stop - she ran east 3` is refused. And during a question, `she dives under
     the log - the rope creaks` is obeyed, though it's refused with "—".

### For the owner to decide
README.md or NOTES.md allows each of these, but they can cost a learner a rope.
- **`back up 3` runs north 3,** though the rabbit itself says "backs up 3 hops". Since those are new
  hops, it also forgets every `back`, so `forward` can't bring back what they took.
- **A stray "pull" ends the adventure.** `what does pull do?`, `east 3 and no pull` and `e3, she
  pulls the rope left, n2` all pull. `again` does get the rope back.
- **A command inside a tale is skipped without a word.** `now flip two and pull` pulls the rope
  unflipped, and README.md doesn't list `flip` among the words that are passed over. After a pull,
  `again, e1` hops with a fresh rope.
- **Story still steers.** "Without going north" hops north, "i.e." hops east, and typing `over or
  under?` at a question goes over.
- **`back 20` and `forward` lose a held tale.** After `e4 n2 w2 s4 e3, pull`, they put back the 9
  hops, but not the question or the rest of the line. This is the open question in NOTES.md.

### What was tried
- The 21 given cases match byte for byte through the built program.
- 1,500 random sittings, with 600,000 runs, answers, flips, backs, forwards and pulls, against a
  separate model. It checked the spots, crossings and question on the map after each, and acted out
  the stories of 8,136 pulls and 2,063 wiggles, on ropes of up to 21 crossings. Each step was
  possible, left the tangle described and kept the Alexander polynomial. Nothing differed. This
  didn't cover names or comparisons, which were only read.
- About 80 tales and commands by hand: story that looks like orders, numbers in words, the largest
  and smallest numbers, and changes of plan during a question.
- CR LF, a last line with no end, the program piped into itself, a line of 40 MB (2.5 s) and one of
  10,000 pulls (0.4 s). There was no panic and no long wait.
