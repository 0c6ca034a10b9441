# Notes

## Open questions
- When a held tale's run crosses several strands and has a choice of its own, should a later line's
  answers come before that choice, as those on its own line do? For now they come after it, so the
  rope is the same whether the answers are given on one line or one at a time.

## What must always hold
1. Wherever my rope meets itself, exactly one strand is over and one is under, the way I chose.
2. A pull does only what a real rope could do with both of its ends held.
3. Every crossing that slips away is narrated, and no simple loop or overlap is left behind.
4. A tangle that resists is never called a safe or proven knot.
5. The rabbit never says that two tangles are alike when they aren't.
6. A hop that can't be made leaves my rope as it was, even during a question, and I can always take
   a hop back.
7. A line that's refused whole changes nothing: not my rope, the question, the tale that it holds or
   my adventures.
8. A pull never skips a crossing that the rabbit is asking me about.
9. A tale that I've dropped never comes back.
10. A wiggle does only what a real rope could do with both ends held, and every slide and slip is
    told.
11. A wiggle never changes the rope that I'm laying, its question, the tale that it holds, or the
    rope that `again` lays.
12. A `back` that takes a hop, and then `forward`, leaves my rope just as it lay.
13. A `forward` with nothing to undo changes nothing.
14. A number in my tale, other than "one", is never passed over in silence.

## Other rules
- The meadow is 12 spots by 7. The tree stands against the west hedge, so the rope can't circle it.
- The rope is only crossed at right angles, where it lies straight and there's grass beyond it.
- A run that would end on the rope goes on to the next grass, and `back` never stops on it either.
- A run that's blocked keeps the hops that it made, and drops the rest of its line.
- A rabbit that's fenced in by its rope can't pull, since the outcome would depend on how its end
  got out.
- A question holds the rest of the tale until it's answered. A new direction that isn't refused,
  `back`, `new`, `again` or a `forward` that puts back hops drops both. One line can answer several
  questions, and skips the crossings where the tale has chosen.
- The choices that follow a run belong to that run. Those at the start of a line only fill the
  crossings that are left spare, and one that's left over is reported after the tale.
- Where one run crosses several strands, the choices that were typed first come first. So those at
  the start of its line come before its own, and answers on a later line come after them.
- A choice may come before its run only at the start of a line. Later in one, the rabbit says that
  there's no rope, and stops.
- During a question, a tale whose first action is a pull is refused whole. That pull isn't carried
  out later.
- During a question, a new direction starts from the last grass. If a line begins with one that's
  blocked there before its first hop, it's refused whole, and the rabbit only says why it can't go
  on. A word in doubt is named ahead of that, since the direction may have been misread.
- A line that's refused whole shows no map, and any open question is asked again.
- On a line of their own, `back up`, `go back` and `undo` mean `back`, and `start over` means `new`.
  A number after any way of saying `back` may be followed by "hop" or "hops".
- During a question, a plain `back` takes back only the question, and any hops onto the rope.
  With a number, it counts the hops from where the rabbit stands.
- Each `forward` undoes one more `back`, the latest first, and says how many hops that really took.
  A `back` that took no hop doesn't count, and one that only took hops onto the rope does.
- The `back`s are forgotten once the rabbit makes a new hop, or a pull, `new` or `again` gives it
  another rope. Nothing else forgets them, not even a run that's blocked or asks before its first
  hop, or a pull that can't be made.
- A crossing that's flipped after a `back` stays flipped after the `forward`.
- `forward` puts back hops alone, and doesn't bring back the question that a `back` dropped.
- If `forward` leaves the rabbit on its rope, it asks about the next strand, and after the answers
  only goes as far as the grass.
- A `forward` with nothing to undo shows no map, and any open question is asked again.
- `new` and `again` act at once, and can't be undone.
- A line with a stray or bad number is refused whole.
- A line is only refused for a word in doubt if nothing else is wrong with its wording. The refusal
  names the first such word in small letters, and without its number, so "not E3" names "e".
- A number in doubt is only named if no other word is in doubt, and the line isn't refused for a
  pull that comes too early. The whole word that holds it is named, as in "three-hop".
- A run's length is in digits, or a word from "one" to "twelve". "Three leaps due east", "east
  twenty" and "east 3, then two more hops" are refused for their lengths, and not as words in doubt.
- Quotes and other marks around a word don't count. A hyphen or a slash joins words into one.
- "Northward" and "northwards" mean north, and likewise for south, east and west.
- Up, down, left and right are the map's directions, and count only with a number or on their own.
  One that only goes on with a phrase of story, as in "she looks left and right", is story too.
- Up, down, left or right, followed by the compass word for the same way, is one run unless each has
  its own length. Only a length and the little words that may stand beside one can come between
  them: "hop(s)", "step(s)", "spot(s)", "times", "more", "for", "by", "to" and "the".
- "Pull" is only story if a run follows it in the same clause, as in "she pulls the rope east".
- Crossings are numbered in the order that they were made, and keep their numbers through a pull.
- A pull tries only loops and overlaps. A tangle that needs a strand slid past a crossing stays
  stuck until it's wiggled, and the rabbit says that it may yet come undone.
- A slide needs a bare triangle: three crossings, each pair joined with no crossing between, and no
  rope inside. The side that's on top at both its corners crosses the third, and the two crossings
  on each side swap places. Each keeps its number, twist, top strand and patch.
- A wiggle makes the shortest series of slides after which something can slip, pulls, and looks
  again. It makes no other slide. In a tie, each slide's three numbers are listed smallest first,
  and the series whose list is lower at the first difference wins.
- A wiggle is no new adventure, and always starts from what the pull left. It shows no map, and any
  open question is asked again. Its slips' endings take turns as in one pull, and slides take none.
- Only a pull that leaves crossings suggests `wiggle`. An adventure's line in `adventures` only
  mentions its wiggle if that freed a crossing.
- A pull is compared with what the earlier pulls and their wiggles left. The most alike wins, then
  the lowest number, then the pull before the wiggle. What it says of paths, choices and numbers of
  crossings goes by pulls alone.
- A wiggle is compared in the same way with every other adventure, earlier or later, but never with
  its own. If none is alike, it says nothing of them.
- Adventures last for one sitting, and the program touches no file.
- Only the overhand and the figure eight are named, and only as what a tangle looks like.
- Tangles are compared by their patterns of crossings. Different patterns are never said to be
  different knots.
