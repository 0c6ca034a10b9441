# Notes

## Open questions about the spec
- Should earlier adventures outlast the program? The spec doesn't mention saving, so they last for
  one sitting, and the program touches no file.
- Should a pull try more than "simple loops and overlaps"? It tries just those two. So a tangle that
  needs a strand slid past a crossing stays stuck, and the rabbit says that it may yet come undone.

## What must always hold
1. Wherever my rope meets itself, exactly one strand is over and one is under, the way I chose.
2. A pull does only what a real rope could do with both of its ends held.
3. Every crossing that slips away is narrated, and no simple loop or overlap is left behind.
4. A tangle that resists is never called a safe or proven knot.
5. The rabbit never says that two tangles are alike when they aren't.
6. A hop that can't be made leaves my rope as it was, and I can always take a hop back.
