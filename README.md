# Where the Rabbit Went

Tell a story about a rabbit running over and under a rope's path, and find out what happens when the
rope is pulled tight. The rabbit narrates each loop and overlap as it slips away, describes what's
left, and compares it with its earlier adventures.

Build it with `stet build`, and run `tmp/main` in a terminal that shows UTF-8. Then type a tale:

    One morning the rabbit ran east 6, north 2, west 3 and south 4.
    over
    She turned east 2, then north 3, and dived under the rope.
    east 4, over, and pull!

That leaves three crossings, which look like an overhand:

    ##  ·   ·   ·   ╭───────────╮   ·   ·   ·   ·   ·    ##
    ##              │           ╵3                       ##
    ##  ·   ·   ·   │   ·   ╭───────────────R   ·   ·    ##
    ##              │1      ╵2  ╷                        ##
    ##  T────────── │ ──────────╯   ·   ·   ·   ·   ·    ##
    ##              │       ╷                            ##
    ##  ·   ·   ·   │   ·   │   ·   ·   ·   ·   ·   ·    ##
    ##              │       │                            ##
    ##  ·   ·   ·   ╰───────╯   ·   ·   ·   ·   ·   ·    ##

Now type `again`, `flip 2` and `pull`, each on its own line, and it all slips away. `help` lists
what the rabbit understands, and `ideas` has more paths to try. Nothing here is advice on tying a
knot that has to hold.

## What's proved
- Wherever the rope meets itself, one strand is over and one is under. The list of crossings has
  each such meeting once, and nothing else.
- A hop crosses on the level that it's given, and changes no earlier crossing. A refused hop changes
  nothing, a step back removes just the last hop, and a flip changes just one crossing.
- A pull ends. Each of its steps removes a bare loop, or a bare overlap whose two crossings twist
  opposite ways and have the same strand on top. Nothing else is removed, and no such loop or
  overlap is left.
- A tangle that can be three-colored, such as an overhand, never pulls straight (src/paint.stet).
- The report of a pull ends with the warning that it's no proven or safe knot if any crossing is
  left, and otherwise with the news that the rope is straight.

## What's only tested
- Which hops are allowed, which way each crossing twists, and whether the rabbit is fenced in.
- That no slip changes the rope's Jones polynomial, as no move of a real rope can.
- That tangles that are named, or called alike, have the polynomials to match.
- That the narration matches the rope, and that no other line speaks of knots or safety.
- Reading a tale, the rabbit's questions and the map.
