// Orders that are denied, or are about something other than the rope.
import ./hearing { actions, heard }
import ./wording { doubts }
import ./words { read }

const choices_and_pulls: List<Text> = [
  "over", "o", "under", "u", "underneath", "beneath", "pull", "pulls", "pulled", "tug", "tugs",
  "tugged",
]

const clause_ends: List<Text> = [",", ".", ";", ":", "!", "?", "…", "—", "–", "--", " and", " then"]

const denials: List<Text> = [
  "not", "never", "cannot", "dont", "instead of", "rather than", "don't", "won’t", "SHOULDN’T",
  "“Not”", "*isn't*",
]

test "a denial puts in doubt just the words that come after it in its clause" {
  runs: List<(Text, Text)> = [
    ("north", "north"),
    ("South 2", "south"),
    ("three hops to the west", "west"),
    ("e3", "e"),
    ("up 2", "up"),
    ("2 left", "left"),
  ]

  for (order, word) in runs + choices_and_pulls.map(word => (word, word)) {
    meant = actions("east 1, {order}")
    for denial in denials {
      for between in ["", "go", "for the moment going"] {
        expect heard("east 1, she {denial} {between} {order} yet, under") == doubts(word)
      }

      expect heard("east 1, {order} {denial} slowly") == meant
      for end in clause_ends { expect heard("east 1, {denial} now{end} {order}") == meant }
    }

    for other in ["no", "knot", "nothing", "cant", "instead", "rather", "of", "instead, of"] {
      expect heard("east 1, {other} {order}") == meant
    }
  }
}

test "a denial is only story if the rabbit wouldn't have obeyed what follows it" {
  expect heard("She can't look up, and runs east 2") == "east 2"
  expect heard("She doesn't look left and right, and pulls") == "pull"
  expect heard("She doesn't pull the rope east") == doubts("east")

  // These would have been refused anyway.
  expect read("not left") fails :no_action
  expect read("not over, east 0") fails :bad_number
  expect read("not over, nrth 3") fails :stray_number
  expect read("not east, two big leaps") fails :unclear_number
}

test "a choice or a pull that has an object is in doubt, unless its clause goes on to the rope" {
  for word in choices_and_pulls {
    meant = actions("east 1, {word}")
    for link in ["", "up", "out"] {
      for article in ["a", "an", "The", "her", "his", "its"] {
        phrase = "{word} {link} {article}"
        for thing in ["", "shoulder", "big carrot", "tightrope"] {
          expect heard("east 1, she {phrase} {thing}") == doubts(word)
        }

        for rope in ["rope", "Strands", "own trail", "rope’s end", "log toward the “rope”"] {
          expect heard("east 1, she {phrase} {rope}") == meant
          expect heard("east 1, by the {rope} she {phrase} log") == doubts(word)
        }

        for end in clause_ends {
          expect heard("east 1, she {phrase} log{end} the rope") == doubts(word)
          expect heard("east 1, she {word}{end} {article} log creaks") == meant
        }
      }
    }

    for rest in ["it", "my log", "to the log", "up", "out", "up out the log", "down the log"] {
      expect heard("east 1, she {word} {rest}") == meant
    }
  }
}

test "an object doesn't put a direction in doubt, or a pull that's only story" {
  expect heard("she runs east the long way") == "east 1"
  expect heard("she pulls a cart east 3") == "east 3"
  expect heard("she runs east 3 pulling a cart") == "east 3"
}

test "a refusal names the first word in doubt, whatever the reason" {
  expect heard("under the rope over a log not east") == doubts("over")
  expect heard("not east over a log") == doubts("east")
  expect heard("She tugs a weed. Not under") == doubts("tugs")
  expect heard("Not under. She tugs a weed") == doubts("under")
}
