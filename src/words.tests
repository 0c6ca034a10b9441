import random
import ./helpers { doubts }
import ./meadow { Heading, Meadow }
import ./outing { Outing }
import ./refusal { check_tale }

// Spells a tale's actions, such as "east 3, over".
fn actions(line: Str) -> Text {
  :tale(tale) = read(line) else return "not a tale"
  check_tale(tale, Outing.new(Meadow.new()))

  tale.actions
    .map(action => match action {
      :run(heading, hops) => "{heading.name} {hops}"
      :choose(level) => "{level.name}"
      :pull => "pull"
    })
    .join(", ")
}

test actions {
  "east 3 north under"                         => "east 3, north 1, under"
  "E3 n2 O u"                                  => "east 3, north 2, over, under"
  "3 east 2 north"                             => "east 3, north 2"
  "east, 3 north"                              => "east 1, north 3"
  "east and then three hops to the north"      => "east 1, north 3"
  "up, left 2"                                 => "north 1, west 2"
  "up up right"                                => "north 1, north 1, east 1"
  "One day, Bramble's nose led her east for six hops." => "east 6"
  "She comes up out of her hole, runs south 2 and dives right under!" => "south 2, under"
  "“Carrots!” she cries, and tugs"             => "pull"
  "she pulls the rope east 3 and pulls"        => "east 3, pull"
  "Bramble’s U-turn took her east w/ the rope" => "east 1"
  "One morning she ran east"                   => "east 1"
  "She pulls the rope east"                    => "east 1"
  "right, down 2"                              => "east 1, south 2"
  "east 3 - pull - north 2"                    => "east 3, north 2"
  " Look. "                                    => "not a tale"
}

test "looking left and right isn't a run" {
  expect actions("She looks left and right, then runs north 2") == "north 2"
  expect actions("She jumps up and down, and dives under") == "under"
}

test "northward is north" {
  expect actions("east 4, then northward, then east 2") == "east 4, north 1, east 2"
  expect actions("She ran eastward 4, then northwards, then two hops westward")
    == "east 4, north 1, west 2"
}

test "a direction means the same with \"ward\" or \"wards\", wherever it stands" {
  for heading in Heading.all {
    for word in ["{heading.name}ward", "{heading.name}wards"] {
      for line in ["_", "she runs _", "_ 3", "_3", "two hops _", "up _", "pull _", "_ twenty"] {
        expect heard(line.replace("_", word)) == heard(line.replace("_", heading.name))
      }

      expect heard("not {word}") == doubts(word)
    }
  }
}

test "up north is one run" {
  expect actions("east 6, two hops up north, west 3") == "east 6, north 2, west 3"
  expect actions("go down south 2") == "south 2"
  expect actions("She ran three hops right to the east") == "east 3"
  expect actions("She hopped up 2 spots to the north") == "north 2"
  expect actions("up 1 north 2") == "north 1, north 2"
  expect actions("left west") == "west 1"
}

const ways: List<(Text, Text)> = [
  ("up", "north"),
  ("down", "south"),
  ("left", "west"),
  ("right", "east"),
]

test "a way that's named twice is one run, wherever its length stands" {
  for (side, way) in ways {
    for compass in [way, way[..1], "{way}wards"] {
      for little in ["", "hops", "to the", "more steps to the", "for", "by"] {
        both = "{side} {little} {compass}"
        for start in ["", "go", "she runs", "pull, e5 and"] {
          heard_before = if start.starts_with("pull") { "pull, east 5, " } else { "" }
          expect actions("{start} {both}, over") == "{heard_before}{way} 1, over"
          for run in [
            "_ {little} {both}",
            "{side} _ {little} {compass}",
            "{side} {little} _ {compass}",
            "{both} {little} _",
          ] {
            for (length, hops) in [("one", 1), ("two", 2), ("7", 7)] {
              expect actions("{start} {run.replace("_", length)} over")
                == "{heard_before}{way} {hops}, over"
            }
          }
        }
      }
    }
  }
}

test "any other two directions are still two runs" {
  for (side, way) in ways {
    for line in ["{side} 2 {way} 3", "2 {side} 3 {way}", "2 {side} {way} 3", "{side} 2 3 {way}"] {
      expect actions(line) == "{way} 2, {way} 3"
    }

    expect actions("{side} 2 {way} one") == "{way} 2, {way} 1"
    for between in [",", ".", "and", "then", "quickly", "go", side, way] {
      expect actions("{side} 2 {between} {way}") == "{way} 2, {way} 1"
    }

    for line in ["{way} 2 {side}", "{way} 2 {way}", "{side} 2 {side}"] {
      expect actions(line) == "{way} 2, {way} 1"
    }

    expect actions("{side} 2 over {way}") == "{way} 2, over, {way} 1"
    for (_, other) in ways {
      if other != way { expect actions("{side} 2 {other}") == "{way} 2, {other} 1" }
    }
  }
}

test "a refusal is worded the same when a way is named twice" {
  expect heard("not up 2 north") == doubts("up")
  expect heard("not up north 2") == doubts("north")
  expect read("up 2 north, past two foxes") fails :unclear_number
}

test "a list of up, down, left and right is all story or all hops" {
  for link in [" and ", ", ", ", and ", " then ", ", then to the "] {
    for (first, first_heading) in ways {
      for (second, second_heading) in ways {
        list = [first, second, first].join(link)
        expect actions("east 3. She peers {list}, and runs north 2") == "east 3, north 2"

        // A new sentence, a verb of its own or a number makes a direction of it again.
        hops = "{first_heading} 1, {second_heading} 1, {first_heading} 1"
        for start in ["", "She peers {second}. ", "She peers {second} and hops "] {
          expect actions("{start}{list}") == hops
        }

        expect actions("She peers {first}{link}{second} 2") == "{second_heading} 2"
      }
    }
  }
}

test "curly quotes and dashes don't hide a word" {
  expect actions("“Under!” she cries, and runs west 1") == "under, west 1"
  expect actions("She runs east—then north 2") == "east 1, north 2"
  expect actions("east… north 2") == "east 1, north 2"
  expect actions("“east 3”") == "east 3"
}

test "a line means the same, however it's quoted, spaced and punctuated" {
  for (open, close) in [
    ("\"", "\""),
    ("'", "'"),
    ("“", "”"),
    ("‘", "’"),
    ("„", "“"),
    ("« ", " »"),
    ("(", ")"),
    ("[", "]"),
    ("*", "*"),
    ("_", "_"),
    ("`", "`"),
    ("¡", "!"),
    ("🐇", "🥕"),
  ] {
    for space in [" ", "\t", "\u{a0}", "\u{2009}"] {
      expect read("{open}back{space}2{close}") == :back(2)
      for pause in [", ", ". ", "...", "…", "—", " — ", "–", "--"] {
        parts = ["east", "3{space}north", "under", "left", "s2", "west{space}two", "pull"]
        expect actions(parts.map(part => "{open}{part}{close}").join(pause))
          == "east 1, north 3, under, west 1, south 2, west 2, pull"
      }
    }
  }
}

test "a line that can't be followed is refused whole" {
  expect read("carrots") fails :no_action
  expect read("east 2, nrth 3") fails :stray_number
  expect read("east 2.5") fails :stray_number
  for count in ["0", "zero", "-3", "−3", "2½", "3x", "99999999999999999999"] {
    expect read("north, east {count}") fails :bad_number
  }
}

test "a number in words is never lost where it may have counted hops" {
  expect actions("right three up") == "east 3, north 1"
  line = each(
    "three hops due east",
    "two big hops north",
    "east, three hops",
    "east 3, then two more hops",
    "east thirteen",
    "east twice",
    "east two hundred",
    "twenty-one hops east",
  )
  expect read(line) fails :stray_number | :unclear_number
}

test heard {
  "east 6, two leaps up, east 2, pull"          => doubts("two")
  "east 6, she runs up twenty, east 2"          => doubts("twenty")
  "east 3, then two more hops before she pulls" => doubts("two")
  "She made a three-hop dash east"              => doubts("three-hop")
  "east ３"                                     => doubts("３")
  "She saw two foxes, and ran east 3"           => doubts("two")
  "Two crows watch her run east 3 in three big hops" => doubts("two")
  "With two quick hops she's over"              => doubts("two")
  "One, two, three, pull!"                      => doubts("two")
  "She blinks twice, and runs north two"        => doubts("twice")
  "east 6, two leaps north"                     => heard("east twenty")
  "One morning she ran east three"              => "east 3"
}

const lengths: List<(Text, Int)> = [
  ("one", 1),
  ("two", 2),
  ("seven", 7),
  ("twelve", 12),
  ("thirteen", 13),
  ("twenty", 20),
  ("twenty-one", 21),
  ("forty two", 42),
  ("a dozen", 12),
  ("one hundred", 100),
  ("twice", 2),
  ("3", 3),
  ("40", 40),
]

test "a run has the length that it was given, however that's worded, or the line is refused" {
  for (words, hops) in lengths {
    for between in ["", "hops", "for", "big leaps", "hops due", "about", ",", "and runs", ". Go"] {
      for run in ["{words} {between} east", "east {between} {words}"] {
        heard = actions("north 2, she runs {run}, over") catch _ {
          // A digit or a word from one to twelve has to be understood when it's beside its heading.
          is_plain = words is "one" | "two" | "seven" | "twelve" | "3" | "40"
          expect not (is_plain and between is "" | "hops" | "for")
          continue
        }

        expect heard == "north 2, east {hops}, over"
      }
    }
  }
}

// The tests keep their own lists, so that they notice if the rabbit forgets a number.
const counting_words: List<Text> = [
  "two", "three", "four", "five", "six", "seven", "eight", "nine", "ten", "eleven", "twelve",
]

const other_numbers: List<Text> = [
  "zero", "twice", "thrice", "couple", "dozen", "thirteen", "fourteen", "fifteen", "sixteen",
  "seventeen", "eighteen", "nineteen", "twenty", "thirty", "forty", "fifty", "sixty", "seventy",
  "eighty", "ninety", "hundred", "thousand", "million", "twenty-one", "three-hop", "one-two",
  "half-a-dozen", "two/three", "-two", "four‑hop", "two’s", "３", "１２", "½", "²", "٣", "Ⅳ", "③",
  "e３",
]

const tale_words: List<Text> = [
  "north", "east", "w", "up", "right", "left", "over", "pull", "she", "leaps", "hops", "more",
  "to the", "go", "one", "before", ",", ".", "then",
]

test "in any tale, each number but one is a run's length, or the line is refused" (seed: u64) {
  var rng = random.new(seed)
  for _ in 0..50 {
    var line = List.filled_by(1 + rng.below(6), _ => tale_words[rng.below(tale_words.size)])
    var numbers = List<Text>(), at = 0
    for _ in 0..=rng.below(2) {
      hops = 2 + rng.below(counting_words.size)
      other = other_numbers[rng.below(other_numbers.size)]
      (word, meant) = match rng.below(3) {
        0 => ("{hops}", "{hops}")
        1 => (counting_words[hops - 2], "{hops}")
        else => (other, other)
      }

      at += rng.below(line.size - at + 1)
      line.insert(at, word)
      at += 1
      numbers.push(meant)
    }

    tale = actions(line.join(" ")) catch _ { continue }
    heard_numbers = tale.split(',').filter_map(action => action.words().get(1))
    expect heard_numbers.filter(hops => hops != "1").join(" ") == numbers.join(" ")
  }
}

test "a number that's only story is in doubt, and is named as it was written" {
  for number in counting_words + other_numbers {
    expect heard("She saw “{number}” foxes, and ran east 3") == doubts(number)
    expect heard("east 3. {number} foxes watch her go under, and six crows") == doubts(number)
  }

  for word in ["One", "one-eyed", "no-one", "one’s", "tent", "often", "network", "tenía"] {
    expect heard("{word} fox watches her run east 3") == "east 3"
  }
}

test "a word in doubt can't send the terminal a command" {
  expect heard("east 3, two-\u{1b}c") == doubts("two-\u{fffd}c")
}

// The tale's actions, or the reason that it's refused.
fn heard(line: Str) -> Text {
  actions(line) catch refusal { refusal.message() }
}

const choices_and_pulls: List<Text> = [
  "over", "o", "under", "u", "underneath", "beneath", "pull", "pulls", "pulled", "tug", "tugs",
  "tugged",
]

const clause_ends: List<Text> = [",", ".", ";", ":", "!", "?", "…", "—", "–", "--", " and", " then"]

const denials: List<Text> = [
  "not", "never", "cannot", "dont", "instead of", "rather than", "don't", "won’t", "SHOULDN’T",
  "“Not”", "*isn't*",
]

test "a denial puts in doubt just the words that come after it in its clause" {
  runs: List<(Text, Text)> = [
    ("north", "north"),
    ("South 2", "south"),
    ("three hops to the west", "west"),
    ("e3", "e"),
    ("up 2", "up"),
    ("2 left", "left"),
  ]

  for (order, word) in runs + choices_and_pulls.map(word => (word, word)) {
    meant = actions("east 1, {order}")
    for denial in denials {
      for between in ["", "go", "for the moment going"] {
        expect heard("east 1, she {denial} {between} {order} yet, under") == doubts(word)
      }

      expect heard("east 1, {order} {denial} slowly") == meant
      for end in clause_ends { expect heard("east 1, {denial} now{end} {order}") == meant }
    }

    for other in ["no", "knot", "nothing", "cant", "instead", "rather", "of", "instead, of"] {
      expect heard("east 1, {other} {order}") == meant
    }
  }
}

test "a denial is only story if the rabbit wouldn't have obeyed what follows it" {
  expect heard("She can't look up, and runs east 2") == "east 2"
  expect heard("She doesn't look left and right, and pulls") == "pull"
  expect heard("She doesn't pull the rope east") == doubts("east")

  // These would have been refused anyway.
  expect read("not left") fails :no_action
  expect read("not over, east 0") fails :bad_number
  expect read("not over, nrth 3") fails :stray_number
  expect read("not east, two big leaps") fails :unclear_number
}

test "a choice or a pull that has an object is in doubt, unless its clause goes on to the rope" {
  for word in choices_and_pulls {
    meant = actions("east 1, {word}")
    for link in ["", "up", "out"] {
      for article in ["a", "an", "The", "her", "his", "its"] {
        phrase = "{word} {link} {article}"
        for thing in ["", "shoulder", "big carrot", "tightrope"] {
          expect heard("east 1, she {phrase} {thing}") == doubts(word)
        }

        for rope in ["rope", "Strands", "own trail", "rope’s end", "log toward the “rope”"] {
          expect heard("east 1, she {phrase} {rope}") == meant
          expect heard("east 1, by the {rope} she {phrase} log") == doubts(word)
        }

        for end in clause_ends {
          expect heard("east 1, she {phrase} log{end} the rope") == doubts(word)
          expect heard("east 1, she {word}{end} {article} log creaks") == meant
        }
      }
    }

    for rest in ["it", "my log", "to the log", "up", "out", "up out the log", "down the log"] {
      expect heard("east 1, she {word} {rest}") == meant
    }
  }
}

test "an object doesn't put a direction in doubt, or a pull that's only story" {
  expect heard("she runs east the long way") == "east 1"
  expect heard("she pulls a cart east 3") == "east 3"
  expect heard("she runs east 3 pulling a cart") == "east 3"
}

test "a refusal names the first word in doubt, whatever the reason" {
  expect heard("under the rope over a log not east") == doubts("over")
  expect heard("not east over a log") == doubts("east")
  expect heard("She tugs a weed. Not under") == doubts("tugs")
  expect heard("Not under. She tugs a weed") == doubts("under")
}

test "wiggle is read as again is, and is only story inside a tale" {
  expect read("Wiggle!") == :wiggle(none) and read("“wiggle 3”") == :wiggle(3)
  for line in [
    "_", "_3", "_ 0", "_ -1", "_ three", "_ 1 2", "_ it", "_, under", "e2 _", "_ 2 east",
  ] {
    (again, wiggle) = (line.replace("_", "again"), line.replace("_", "wiggle"))
    expect heard(wiggle) == heard(again)
    if heard(again) == "not a tale" {
      expect read(again) is :again(number) and read(wiggle) == :wiggle(number)
    }
  }

  expect heard("east 2, wiggle, and pull") == "east 2, pull"
}

test "forward and redo are read as new is, and are only story inside a tale" {
  word = each("forward", "redo", "Forward", "REDO")
  for line in ["_", " _! ", "“_”"] { expect read(line.replace("_", word)) == :forward }
  for line in ["_ 2", "_2", "_ two", "_ _", "She hops _", "_, under", "e2 _", "_ 2 east"] {
    expect heard(line.replace("_", word)) == heard(line.replace("_", "new"))
  }

  expect heard("She runs {word}, west 2, south 4") == "west 2, south 4"
}

test "back up, go back and start over are only commands on a line of their own" {
  expect heard("She has to go back, and runs west 2") == "west 2"
  expect heard("east 2, back up 3") == "east 2, north 3"
  expect heard("start over, east 2") == "over, east 2"
  expect read("back up 3 hops east") is :tale(_)
  expect read("go back hops") fails :no_action
}

test "a tale reads back as it was told" (runs: List<(Heading, Hops)>) {
  tale = runs.map(((heading, hops)) => "{heading.name} {hops}, ").join("") + "pull"
  expect actions(tale) == tale
}

test "no line makes the reader panic" (line: Text) {
  _ = read(line) catch _ {}
}
