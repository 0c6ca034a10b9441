// A number is a run's length, or the line is refused.
import random
import ./hearing { actions, heard }
import ./wording { doubts }
import ./words { read }

// The tests keep their own lists, so that they notice if the rabbit forgets a number.
const counting_words: List<Text> = [
  "two", "three", "four", "five", "six", "seven", "eight", "nine", "ten", "eleven", "twelve",
]

const other_numbers: List<Text> = [
  "zero", "twice", "thrice", "couple", "dozen", "thirteen", "fourteen", "fifteen", "sixteen",
  "seventeen", "eighteen", "nineteen", "twenty", "thirty", "forty", "fifty", "sixty", "seventy",
  "eighty", "ninety", "hundred", "thousand", "million", "twenty-one", "three-hop", "one-two",
  "half-a-dozen", "two/three", "-two", "four‑hop", "two’s", "３", "１２", "½", "²", "٣", "Ⅳ", "③",
  "e３",
]

const lengths: List<(Text, Int)> = [
  ("one", 1),
  ("two", 2),
  ("seven", 7),
  ("twelve", 12),
  ("thirteen", 13),
  ("twenty", 20),
  ("twenty-one", 21),
  ("forty two", 42),
  ("a dozen", 12),
  ("one hundred", 100),
  ("twice", 2),
  ("3", 3),
  ("40", 40),
]

const tale_words: List<Text> = [
  "north", "east", "w", "up", "right", "left", "over", "pull", "she", "leaps", "hops", "more",
  "to the", "go", "one", "before", ",", ".", "then",
]

test "a line with a bad or stray number, or with no action, is refused whole" {
  expect read("carrots") fails :no_action
  expect read("east 2, nrth 3") fails :stray_number
  expect read("east 2.5") fails :stray_number
  for count in ["0", "zero", "-3", "−3", "2½", "3x", "99999999999999999999"] {
    expect read("north, east {count}") fails :bad_number
  }
}

test "a number in words is never lost where it may have counted hops" {
  expect actions("right three up") == "east 3, north 1"
  line = each(
    "three hops due east",
    "two big hops north",
    "east, three hops",
    "east 3, then two more hops",
    "east thirteen",
    "east twice",
    "east two hundred",
    "twenty-one hops east",
  )
  expect read(line) fails :stray_number | :unclear_number
}

test "a run has the length that it was given, however that's worded, or the line is refused" {
  for (words, hops) in lengths {
    for between in ["", "hops", "for", "big leaps", "hops due", "about", ",", "and runs", ". Go"] {
      for run in ["{words} {between} east", "east {between} {words}"] {
        tale = actions("north 2, she runs {run}, over") catch _ {
          // A digit or a word from one to twelve has to be understood when it's beside its heading.
          is_plain = words is "one" | "two" | "seven" | "twelve" | "3" | "40"
          expect not (is_plain and between is "" | "hops" | "for")
          continue
        }

        expect tale == "north 2, east {hops}, over"
      }
    }
  }
}

test heard {
  "east 6, two leaps up, east 2, pull"          => doubts("two")
  "east 6, she runs up twenty, east 2"          => doubts("twenty")
  "east 3, then two more hops before she pulls" => doubts("two")
  "She made a three-hop dash east"              => doubts("three-hop")
  "east ３"                                     => doubts("３")
  "She saw two foxes, and ran east 3"           => doubts("two")
  "Two crows watch her run east 3 in three big hops" => doubts("two")
  "With two quick hops she's over"              => doubts("two")
  "One, two, three, pull!"                      => doubts("two")
  "She blinks twice, and runs north two"        => doubts("twice")
  "east 6, two leaps north"                     => heard("east twenty")
  "One morning she ran east three"              => "east 3"
}

test "a number that's only story is in doubt, and is named as it was written" {
  for number in counting_words + other_numbers {
    expect heard("She saw “{number}” foxes, and ran east 3") == doubts(number)
    expect heard("east 3. {number} foxes watch her go under, and six crows") == doubts(number)
  }

  for word in ["One", "one-eyed", "no-one", "one’s", "tent", "often", "network", "tenía"] {
    expect heard("{word} fox watches her run east 3") == "east 3"
  }
}

test "a word in doubt can't send the terminal a command" {
  expect heard("east 3, two-\u{1b}c") == doubts("two-\u{fffd}c")
}

test "in any tale, each number but one is a run's length, or the line is refused" (seed: u64) {
  var rng = random.new(seed)
  for _ in 0..50 {
    var line = List.filled_by(1 + rng.below(6), _ => tale_words[rng.below(tale_words.size)])
    var numbers = List<Text>(), at = 0
    for _ in 0..=rng.below(2) {
      hops = 2 + rng.below(counting_words.size)
      other = other_numbers[rng.below(other_numbers.size)]
      (word, meant) = match rng.below(3) {
        0 => ("{hops}", "{hops}")
        1 => (counting_words[hops - 2], "{hops}")
        else => (other, other)
      }

      at += rng.below(line.size - at + 1)
      line.insert(at, word)
      at += 1
      numbers.push(meant)
    }

    tale = actions(line.join(" ")) catch _ { continue }
    run_lengths = tale.split(',').filter_map(action => action.words().get(1))
    expect run_lengths.filter(hops => hops != "1").join(" ") == numbers.join(" ")
  }
}
