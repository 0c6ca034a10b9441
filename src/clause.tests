// Which words are directions, and which of them make one run.
import ./hearing { actions, heard }
import ./wording { doubts }
import ./words { read }

const ways: List<(Text, Text)> = [
  ("up", "north"),
  ("down", "south"),
  ("left", "west"),
  ("right", "east"),
]

test "northward is north" {
  expect actions("east 4, then northward, then east 2") == "east 4, north 1, east 2"
  expect actions("She ran eastward 4, then northwards, then two hops westward")
    == "east 4, north 1, west 2"
}

test "a direction means the same with \"ward\" or \"wards\", wherever it stands" {
  for heading in Heading.all {
    for word in ["{heading.name}ward", "{heading.name}wards"] {
      for line in ["_", "she runs _", "_ 3", "_3", "two hops _", "up _", "pull _", "_ twenty"] {
        expect heard(line.replace("_", word)) == heard(line.replace("_", heading.name))
      }

      expect heard("not {word}") == doubts(word)
    }
  }
}

test "looking left and right isn't a run" {
  expect actions("She looks left and right, then runs north 2") == "north 2"
  expect actions("She jumps up and down, and dives under") == "under"
}

test "a list of up, down, left and right is all story or all hops" {
  for link in [" and ", ", ", ", and ", " then ", ", then to the "] {
    for (first, first_heading) in ways {
      for (second, second_heading) in ways {
        list = [first, second, first].join(link)
        expect actions("east 3. She peers {list}, and runs north 2") == "east 3, north 2"

        // A new sentence, a verb of its own or a number makes a direction of it again.
        hops = "{first_heading} 1, {second_heading} 1, {first_heading} 1"
        for start in ["", "She peers {second}. ", "She peers {second} and hops "] {
          expect actions("{start}{list}") == hops
        }

        expect actions("She peers {first}{link}{second} 2") == "{second_heading} 2"
      }
    }
  }
}

test "up north is one run" {
  expect actions("east 6, two hops up north, west 3") == "east 6, north 2, west 3"
  expect actions("go down south 2") == "south 2"
  expect actions("She ran three hops right to the east") == "east 3"
  expect actions("She hopped up 2 spots to the north") == "north 2"
  expect actions("up 1 north 2") == "north 1, north 2"
  expect actions("left west") == "west 1"
}

test "a way that's named twice is one run, wherever its length stands" {
  for (side, way) in ways {
    for compass in [way, way[..1], "{way}wards"] {
      for little in ["", "hops", "to the", "more steps to the", "for", "by"] {
        both = "{side} {little} {compass}"
        for start in ["", "go", "she runs", "pull, e5 and"] {
          before = if start.starts_with("pull") { "pull, east 5, " } else { "" }
          expect actions("{start} {both}, over") == "{before}{way} 1, over"
          for run in [
            "_ {little} {both}",
            "{side} _ {little} {compass}",
            "{side} {little} _ {compass}",
            "{both} {little} _",
          ] {
            for (length, hops) in [("one", 1), ("two", 2), ("7", 7)] {
              expect actions("{start} {run.replace("_", length)} over")
                == "{before}{way} {hops}, over"
            }
          }
        }
      }
    }
  }
}

test "any other two directions are still two runs" {
  for (side, way) in ways {
    for line in ["{side} 2 {way} 3", "2 {side} 3 {way}", "2 {side} {way} 3", "{side} 2 3 {way}"] {
      expect actions(line) == "{way} 2, {way} 3"
    }

    expect actions("{side} 2 {way} one") == "{way} 2, {way} 1"
    for between in [",", ".", "and", "then", "quickly", "go", side, way] {
      expect actions("{side} 2 {between} {way}") == "{way} 2, {way} 1"
    }

    for line in ["{way} 2 {side}", "{way} 2 {way}", "{side} 2 {side}"] {
      expect actions(line) == "{way} 2, {way} 1"
    }

    expect actions("{side} 2 over {way}") == "{way} 2, over, {way} 1"
    for (_, other) in ways {
      if other != way { expect actions("{side} 2 {other}") == "{way} 2, {other} 1" }
    }
  }
}

test "a refusal is worded the same when a way is named twice" {
  expect heard("not up 2 north") == doubts("up")
  expect heard("not up north 2") == doubts("north")
  expect read("up 2 north, past two foxes") fails :unclear_number
}
