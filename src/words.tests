// Whole tales, their punctuation, and the commands.
import ./hearing { actions, heard }
import ./meadow { Heading }

test actions {
  "east 3 north under"                         => "east 3, north 1, under"
  "E3 n2 O u"                                  => "east 3, north 2, over, under"
  "3 east 2 north"                             => "east 3, north 2"
  "east, 3 north"                              => "east 1, north 3"
  "east and then three hops to the north"      => "east 1, north 3"
  "up, left 2"                                 => "north 1, west 2"
  "up up right"                                => "north 1, north 1, east 1"
  "One day, Bramble's nose led her east for six hops." => "east 6"
  "She comes up out of her hole, runs south 2 and dives right under!" => "south 2, under"
  "“Carrots!” she cries, and tugs"             => "pull"
  "she pulls the rope east 3 and pulls"        => "east 3, pull"
  "Bramble’s U-turn took her east w/ the rope" => "east 1"
  "One morning she ran east"                   => "east 1"
  "She pulls the rope east"                    => "east 1"
  "right, down 2"                              => "east 1, south 2"
  "east 3 - pull - north 2"                    => "east 3, north 2"
  " Look. "                                    => "not a tale"
}

test "a tale reads back as it was told" (runs: List<(Heading, Hops)>) {
  tale = runs.map(((heading, hops)) => "{heading.name} {hops}, ").join("") + "pull"
  expect actions(tale) == tale
}

test "no line makes the reader panic" (line: Text) {
  _ = read(line) catch _ {}
}

// Punctuation.

test "curly quotes and dashes don't hide a word" {
  expect actions("“Under!” she cries, and runs west 1") == "under, west 1"
  expect actions("She runs east—then north 2") == "east 1, north 2"
  expect actions("east… north 2") == "east 1, north 2"
  expect actions("“east 3”") == "east 3"
}

test "a line means the same, however it's quoted, spaced and punctuated" {
  for (open, close) in [
    ("\"", "\""),
    ("'", "'"),
    ("“", "”"),
    ("‘", "’"),
    ("„", "“"),
    ("« ", " »"),
    ("(", ")"),
    ("[", "]"),
    ("*", "*"),
    ("_", "_"),
    ("`", "`"),
    ("¡", "!"),
    ("🐇", "🥕"),
  ] {
    for space in [" ", "\t", "\u{a0}", "\u{2009}"] {
      expect read("{open}back{space}2{close}") == :back(2)
      for pause in [", ", ". ", "...", "…", "—", " — ", "–", "--"] {
        parts = ["east", "3{space}north", "under", "left", "s2", "west{space}two", "pull"]
        expect actions(parts.map(part => "{open}{part}{close}").join(pause))
          == "east 1, north 3, under, west 1, south 2, west 2, pull"
      }
    }
  }
}

// Commands.

test "wiggle is read as again is, and is only story inside a tale" {
  expect read("Wiggle!") == :wiggle(none) and read("“wiggle 3”") == :wiggle(3)
  for line in [
    "_", "_3", "_ 0", "_ -1", "_ three", "_ 1 2", "_ it", "_, under", "e2 _", "_ 2 east",
  ] {
    (again, wiggle) = (line.replace("_", "again"), line.replace("_", "wiggle"))
    expect heard(wiggle) == heard(again)
    if heard(again) == "not a tale" {
      expect read(again) is :again(number) and read(wiggle) == :wiggle(number)
    }
  }

  expect heard("east 2, wiggle, and pull") == "east 2, pull"
}

test "forward and redo are read as new is, and are only story inside a tale" {
  word = each("forward", "redo", "Forward", "REDO")
  for line in ["_", " _! ", "“_”"] { expect read(line.replace("_", word)) == :forward }
  for line in ["_ 2", "_2", "_ two", "_ _", "She hops _", "_, under", "e2 _", "_ 2 east"] {
    expect heard(line.replace("_", word)) == heard(line.replace("_", "new"))
  }

  expect heard("She runs {word}, west 2, south 4") == "west 2, south 4"
}

test "back up, go back and start over are only commands on a line of their own" {
  expect heard("She has to go back, and runs west 2") == "west 2"
  expect heard("east 2, back up 3") == "east 2, north 3"
  expect heard("start over, east 2") == "over, east 2"
  expect read("back up 3 hops east") is :tale(_)
  expect read("go back three hops") == :back(3)
  expect heard("go back one hop, and then run east 2") == heard("one hop, east 2")
  expect read("go back hops") fails :no_action
}
