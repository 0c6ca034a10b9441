// Ways for the tests to lay a rope, and to spell its tangle.
import random
import ./meadow { Heading, Meadow }
import ./tangle { Level, Tangle }

// Lays a rope from one letter for each hop, such as "ee n w Ss". A capital goes under a strand.
pub fn laid(hops: Str) -> Meadow {
  var meadow = Meadow.new()
  for letter in hops.replace(" ", "").bytes {
    heading = Heading.all.first_where(each => each.name[0] == letter.lower_ascii())
      else panic("not a heading")
    meadow.hop(heading, if letter is 'a'..='z' { :over } else { :under })
  }

  meadow
}

// A long random walk that likes to cross its rope. It steps back out of dead ends.
pub fn wandered(seed: u64) -> Meadow {
  var rng = random.new(seed), meadow = Meadow.new(), past = List<Meadow>()
  for _ in 0..rng.below(150) {
    open = Heading.all.filter(heading => meadow.ahead(heading) is not :blocked(_))
    across = open.filter(heading => meadow.ahead(heading) is :strand)
    if (rng.choice(across) else rng.choice(open)) is some(heading) {
      past.push(meadow)
      for _ in 0..=rng.below(5) {
        if meadow.ahead(heading) is :blocked(_) { break }
        meadow.hop(heading, Level.all[rng.below(2)])
      }
    } else {
      for _ in 0..=rng.below(4) { meadow = past.pop() else break }
    }
  }

  meadow
}

// Five rows, and then nine columns across them, with a random choice at each of the 45 crossings.
pub fn woven(seed: u64) -> Meadow {
  rows = "nn eeeeeeeeeee" + " s wwwwwwwwww s eeeeeeeeee".repeat(2)
  columns = "s w nnnnnn" + " w ssssss w nnnnnn".repeat(4)
  var rng = random.new(seed), meadow = laid(rows + columns)
  for crossing in meadow.tangle().crossings {
    if rng.below(2) == 0 { meadow.flip(meadow.rope[crossing.over_at].spot) }
  }

  meadow
}

// Spells a tangle as its passes, such as "o1 u1".
pub fn spelled(tangle: Tangle) -> Text {
  tangle.passes().map(pass => "{pass.level.name[..1]}{pass.crossing.number}").join(" ")
}

pub const overhand = "eeeeee nn www ssss ee nNn eeee"  // It's right-handed.
pub const figure_eight = "eeeeeeee nn www ssss ww nNn eee Sss"

// A pull leaves all four of its crossings, though it's no tangle at all.
pub const slack = "eeeeee sss wwww nnnnn eeeeeeee ssss wwwWw nnnNn"
